// Shares out a pattern's storage among the phases of its cycle.
//
// Each arriving item takes the slot of the one that leaves on that tick. So a slot is next used
// when its item is due, just as a juggler throws a ball again on the beat that it's caught.
// Following a slot from phase to phase traces an orbit, which has one slot for each cycle that it
// takes to come round. Each phase of the orbit uses those slots in rotation.

part of reorder

// One phase's view of its orbit, which has the slots `start..end`. There are none if the phase's
// items leave as they arrive. The phase uses the slot below `above` next, and wraps round at
// `start`.
data Rotation { start: Size, end: Size, above: Size }

// Returns each phase's rotation, as it is before the first tick.
fn share_out(pattern: Pattern, slot_count: Size) -> List<Rotation> {
  // This is the storage. Calling `storage` here would have an importer prove that it returns.
  proved require slot_count == pattern.schedule().crossings(pattern.period())

  spec schedule = pattern.schedule()
  claim result.size > 0
  claim is_layout(schedule, result, slot_count)

  period = pattern.period()
  delay = pattern.delay()
  var rotations = List.filled(period, Rotation { start: 0, end: 0, above: 0 })
  var is_placed = List.filled(period, false), orbit = List<Size>(), used: Size = 0
  for first in 0..period {
    invariant has_whole_orbits(schedule, Progress { is_placed, rotations, used })
    invariant used == placed_slots(schedule, is_placed, period)
    invariant every done in 0..first { is_placed[done] }

    if is_placed[first] { continue }
    spec before = Progress { is_placed, rotations, used }
    start = used
    orbit.clear()
    var phase = first
    while not is_placed[phase] {
      // Earlier orbits are left alone, and this one can only close at `first`.
      invariant is_tracing(schedule, before, Progress { is_placed, rotations, used }, first, phase)
      invariant used == placed_slots(schedule, is_placed, period)
      invariant every member in orbit { member < period and not before.is_placed[member] }
      invariant every other in 0..period {
        if is_placed[other] and not before.is_placed[other] { orbit.has(other) }
      }

      decreases is_placed.count(placed => not placed)

      spec now = Progress { is_placed, rotations, used }
      proof placing_adds_slots(schedule, is_placed, phase, period)
      is_placed[phase] = true
      proof placed_slots_fit(schedule, is_placed, period)
      orbit.push(phase)
      rotations[phase].above = used
      departure = pattern.destination(phase) + delay
      used += departure / period
      proof tracing_goes_on(
        schedule,
        before,
        now,
        Progress { is_placed, rotations, used },
        first,
        phase,
      )
      phase = departure.floor_mod(period)
    }

    spec traced = Progress { is_placed, rotations, used }
    for at, member in orbit {
      invariant every other, rotation in rotations {
        rotation.above == traced.rotations[other].above
          and if before.is_placed[other] { rotation == traced.rotations[other] }
      }

      invariant every done in 0..at {
        rotations[orbit[done]].start == start and rotations[orbit[done]].end == used
      }

      rotations[member].start = start
      rotations[member].end = used
    }

    proof orbit_closes(schedule, before, traced, rotations, first)
  }

  proof placed_slots_fit(schedule, is_placed, period)
  rotations
}

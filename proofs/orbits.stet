// Why tracing orbits shares out exactly the storage, and gives no slot to two phases.

part of reorder

// The shares of those of the first `count` phases that are placed, added up.
spec fn placed_slots(schedule: Schedule, is_placed: [Bool], count: Int) -> Int {
  if count <= 0 or count > is_placed.size { return 0 }
  placed_slots(schedule, is_placed, count - 1)
    + if is_placed[count - 1] { schedule.share(count - 1) } else { 0 }
}

proof fn placing_adds_slots(schedule: Schedule, is_placed: [Bool], phase: Int, count: Int) {
  require 0 <= phase < is_placed.size, not is_placed[phase], count <= is_placed.size
  claim placed_slots(schedule, is_placed.with_item_at(phase, true), count)
    == placed_slots(schedule, is_placed, count)
      + if phase < count { schedule.share(phase) } else { 0 }
}

proof fn placed_slots_fit(schedule: Schedule, is_placed: [Bool], count: Int) {
  require schedule.is_sound(), is_placed.size == schedule.period()
  claim placed_slots(schedule, is_placed, count) <= schedule.crossings(count)
}

// At tick 0, a phase's waiting items are in the slots from `above` up to this one.
spec fn share_end(schedule: Schedule, rotations: [Rotation], phase: Int) -> Int {
  if 0 <= phase < rotations.size { rotations[phase].above + schedule.share(phase) } else { 0 }
}

// A phase's share lies in its orbit, and the next phase's share follows it or wraps round.
spec fn is_linked(schedule: Schedule, rotations: [Rotation], phase: Int, slot_count: Int) -> Bool {
  rotation = rotations.get(phase) else return false
  next = rotations.get(schedule.next(phase)) else return false
  end = share_end(schedule, rotations, phase)
  rotation.start <= rotation.above <= end <= rotation.end <= slot_count
    and next.start == rotation.start
    and next.end == rotation.end
    and (next.above == end or (end == rotation.end and next.above == rotation.start))
    and (rotation.start == rotation.end) == (schedule.due(phase) == phase)
}

spec fn are_apart(schedule: Schedule, rotations: [Rotation], a: Int, b: Int) -> Bool {
  0 <= a < rotations.size
    and 0 <= b < rotations.size
    and (a == b
      or share_end(schedule, rotations, a) <= rotations[b].above
      or share_end(schedule, rotations, b) <= rotations[a].above)
}

spec fn is_layout(schedule: Schedule, rotations: [Rotation], slot_count: Int) -> Bool {
  schedule.is_sound()
    and rotations.size == schedule.period()
    and every phase in 0..rotations.size { is_linked(schedule, rotations, phase, slot_count) }
    and every a in 0..rotations.size {
      every b in 0..rotations.size { are_apart(schedule, rotations, a, b) }
    }
}

// The variables of `share_out` at one moment.
spec data Progress { is_placed: List<Bool>, rotations: List<Rotation>, used: Int }

spec fn placed_are_apart(schedule: Schedule, now: Progress) -> Bool {
  now.is_placed.size == schedule.period()
    and now.rotations.size == schedule.period()
    and every a in 0..schedule.period() {
      every b in 0..schedule.period() {
        if now.is_placed[a] and now.is_placed[b] { are_apart(schedule, now.rotations, a, b) }
      }
    }
}

// The placed phases make up whole orbits, which are laid out in the slots that are used.
spec fn has_whole_orbits(schedule: Schedule, now: Progress) -> Bool {
  schedule.is_sound() and placed_are_apart(schedule, now) and every phase, placed in now.is_placed {
    now.is_placed[schedule.next(phase)] == placed
      and if placed { is_linked(schedule, now.rotations, phase, now.used) }
  }
}

// Since `before`, the orbit of `first` has been traced as far as `phase`.
spec fn is_tracing(
  schedule: Schedule,
  before: Progress,
  now: Progress,
  first: Int,
  phase: Int,
) -> Bool {
  has_whole_orbits(schedule, before)
    and placed_are_apart(schedule, now)
    and 0 <= first < schedule.period()
    and not before.is_placed[first]
    and 0 <= phase < schedule.period()
    and not before.is_placed[phase]
    and before.used <= now.used
    and (phase == first or not now.is_placed[phase])
    and (if now.is_placed[first] {
      now.rotations[first].above == before.used
    } else {
      phase == first and now.used == before.used
    })
    and (if now.used == before.used { first <= phase })
    and every other in 0..schedule.period() {
      next = schedule.next(other)
      end = share_end(schedule, now.rotations, other)
      if before.is_placed[other] {
        // An earlier orbit is left alone.
        now.is_placed[other] and now.rotations[other] == before.rotations[other]
      } else if now.is_placed[other] {
        // This orbit's shares follow one another. Until it has a slot, it stays in one cycle.
        now.is_placed[first]
          and before.used <= now.rotations[other].above
          and end <= now.used
          and (if next == phase {
            end == now.used
          } else {
            now.is_placed[next] and now.rotations[next].above == end
          })
          and (if now.used == before.used { first <= other and schedule.due(other) <= phase })
          and (if schedule.due(other) == other { phase == first and now.used == before.used })
      } else {
        // The only way into this orbit is at `first`, so that's where it will close.
        (next == first or not now.is_placed[next]) and (next != phase or not now.is_placed[first])
      }
    }
}

proof fn tracing_goes_on(
  schedule: Schedule,
  before: Progress,
  now: Progress,
  after: Progress,
  first: Int,
  phase: Int,
) {
  require is_tracing(schedule, before, now, first, phase), not now.is_placed[phase]
  require after.is_placed == now.is_placed.with_item_at(phase, true)
  require after.used == now.used + schedule.share(phase)
  require after.rotations.size == schedule.period(), after.rotations[phase].above == now.used
  require every other, rotation in after.rotations {
    other == phase or rotation == now.rotations[other]
  }

  claim is_tracing(schedule, before, after, first, schedule.next(phase))

  next_is_in_range(schedule, phase)
  prove every other in 0..schedule.period() {
    other == phase or schedule.next(other) != schedule.next(phase)
  } by {
    next_is_distinct(schedule, other, phase)
  }
}

proof fn orbit_closes(
  schedule: Schedule,
  before: Progress,
  now: Progress,
  rotations: [Rotation],
  first: Int,
) {
  require is_tracing(schedule, before, now, first, first), now.is_placed[first]
  require rotations.size == schedule.period()
  require every other, rotation in rotations {
    rotation.above == now.rotations[other].above
      and if before.is_placed[other] {
        rotation == now.rotations[other]
      } else if now.is_placed[other] {
        rotation.start == before.used and rotation.end == now.used
      }
  }

  claim has_whole_orbits(schedule, Progress { ..now, rotations })
}

// Why a spread can be read from the inverse.

part of reorder

// The phase of whichever lands first, of an item and the one `distance` places on.
spec fn first_landing(shifts: [Int], position: Int, distance: Int) -> Int {
  phase_of(min(moved(shifts, position), moved(shifts, position + distance)), shifts.size)
}

// If `back` undoes `shifts`, it takes two items' gap back to their distance.
proof fn gap_reverses(shifts: [Int], back: [Int], position: Int, distance: Int) {
  require shifts.size > 0, back.size == shifts.size, distance >= 1
  require moved(back, moved(shifts, position)) == position
  require moved(back, moved(shifts, position + distance)) == position + distance
  claim 0 <= first_landing(shifts, position, distance) < shifts.size
  claim gap(back, first_landing(shifts, position, distance), gap(shifts, position, distance))
    == distance

  first = min(moved(shifts, position), moved(shifts, position + distance))
  width = gap(shifts, position, distance)
  same_phase_after_adding(first, phase_of(first, shifts.size), width, shifts.size)
}

// Items that end up `width` apart are neighbors just if the inverse brings them within reach.
proof fn inverse_shows_gaps(shifts: [Int], inverse: [Int], reach: Int, width: Int) {
  require shifts.size > 0, is_collision_free(shifts), is_inverse(shifts, inverse), width >= 1
  claim (any item in 0..shifts.size { gap(inverse, item, width) <= reach })
    == any distance in 1..=reach {
      any item in 0..shifts.size { gap(shifts, item, distance) == width }
    }

  prove every distance in 1..=reach {
    every item in 0..shifts.size {
      if gap(shifts, item, distance) == width {
        any other in 0..shifts.size { gap(inverse, other, width) <= reach }
      }
    }
  } by {
    there_and_back(shifts, inverse, item)
    gap_reverses(shifts, inverse, item, distance)
  }

  prove every other in 0..shifts.size {
    if gap(inverse, other, width) <= reach {
      any distance in 1..=reach {
        any item in 0..shifts.size { gap(shifts, item, distance) == width }
      }
    }
  } by {
    back_and_there(shifts, inverse, other)
    gap_reverses(inverse, shifts, other, width)
  }
}

// Finds the shortest cycle that makes the same moves as a given one.

part of reorder

// Every item moves as the one `step` places on does. The lemma `repeats_everywhere` extends this
// from one cycle to the whole stream.
spec fn repeats_every(shifts: [Int], step: Int) -> Bool {
  every item in 0..shifts.size { moved(shifts, item + step) == moved(shifts, item) + step }
}

spec fn is_shortest(shifts: [Int]) -> Bool {
  every step in 1..shifts.size { not repeats_every(shifts, step) }
}

// Returns the smallest number of items after which the pattern repeats.
pub fn Pattern.period(self) -> Int {
  claim result > 0 and repeats_every(@shifts, result)
  claim every step in 1..result { not repeats_every(@shifts, step) }

  @shifts.size
}

// Makes a pattern of a cycle that may hold several copies of a shorter one.
fn shortened(take shifts: List<Shift>) -> Pattern {
  proved require shifts.size > 0, is_collision_free(shifts)
  claim every position: Int {
    moved(result.shifts, position) == moved(old shifts, position)
  }

  period = shortest_period(shifts)
  proof first_cycle_is_a_pattern(shifts, period)
  prove every position: Int { moved(shifts[..period], position) == moved(shifts, position) } by {
    first_cycle_moves_alike(shifts, period, position)
  }

  Pattern { shifts: if period == shifts.size { shifts } else { copy shifts[..period] } }
}

// Only a divisor of the size can be the shortest period. A candidate that holds for `n` items
// before it fails also rules out all those up to `n`, so the comparisons add up to at most the sum
// of the divisors, which is a few times the size.
fn shortest_period(shifts: [Shift]) -> Int {
  proved require shifts.size > 0
  claim 1 <= result <= shifts.size and repeats_every(shifts, result)
  claim every step in 1..result { not repeats_every(shifts, step) }

  var candidate = 1
  while candidate < shifts.size {
    // Every smaller step has been ruled out, so the first candidate that holds is the shortest.
    invariant every step in 1..candidate { not repeats_every(shifts, step) }

    if shifts.size % candidate != 0 {
      proof remainder_repeats(shifts, candidate)
      candidate += 1
    } else if first_mismatch(shifts, candidate) is some(item) {
      proof mismatch_rules_out(shifts, candidate, item)
      candidate = max(candidate, item) + 1
    } else {
      proof matching_divisor_repeats(shifts, candidate)
      return candidate
    }
  }

  shifts.size
}

spec fn matches_up_to(shifts: [Int], step: Int, end: Int) -> Bool {
  step >= 0
    and end + step <= shifts.size
    and every item in 0..end { shifts[item] == shifts[item + step] }
}

// Returns the first item whose shift differs from the one `step` places on, without wrapping round.
fn first_mismatch(shifts: [Shift], step: Int) -> Int? {
  proved require 1 <= step <= shifts.size
  claim matches_up_to(shifts, step, result else shifts.size - step)
  claim if result is some(item) {
    0 <= item < shifts.size - step and shifts[item] != shifts[item + step]
  }

  for item in 0..shifts.size - step {
    if shifts[item] != shifts[item + step] { return item }
  }

  none
}

// A pattern's period holds for the whole stream, and not just for its first cycle.
pub proof fn repeats_after_its_period(pattern: Pattern, position: Int) {
  claim moved(pattern.shifts, position + pattern.period())
    == moved(pattern.shifts, position) + pattern.period()
}

// Patterns that move every item alike are equal, however they were made.
pub proof fn same_moves_are_equal(a: Pattern, b: Pattern) {
  require every position: Int { moved(a.shifts, position) == moved(b.shifts, position) }
  claim a == b

  shares_period(a, b)
  shares_period(b, a)
}

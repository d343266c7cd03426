// Inverts and composes patterns.

part of reorder

// Each item's shift is taken back in the phase where it lands. The lemma `inverse_undoes` extends
// this to the whole stream.
spec fn is_inverse(shifts: [Int], inverse: [Int]) -> Bool {
  inverse.size == shifts.size
    and every item, shift in shifts { inverse[landing(shifts, item)] == -shift }
}

// Returns the pattern that puts every item back where it came from.
pub fn Pattern.inverse(self) -> Pattern {
  claim is_inverse(@shifts, result.shifts)

  period = @shifts.size
  var inverse = List<Shift>.filled(period, 0)
  for item, shift in @shifts {
    invariant every done in 0..item { inverse[landing(@shifts, done)] == -@shifts[done] }

    inverse[(item + shift).floor_mod(period)] = -shift
  }

  proof inverse_is_a_pattern(@shifts, inverse)
  Pattern { shifts: inverse }
}

// How far an item moves under one cycle and then another.
spec fn combined_shift(first: [Int], second: [Int], position: Int) -> Int {
  moved(second, moved(first, position)) - position
}

// Returns the pattern that moves each item as this one does, and then as `next` does. That leaves
// out their delays, so two senders in series run `first.runnable().then(second.runnable())`.
//
// This works through the least common multiple of the two periods, which can be as large as their
// product. Pass `max_period` to refuse a multiple that you have no memory for.
pub fn Pattern.then(self, next: Pattern, max_period: Int = Int.max_value()) -> Pattern
    fails Problem {
  claim if succeeds {
    every position: Int {
      moved(result.shifts, position) == moved(next.shifts, moved(@shifts, position))
    }
  }

  claim not fails Problem.empty and not fails Problem.collision(_)
  claim (fails Problem.period_too_long(_))
    == (@period() * (next.period() / @period().gcd(next.period())) > max_period)
  claim if fails Problem.shift_too_large(item) {
    not (-max_shift <= combined_shift(@shifts, next.shifts, item) <= max_shift)
  }

  period =
    common_period(@period(), next.period(), max_period) else fail :period_too_long(max_period)
  var shifts = List<Shift>()
  shifts.reserve(period)
  for item in 0..period {
    shift = next.destination(@destination(item)) - item
    shifts.push(Shift.of(shift) else fail :shift_too_large(item))
  }

  proof composition_is_collision_free(@shifts, next.shifts, shifts)
  prove every position: Int {
    moved(shifts, position) == moved(next.shifts, moved(@shifts, position))
  } by {
    composes_everywhere(@shifts, next.shifts, shifts, position)
  }

  shortened(shifts)
}

// Returns the least common multiple of two periods, or none if that's over the limit.
fn common_period(a: Int, b: Int, limit: Int) -> Int? {
  proved require a > 0, b > 0
  claim (result is none) == (a * (b / a.gcd(b)) > limit)
  claim if result is some(period) { period > 0 and period % a == 0 and period % b == 0 }

  period = try a.checked_mul(b / a.gcd(b))
  if period <= limit { period } else { none }
}

// A pattern followed by its inverse leaves every position unchanged, and so does the other order.
// The second claim also shows that a pattern leaves no position empty.
pub proof fn inverse_undoes(pattern: Pattern, position: Int) {
  claim moved(pattern.inverse().shifts, moved(pattern.shifts, position)) == position
  claim moved(pattern.shifts, moved(pattern.inverse().shifts, position)) == position

  there_and_back(pattern.shifts, pattern.inverse().shifts, position)
  back_and_there(pattern.shifts, pattern.inverse().shifts, position)
}

// Inverting twice gives the same pattern, which is why the far end never refuses a frame.
pub proof fn inverse_of_inverse(pattern: Pattern) {
  claim pattern.inverse().inverse() == pattern

  again = pattern.inverse().inverse()
  prove every position: Int {
    moved(again.shifts, position) == moved(pattern.shifts, position)
  } by {
    inverse_undoes(pattern.inverse(), moved(pattern.shifts, position))
  }

  // The two move every item alike, and a pattern keeps only its shortest cycle.
  same_moves_are_equal(again, pattern)
}

// Inverts and composes patterns.

part of reorder

// Each item's shift is taken back in the phase where it lands. The lemma `inverse_undoes` extends
// this to the whole stream.
spec fn is_inverse(shifts: [Int], inverse: [Int]) -> Bool {
  inverse.size == shifts.size
    and every item, shift in shifts { inverse[landing(shifts, item)] == -shift }
}

// Returns the pattern that puts every item back where it came from.
pub fn Pattern.inverse(self) -> Pattern {
  claim is_inverse(@shifts, result.shifts)

  period = @shifts.size
  var inverse = List<Shift>.filled(period, 0)
  for item, shift in @shifts {
    invariant inverse.size == period
    invariant every done in 0..item { inverse[landing(@shifts, done)] == -@shifts[done] }

    inverse[(item + shift).floor_mod(period)] = -shift
  }

  proof inverse_is_a_pattern(@shifts, inverse)
  Pattern { shifts: inverse }
}

// A pattern followed by its inverse leaves every position unchanged, and so does the other order.
// The second claim also shows that a pattern leaves no position empty.
pub proof fn inverse_undoes(pattern: Pattern, position: Int) {
  claim moved(pattern.inverse().shifts, moved(pattern.shifts, position)) == position
  claim moved(pattern.shifts, moved(pattern.inverse().shifts, position)) == position

  there_and_back(pattern.shifts, pattern.inverse().shifts, position)
  back_and_there(pattern.shifts, pattern.inverse().shifts, position)
}

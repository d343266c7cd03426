// The law of a pattern and its inverse.

part of proved

// Composing a pattern with its inverse is never refused, and gives the identity.
pub fn then_inverse(pattern: Pattern) -> Pattern {
  claim succeeds and result.shifts == [0]

  inverse = pattern.inverse()
  spec period = pattern.period()
  prove period.gcd(period) % period == 0
  prove period.gcd(period) == period
  prove every position: Int {
    moved(inverse.shifts, moved(pattern.shifts, position)) == position
  } by {
    reorder.inverse_undoes(pattern, position)
  }

  both = pattern.then(inverse)
  proof reorder.same_moves_are_equal(both, reorder.identity())
  both
}

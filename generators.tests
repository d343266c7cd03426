// The kinds of input that several files' tests draw, and what they make of them.

import ./reorder { Pattern }

pub type Amount = Int where -6 <= it <= 6
pub type Amounts = List<Amount> where 1 <= it.size <= 4

// The size of a codeword, and the length of a burst.
pub type SmallSize = Int where 1 <= it <= 9
pub type SmallLength = Int where 1 <= it <= 45

// Few random cycles are free of collisions, so tests generate these. Any cycle that's free of them
// can be made by permuting its phases, and then moving each item by some whole cycles.
pub data Move { rank: u8, cycles: Cycles }
pub type Cycles = Int where -2 <= it <= 2
pub type Moves = List<Move> where 1 <= it.size <= 6

pub fn shifts_of(moves: [Move]) -> List<Int> {
  phases = List.filled_by(moves.size, item => item).sorted_by(item => moves[item].rank)
  List.filled_by(moves.size, item => phases[item] - item + moves[item].cycles * moves.size)
}

pub fn pattern_of(moves: [Move]) -> Pattern { reorder.from_shifts(shifts_of(moves)) }

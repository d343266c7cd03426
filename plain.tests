// Slow, obvious answers for the tests to compare with. They look at a stretch of the stream item by
// item, and call nothing of the package's.

// The answers are right for cycles whose sizes and shifts are well under this.
const stretch = 100

pub type Amount = Int where -6 <= it <= 6
pub type Amounts = List<Amount> where 1 <= it.size <= 4

pub fn destination(shifts: [Int], position: Int) -> Int {
  var at = position
  while at < 0 { at += shifts.size }
  position + shifts[at % shifts.size]
}

pub fn has_collision(shifts: [Int]) -> Bool {
  var taken = Set<Int>()
  for position in 0..stretch { taken.add(destination(shifts, position)) }
  taken.size < stretch
}

pub fn period(shifts: [Int]) -> Int {
  var step = 1
  while any at in 0..stretch {
    destination(shifts, at + step) != destination(shifts, at) + step
  } {
    step += 1
  }

  step
}

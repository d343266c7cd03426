// Endless reorderings that repeat every so many items, as values that compose, invert and report
// the delay and storage they need.
//
// A stream has an item at every position, negative ones included. A pattern is a cycle of shifts,
// and moves the item at position `i` to `i + shifts[i mod period]`.

pub module

// This file has `Pattern`, its limits and its problems. The rest of the code is grouped by job.

// Making patterns.
part period   // the shortest cycle
part blocks   // blocks, tables and delay lines
part algebra  // inverting and composing

// Measuring them.
part schedule  // the terms in which claims speak of ticks, storage and bursts
part timing    // the delay, the storage and the latency
part spread    // how far apart neighbors end up

// Running them.
part reorderer  // a live stream
part orbits     // which of a Reorderer's slots each phase uses
part frames     // a whole frame at once

// Asking about bursts of errors.
part bursts        // the three questions about every burst, which each choose a way of answering
part by_codewords  // one way, which goes through the cycle a codeword at a time
part one_codeword  // its work on each codeword
part by_batches    // the other way, which takes overlapping codewords together
part one_batch     // its work on each batch
part tally         // the hits in each codeword of a batch
part extent        // the first and last departures of a run of items, for both ways
part damage        // what one actual burst has hit

// The lemmas. The first line's are general, and the others' follow the four groups above.
part proofs/phases, proofs/cycles, proofs/sums, proofs/schedule
part proofs/period, proofs/blocks, proofs/algebra
part proofs/storage, proofs/cost, proofs/spread
part proofs/slots, proofs/undoing, proofs/orbits, proofs/frames
part proofs/bursts, proofs/batches, proofs/tally, proofs/damage

must only panic explicitly

// These two limits leave room in an Int for a position plus a few shifts.
pub const max_shift = 1 << 60
pub const max_position = 1 << 62

// How far an item moves. A positive shift moves it later.
pub type Shift = Int where -max_shift <= it <= max_shift
pub type Position = Int where -max_position <= it <= max_position

// The items in a codeword or a frame, or the ticks in a burst.
pub type Length = Int where 1 <= it <= max_shift

// The items at `first` and `second` would both be sent to `destination`.
pub data Collision { first: Int, second: Int, destination: Int }

pub type Problem =
  | empty
  | collision(Collision)
  | shift_too_large(Int)  // This holds the position of an item that would move too far.
  | period_too_long(Int)  // This holds the `max_period` that applied.

Problem is Shown {
  fn text(self) -> Text {
    match self {
      :empty => "a pattern needs at least one item in its cycle"
      :collision(pair) =>
        "items {pair.first} and {pair.second} would both go to position {pair.destination}"
      :shift_too_large(item) => "item {item} would move by more than 2^60 positions"
      :period_too_long(limit) => "the cycle would be longer than max_period, which is {limit}"
    }
  }
}

// A pattern keeps only its shortest cycle, so two are `==` if they move every item alike.
pub type Pattern { pub readonly shifts: List<Shift> } where shifts.size > 0
  claim is_collision_free(@shifts)
  claim is_shortest(@shifts)

// The place of a position in a cycle, counted from 0.
spec fn phase_of(position: Int, period: Int) -> Int {
  if period > 0 { position.floor_mod(period) } else { 0 }
}

// Where a cycle of shifts sends the item at a position. This is what a pattern means.
pub spec fn moved(shifts: [Int], position: Int) -> Int {
  if shifts.size > 0 { position + shifts[phase_of(position, shifts.size)] } else { position }
}

// The phase of the position that an item is sent to.
spec fn landing(shifts: [Int], position: Int) -> Int {
  phase_of(moved(shifts, position), shifts.size)
}

// The lemma `never_collides` extends this from one cycle to the whole stream.
spec fn is_collision_free(shifts: [Int]) -> Bool {
  every a in 0..shifts.size {
    every b in 0..a { landing(shifts, a) != landing(shifts, b) }
  }
}

spec fn collides(shifts: [Int], pair: Collision) -> Bool {
  0 <= pair.first < pair.second
    and moved(shifts, pair.first) == pair.destination
    and moved(shifts, pair.second) == pair.destination
}

spec fn is_too_far(shift: Int) -> Bool { shift < -max_shift or shift > max_shift }

// Makes the pattern that moves the item at position `i` by `shifts[i mod shifts.size]`. A juggler's
// siteswap is such a list.
pub fn from_shifts(shifts: [Int]) -> Pattern fails Problem {
  claim if succeeds {
    every position: Int { moved(result.shifts, position) == moved(shifts, position) }
  }

  claim never fails Problem.period_too_long(_)
  claim (fails Problem.empty) == (shifts.size == 0)
  claim if fails Problem.collision(pair) { collides(shifts, pair) }
  claim (fails Problem.shift_too_large(_)) == any shift in shifts { is_too_far(shift) }
  claim if fails Problem.shift_too_large(item) {
    0 <= item < shifts.size and is_too_far(shifts[item])
  }

  if shifts.is_empty() { fail :empty }
  var checked = List<Shift>()
  checked.reserve(shifts.size)
  for item, shift in shifts {
    checked.push(Shift.of(shift) else fail :shift_too_large(item))
  }

  if find_collision(checked) is some(pair) { fail :collision(pair) }
  shortened(checked)
}

// Returns the pattern that moves nothing.
pub fn identity() -> Pattern {
  claim result.shifts == [0]

  Pattern { shifts: [0] }
}

// Two items collide if they land in the same phase, since one of them then meets a repeat of the
// other.
fn find_collision(shifts: [Shift]) -> Collision? {
  claim if result is some(pair) { collides(shifts, pair) } else { is_collision_free(shifts) }

  period = shifts.size
  var senders = List.filled(period, -1)  // The item that lands in each phase, or -1 for none yet.
  for item, shift in shifts {
    invariant every done in 0..item { senders[landing(shifts, done)] == done }
    invariant every phase, sender in senders {
      sender == -1 or (0 <= sender < item and landing(shifts, sender) == phase)
    }

    phase = (item + shift).floor_mod(period)
    if senders[phase] >= 0 { return colliding_pair(shifts, senders[phase], item) }
    senders[phase] = item
  }

  none
}

// Takes two items of the first cycle that land in the same phase. Returns the one that lands later,
// with the repeat of the other that meets it there.
fn colliding_pair(shifts: [Shift], a: Int, b: Int) -> Collision {
  proved require 0 <= a < b < shifts.size, landing(shifts, a) == landing(shifts, b)
  claim collides(shifts, result)

  destination = max(a + shifts[a], b + shifts[b])
  from_a = destination - shifts[a]
  from_b = destination - shifts[b]
  proof same_phase_after_adding(destination, moved(shifts, a), -shifts[a], shifts.size)
  proof same_phase_after_adding(destination, moved(shifts, b), -shifts[b], shifts.size)
  Collision { first: min(from_a, from_b), second: max(from_a, from_b), destination }
}

// Returns the position that an item is sent to, before any delay is added.
pub fn Pattern.destination(self, position: Position) -> Int {
  claim result == moved(@shifts, position)

  position + @shifts[position.floor_mod(@shifts.size)]
}

// No pattern sends two items to the same position, anywhere in the stream.
pub proof fn never_collides(pattern: Pattern, a: Int, b: Int) {
  require a != b
  claim moved(pattern.shifts, a) != moved(pattern.shifts, b)

  stays_apart(pattern.shifts, a, b)
}

// Laws that take several calls. This file is only here for its proofs, and users can't import it.

import ./reorder {
  Count, FrameProblem, Length, Pattern, Position, Problem, Reach, Reorderer, Strength, moved,
}

// Composing a pattern with its inverse is never refused, and gives the identity.
pub fn then_inverse(pattern: Pattern) -> Pattern {
  claim succeeds and result.shifts == [0]

  inverse = pattern.inverse()
  spec period = pattern.period()
  prove period.gcd(period) % period == 0
  prove period.gcd(period) == period
  prove every position: Int {
    moved(inverse.shifts, moved(pattern.shifts, position)) == position
  } by {
    reorder.inverse_undoes(pattern, position)
  }

  both = pattern.then(inverse)
  proof reorder.same_moves_are_equal(both, reorder.identity())
  both
}

// Sends items through a reorderer and the one that undoes it, by the loop in README.md. The loop
// ends, and every item has come back once, in its first order.
pub fn round_trip(pattern: Pattern, items: [Int]) -> List<Int> fails Problem {
  claim terminates
  claim if succeeds { result == items }
  claim fails == any shift in pattern.shifts { shift + pattern.delay() > reorder.max_shift }

  var sender = Reorderer<Int>.new(pattern), receiver = Reorderer<Int>.undoing(pattern)
  send_message(edit sender, edit receiver, items)
}

// That loop also leaves the two ends as it needs to find them, so one message can follow another.
pub fn send_message(
  edit sender: Reorderer<Int>,
  edit receiver: Reorderer<Int>,
  items: [Int],
) -> List<Int> {
  proved require are_ready(sender, receiver), sender.given().size <= reorder.max_shift
  claim terminates
  claim result == items and are_ready(sender, receiver)

  var next = 0, received = List<Int>()
  spec latency = receiver.schedule.delay
  spec start = sender.given().size
  spec earlier = sender.given()
  proof empty_when_all_are_back(sender, receiver)
  while not (next == items.size and sender.is_empty() and receiver.is_empty()) {
    // The two stay joined, so each item comes back `latency` ticks after it was sent.
    invariant are_joined(sender, receiver) and receiver.schedule.delay == latency
    invariant next == min(sender.given().size - start, items.size)
      and start <= sender.given().size <= start + items.size + latency
    invariant every tick, item in sender.given() {
      item == if tick < start { earlier[tick] } else { items.get(tick - start) }
    }

    invariant received == items[..max(0, sender.given().size - start - latency)]
    decreases start + items.size + latency - sender.given().size

    if relay(edit sender, edit receiver, items.get(next)) is some(item) { received.push(item) }
    if next < items.size { next += 1 }
  }

  proof empty_when_all_are_back(sender, receiver)
  prove items.size == 0 or given_at(sender, start + items.size - 1) is not none
  received
}

spec fn are_ready(sender: Reorderer<Int>, receiver: Reorderer<Int>) -> Bool {
  are_joined(sender, receiver)
    and 0 <= receiver.schedule.delay <= reorder.max_shift
    and sender.is_empty()
    and receiver.is_empty()
}

// The receiver undoes the sender, and has been given each of its results in turn.
spec fn are_joined(sender: Reorderer<Int>, receiver: Reorderer<Int>) -> Bool {
  receiver.schedule.undoes(sender.schedule)
    and receiver.given().size == sender.given().size
    and every tick, item in receiver.given() {
      item == given_at(sender, receiver.schedule.due(tick) - receiver.schedule.delay)
    }
}

spec fn given_at(reorderer: Reorderer<Int>, tick: Int) -> Int? {
  if 0 <= tick < reorderer.given().size { reorderer.given()[tick] } else { none }
}

// One tick of both gives back what went in a fixed time ago, even if that was a gap.
fn relay(edit sender: Reorderer<Int>, edit receiver: Reorderer<Int>, item: Int?) -> Int? {
  proved require are_joined(sender, receiver), sender.given().size <= reorder.max_position
  claim result == given_at(sender, (old sender).given().size - receiver.schedule.delay)
  claim are_joined(sender, receiver) and sender.given() == (old sender).given() + [item]
  claim receiver.schedule == (old receiver).schedule

  spec tick = sender.given().size
  spec source = receiver.schedule.due(tick) - receiver.schedule.delay
  spec arrival = sender.schedule.due(tick - receiver.schedule.delay)
  prove receiver.schedule.due(arrival) == tick and arrival <= tick
  sent = sender.step(item)
  prove sent == given_at(sender, source)
  leaving = receiver.step(sent)
  leaving
}

proof fn empty_when_all_are_back(sender: Reorderer<Int>, receiver: Reorderer<Int>) {
  require are_joined(sender, receiver), sender.given().size <= reorder.max_position
  claim (sender.is_empty() and receiver.is_empty()) == every tick, item in sender.given() {
    item is none or tick + receiver.schedule.delay < sender.given().size
  }
}

// The pattern of two senders in series, as README.md gives it. Its sender gives out each item on
// the very tick that the second of them would.
pub fn in_series(first: Pattern, second: Pattern) -> Pattern fails Problem {
  claim if succeeds {
    every arrival: Position {
      result.schedule().due(arrival) == due_in_series(first, second, arrival)
    }
  }

  claim not fails Problem.empty and not fails Problem.collision(_)
  claim if fails Problem.shift_too_large(_) { waits_too_long(first, second) }

  proof long_wait_stays_long(first, second)
  (early, late) = (first.runnable(), second.runnable())
  prove every arrival: Position {
    moved(late.shifts, moved(early.shifts, arrival)) == due_in_series(first, second, arrival)
  }

  series = early.then(late)

  // No item moves earlier, so the sender for the series adds no delay of its own.
  prove every item, shift in series.shifts { shift >= 0 } by {
    prove moved(series.shifts, item) == due_in_series(first, second, item)
  }

  series
}

spec fn due_in_series(first: Pattern, second: Pattern, arrival: Int) -> Int {
  second.schedule().due(first.schedule().due(arrival))
}

spec fn waits_too_long(first: Pattern, second: Pattern) -> Bool {
  any arrival: Int {
    due_in_series(first, second, arrival) - arrival > reorder.max_shift
  }
}

// An item that waits too long in either sender does so in the series.
proof fn long_wait_stays_long(first: Pattern, second: Pattern) {
  claim every item, shift in first.shifts {
    if shift + first.delay() > reorder.max_shift { waits_too_long(first, second) }
  } by {
    prove due_in_series(first, second, item) - item > reorder.max_shift
  }

  claim every item, shift in second.shifts {
    if shift + second.delay() > reorder.max_shift { waits_too_long(first, second) }
  } by {
    arrival = moved(first.inverse().shifts, item - first.delay())
    reorder.inverse_undoes(first, item - first.delay())
    prove due_in_series(first, second, arrival) - arrival > reorder.max_shift
  }
}

// The far end never refuses a frame that was sent, and gets every item back in its first order.
// This returns none if the sender refuses the frame.
pub fn frame_round_trip(pattern: Pattern, frame: List<Int>) -> List<Int>? {
  claim succeeds and (result is none or result == frame)
  claim if frame.size % pattern.period() == 0 { succeeds and result == frame }

  sent = pattern.reorder_frame(frame) catch _ { return none }
  proof reorder.inverse_of_inverse(pattern)
  pattern.inverse().reorder_frame(sent)
}

// The pattern for frames is refused just when a frame is, with the same report. Otherwise it sends
// each item to the place where the reordered frame has it.
pub fn frames_agree(pattern: Pattern, frame: List<Int>) -> Bool {
  proved require frame.size > 0
  claim succeeds and result

  sent = pattern.reorder_frame(frame) catch refusal {
    _ = pattern.for_frames(frame.size) catch problem { return problem == refusal }
    return false
  }

  frames = pattern.for_frames(frame.size)
  every at, item in frame { sent.get(frames.destination(at)) == item }
}

type Packet { readings: Map<Text, F64>, parts: List<Packet> }
unique type Ticket { number: Int }

// A generic type is proved for each item type separately, and a user's claims may need that proof.
// So this has it proved here for several kinds of item.
pub fn runs_any_item(pattern: Pattern) fails Problem {
  run_one_tick<F64>(pattern)
  run_one_tick<Text>(pattern)
  run_one_tick<Int?>(pattern)
  run_one_tick<List<u8>>(pattern)
  run_one_tick<Packet>(pattern)
  run_one_tick<Ticket>(pattern)
}

fn run_one_tick<T: Owned>(pattern: Pattern) fails Problem {
  var receiver = Reorderer<T>.undoing(pattern)
  _ = receiver.step(none)
  _ = receiver.is_empty()
  _ = pattern.reorder_frame(List<T>()) catch _ {}
}

// No call panics if its arguments fit their types. So `Position.of`, `Count.of` and the like are
// all the tests that outside input needs, and a `require` that's added later would break this.
pub fn builders_never_panic(list: [Int], rows: Count, columns: Count, number: Int) {
  claim never panics

  _ = reorder.identity()
  _ = reorder.from_shifts(list) catch _ {}
  _ = reorder.block(list) catch _ {}
  _ = reorder.transpose(rows, columns, max_period: number) catch _ {}
  _ = reorder.delay_lines(list) catch _ {}
  _ = reorder.convolutional(rows, number) catch _ {}
}

pub fn patterns_never_panic(a: Pattern, b: Pattern, position: Position, reach: Reach, limit: Int) {
  claim never panics

  _ = (a.destination(position), a.period(), a.delay(), a.storage(), a.spread(reach), a.inverse())
  _ = a.then(b, max_period: limit) catch _ {}
  _ = a.runnable() catch _ {}
}

pub fn links_never_panic(
  pattern: Pattern,
  codeword_size: Length,
  mends: Strength,
  first_tick: Position,
  length: Length,
  limit: Int,
) {
  claim never panics

  _ = pattern.worst_burst(codeword_size, length, max_period: limit) catch _ {}
  _ = pattern.longest_burst_survived(codeword_size, mends, max_period: limit) catch _ {}
  _ = pattern.quiet_time(codeword_size, max_period: limit) catch _ {}
  _ = pattern.damage(codeword_size, first_tick, length)
  _ = (pattern.latency(), pattern.receiver_storage())
}

pub fn reorderers_never_panic(pattern: Pattern, edit reorderer: Reorderer<Int>, item: Int?) {
  claim never panics

  _ = Reorderer<Int>.new(pattern)
  _ = Reorderer<Int>.undoing(pattern) catch _ {}
  _ = reorderer.step(item)
  _ = reorderer.is_empty()
}

pub fn frames_never_panic(pattern: Pattern, frame: List<Int>, size: Length, problem: FrameProblem) {
  claim never panics

  _ = pattern.for_frames(size) catch _ {}
  _ = pattern.reorder_frame(frame) catch _ {}
  _ = "{problem}"
}

pub fn problems_never_panic(problem: Problem) {
  claim never panics

  _ = "{problem}"
}

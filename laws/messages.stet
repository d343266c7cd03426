// The laws of a sender and its receiver: each message comes back whole.

part of proved

// Sends items through a reorderer and the one that undoes it, by the loop in README.md. The loop
// ends, and every item has come back once, in its first order.
pub fn round_trip(pattern: Pattern, items: [Int]) -> List<Int> fails Problem {
  claim terminates
  claim if succeeds { result == items }
  claim fails == any shift in pattern.shifts { shift + pattern.delay() > reorder.max_shift }

  var sender = Reorderer<Int>.new(pattern), receiver = Reorderer<Int>.undoing(pattern)
  send_message(edit sender, edit receiver, items)
}

// That loop also leaves the two ends as it needs to find them, so one message can follow another.
pub fn send_message(
  edit sender: Reorderer<Int>,
  edit receiver: Reorderer<Int>,
  items: [Int],
) -> List<Int> {
  proved require are_ready(sender, receiver), sender.given().size <= reorder.max_shift
  claim terminates
  claim result == items and are_ready(sender, receiver)

  var next = 0, received = List<Int>()
  spec latency = receiver.schedule.delay
  spec start = sender.given().size
  spec earlier = sender.given()
  proof empty_when_all_are_back(sender, receiver)
  while not (next == items.size and sender.is_empty() and receiver.is_empty()) {
    // The two stay joined, so each item comes back `latency` ticks after it was sent.
    invariant are_joined(sender, receiver) and receiver.schedule.delay == latency
    invariant next == min(sender.given().size - start, items.size)
      and start <= sender.given().size <= start + items.size + latency
    invariant every tick, item in sender.given() {
      item == if tick < start { earlier[tick] } else { items.get(tick - start) }
    }

    invariant received == items[..max(0, sender.given().size - start - latency)]
    decreases start + items.size + latency - sender.given().size

    if relay(edit sender, edit receiver, items.get(next)) is some(item) { received.push(item) }
    if next < items.size { next += 1 }
  }

  proof empty_when_all_are_back(sender, receiver)
  prove items.size == 0 or given_at(sender, start + items.size - 1) is not none
  received
}

spec fn are_ready(sender: Reorderer<Int>, receiver: Reorderer<Int>) -> Bool {
  are_joined(sender, receiver)
    and 0 <= receiver.schedule.delay <= reorder.max_shift
    and sender.is_empty()
    and receiver.is_empty()
}

// The receiver undoes the sender, and has been given each of its results in turn.
spec fn are_joined(sender: Reorderer<Int>, receiver: Reorderer<Int>) -> Bool {
  receiver.schedule.undoes(sender.schedule)
    and receiver.given().size == sender.given().size
    and every tick, item in receiver.given() {
      item == given_at(sender, receiver.schedule.due(tick) - receiver.schedule.delay)
    }
}

spec fn given_at(reorderer: Reorderer<Int>, tick: Int) -> Int? {
  if 0 <= tick < reorderer.given().size { reorderer.given()[tick] } else { none }
}

// One tick of both gives back what went in a fixed time ago, even if that was a gap.
fn relay(edit sender: Reorderer<Int>, edit receiver: Reorderer<Int>, item: Int?) -> Int? {
  proved require are_joined(sender, receiver), sender.given().size <= reorder.max_position
  claim result == given_at(sender, (old sender).given().size - receiver.schedule.delay)
  claim are_joined(sender, receiver) and sender.given() == (old sender).given() + [item]
  claim receiver.schedule == (old receiver).schedule

  spec tick = sender.given().size
  spec source = receiver.schedule.due(tick) - receiver.schedule.delay
  spec arrival = sender.schedule.due(tick - receiver.schedule.delay)
  prove receiver.schedule.due(arrival) == tick and arrival <= tick
  sent = sender.step(item)
  prove sent == given_at(sender, source)
  leaving = receiver.step(sent)
  leaving
}

proof fn empty_when_all_are_back(sender: Reorderer<Int>, receiver: Reorderer<Int>) {
  require are_joined(sender, receiver), sender.given().size <= reorder.max_position
  claim (sender.is_empty() and receiver.is_empty()) == every tick, item in sender.given() {
    item is none or tick + receiver.schedule.delay < sender.given().size
  }
}

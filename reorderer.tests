import random
import ./generators { Move, Moves, pattern_of, shifts_of }
import ./plain

type LongPeriod = Int where 7 <= it <= 200

// This is several cycles and waits, and many more if those are short.
fn ticks_to_run(period: Int, longest_wait: Int) -> Int { max(200, 3 * (period + longest_wait)) }

// Runs a stream with gaps and then drains it for as long, beside a table of when each item
// is due. The items are their ticks.
fn expect_on_time(shifts: [Int], is_gap: fn(Int) -> Bool) {
  delay = max(0, -(shifts.min() else 0))
  longest_wait = (shifts.max() else 0) + delay
  end = ticks_to_run(shifts.size, longest_wait)
  var reorderer = Reorderer<Int>.new(from_shifts(shifts)), due = Map<Int, Int>()
  for tick in 0..2 * end {
    item: Int? = if tick < end and not is_gap(tick) { tick } else { none }
    if item is not none { due[plain.destination(shifts, tick) + delay] = tick }
    expect reorderer.step(item) == due.swap_remove(tick)
    expect reorderer.is_empty() == due.is_empty()
  }

  expect reorderer.is_empty()
  expect reorderer.slots.size == shifts.sum() / shifts.size + delay
}

// Sends the item for each tick, and expects it back a fixed time later.
fn expect_restored<T: Owned + Equal>(pattern: Pattern, item_for: fn(Int) -> T) {
  var sender = Reorderer<T>.new(pattern), receiver = Reorderer<T>.undoing(pattern)
  latency = (pattern.shifts.max() else 0) + pattern.delay()
  expect latency == pattern.runnable().inverse().delay()
  for tick in 0..ticks_to_run(pattern.period(), latency) {
    received = receiver.step(sender.step(some(item_for(tick))))
    expect received == if tick < latency { none } else { some(item_for(tick - latency)) }
  }
}

test "a transpose comes out by columns, after its delay" {
  var reorderer = Reorderer<Char>.new(transpose(2, 3)), out = ""
  for letter in "abcdefABCDEF".chars { out.push_char(reorderer.step(letter) else '.') }
  while not reorderer.is_empty() { out.push_char(reorderer.step(none) else '.') }
  expect out == "..adbecfADBECF"
}

test "each item leaves when it's due, from the reported storage" (moves: Moves, gaps: List<u8>) {
  shifts = shifts_of(moves)
  expect_on_time(shifts, tick => gaps.has(u8(tick)))
  expect Reorderer<Int>.new(from_shifts(shifts)).slots.size == plain.storage(shifts)
}

test "a second reorderer restores the stream, a fixed time later" (moves: Moves) {
  expect_restored(pattern_of(moves), tick => "item {tick}")
}

test "long cycles run on time, and are restored" (period: LongPeriod, seed: u32) {
  var rng = random.new(seed)
  moves = List.filled_by(period, _ => Move { rank: u8(rng.below(256)), cycles: rng.below(5) - 2 })
  shifts = shifts_of(moves)
  expect_on_time(shifts, _ => rng.below(4) == 0)
  expect_restored(from_shifts(shifts), tick => tick)
}

test "cycles with many orbits, long waits or no waits run on time, and are restored" {
  pattern = each(
    transpose(16, 16),
    transpose(13, 23),
    convolutional(12, 17),
    convolutional(7, -3),
    convolutional(5, 2).then(transpose(7, 9)),
    block(List.filled_by(300, item => 299 - item)),
    from_shifts([1000]),
    from_shifts([-1000]),
  )

  expect_on_time(pattern.shifts, tick => tick % 11 == 3)
  expect_restored(pattern, tick => tick)
}

test "undoing can take more storage than the pattern does" {
  pattern = delay_lines([0, 0, 0, 10])
  expect pattern.storage() == 10 and pattern.runnable().inverse().storage() == 30
  expect Reorderer<Int>.undoing(pattern).slots.size == 30
}

test "undoing is refused if an item would wait too long" {
  expect Reorderer<Int>.undoing(from_shifts([max_shift, -max_shift])) fails :shift_too_large(0)
}

test "an item that's itself none isn't taken for a gap" {
  var reorderer = Reorderer<Int?>.new(from_shifts([1]))
  expect reorderer.step(some(none)) is none and not reorderer.is_empty()
  expect reorderer.step(none) is some(none) and reorderer.is_empty()
}

// One or more senders in series, and a receiver, with what it has given out of the latest message.
type Link { senders: List<Reorderer<Char>>, receiver: Reorderer<Char>, received: Text = "" }

fn Link.new(pattern: Pattern) -> Link {
  Link { senders: [Reorderer<Char>.new(pattern)], receiver: Reorderer<Char>.undoing(pattern) }
}

fn Link.has_sent_all(self) -> Bool { @senders.all(sender => sender.is_empty()) }

fn Link.is_empty(self) -> Bool { @has_sent_all() and @receiver.is_empty() }

fn Link.receive(edit self, sent: Char?) {
  if @receiver.step(sent) is some(letter) { @received.push_char(letter) }
}

fn Link.tick(edit self, letter: Char?) {
  var sent = letter
  for edit sender in @senders { sent = sender.step(sent) }
  @receive(sent)
}

// Puts in a message's letters, one on each tick. The last of them may still be on their way.
fn Link.begin(edit self, message: Str) {
  @received.clear()
  for letter in message.chars { @tick(letter) }
}

// Sends a message, and ends it as `Reorderer.is_empty` says to. Returns what the receiver gives
// out.
fn Link.send(edit self, message: Str) -> Text {
  @begin(message)
  while not @is_empty() { @tick(none) }
  @received
}

// Drains each end alone, which uses the link up.
fn Link.send_last(take self, message: Str) -> Text {
  @begin(message)
  while not @has_sent_all() { @tick(none) }
  while not @receiver.is_empty() { @receive(none) }
  @received
}

test "a second message comes back unchanged" {
  var link = Link.new(transpose(2, 3))
  expect link.send("abcdef") == "abcdef"
  expect link.send("ghijkl") == "ghijkl"
}

test "any run of messages comes back unchanged" (moves: Moves, messages: List<Text>) {
  var link = Link.new(pattern_of(moves))
  for message in messages { expect link.send(message) == message }
}

test "as many gaps as the latency leave both ends empty" (moves: Moves, message: Text) {
  pattern = pattern_of(moves)
  var link = Link.new(pattern)
  link.begin(message)
  for _ in 0..pattern.latency() { link.tick(none) }
  expect link.is_empty()
}

test "a second message comes back unchanged if each end is drained alone and both are made anew" {
  for message in ["abcdef", "ghijkl"] {
    expect Link.new(transpose(2, 3)).send_last(message) == message
  }
}

test "a link's last message can be drained at each end alone" (
  moves: Moves,
  first: Text,
  last: Text,
) {
  var link = Link.new(pattern_of(moves))
  expect link.send(first) == first
  expect link.send_last(last) == last
}

// The pattern of two senders in series, as README.md gives it.
fn in_series(first: Pattern, second: Pattern) -> Pattern {
  first.runnable().then(second.runnable())
}

test "one receiver restores what two senders in series give out" {
  (first, second) = (transpose(2, 3), each(convolutional(3, 1), transpose(3, 2)))
  var link = Link {
    senders: [Reorderer<Char>.new(first), Reorderer<Char>.new(second)],
    receiver: Reorderer<Char>.undoing(in_series(first, second)),
  }

  expect link.send("abcdefghijkl") == "abcdefghijkl"
}

test "the pattern of a series has both senders' delays in its shifts" {
  expect in_series(transpose(2, 3), transpose(3, 2)).shifts == [3, 3, 6]
  expect in_series(transpose(2, 3), convolutional(3, 1)).shifts == [8, 6, 4, 0, 7, 5]
  expect in_series(transpose(2, 2), convolutional(4, 1)).shifts == [5, 14, 8, 1]
}

test "a series can reorder a stream although its patterns composed move nothing" {
  (first, second) = (transpose(2, 3), transpose(3, 2))
  expect first.then(second) == identity() and in_series(first, second) != identity()
}

test "a series can survive less than its patterns composed" {
  (first, second) = (transpose(2, 2), convolutional(4, 1))
  expect first.then(second).longest_burst_survived(2, 1) == :up_to(10)
  expect in_series(first, second).longest_burst_survived(2, 1) == :up_to(6)
}

test "three senders in series have one pattern, whichever two are joined first" {
  (first, second, third) = (transpose(2, 3), convolutional(3, 1), transpose(2, 2))
  series =
    each(in_series(in_series(first, second), third), in_series(first, in_series(second, third)))

  expect series.shifts == [9, 7, 4, 1, 8, 5, 8, 8, 5, 2, 9, 6] and series.latency() == 9
  var a = Reorderer<Int>.new(first), b = Reorderer<Int>.new(second), c = Reorderer<Int>.new(third)
  var all = Reorderer<Int>.new(series)
  for tick in 0..100 { expect all.step(tick) == c.step(b.step(a.step(tick))) }
}

test "a series is refused if an item would wait too long in it" {
  longest = from_shifts([max_shift])
  expect in_series(longest, identity()).shifts == [max_shift]
  expect in_series(longest, from_shifts([1])) fails :shift_too_large(0)
}

test "the sender for a series gives its very results, tick for tick" (
  first_moves: Moves,
  second_moves: Moves,
  gaps: List<u8>,
) {
  first = pattern_of(first_moves)
  second = pattern_of(second_moves)
  var a = Reorderer<Int>.new(first), b = Reorderer<Int>.new(second)
  var both = Reorderer<Int>.new(in_series(first, second))
  for tick in 0..256 {
    item: Int? = if tick < 180 and not gaps.has(u8(tick)) { tick } else { none }
    expect both.step(item) == b.step(a.step(item))
    expect both.is_empty() == (a.is_empty() and b.is_empty())
  }
}

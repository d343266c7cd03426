import ./plain { Moves }

test "a transpose comes out by columns, after its delay" {
  var reorderer = Reorderer<Char>.new(transpose(2, 3)), out = ""
  for letter in "abcdefABCDEF".chars { out.push_char(reorderer.step(letter) else '.') }
  while not reorderer.is_empty() { out.push_char(reorderer.step(none) else '.') }
  expect out == "..adbecfADBECF"
}

test "each item leaves when it's due, from the reported storage" (moves: Moves, gaps: List<u8>) {
  shifts = plain.shifts_of(moves)
  delay = plain.delay(shifts)
  var reorderer = Reorderer<Int>.new(from_shifts(shifts)), due = Map<Int, Int>()
  for tick in 0..256 {
    item: Int? = if tick < 200 and not gaps.has(u8(tick)) { tick } else { none }
    if item is not none { due[plain.destination(shifts, tick) + delay] = tick }
    expect reorderer.step(item) == due.swap_remove(tick)
    expect reorderer.is_empty() == due.is_empty()
  }

  expect reorderer.is_empty() and reorderer.slots.size == plain.storage(shifts)
}

test "a second reorderer restores the stream, a fixed time later" (moves: Moves) {
  pattern = from_shifts(plain.shifts_of(moves))
  var sender = Reorderer<Text>.new(pattern), receiver = Reorderer<Text>.undoing(pattern)
  latency = pattern.runnable().inverse().delay()
  for tick in 0..200 {
    received = receiver.step(sender.step("item {tick}"))
    expect received == if tick < latency { none } else { some("item {tick - latency}") }
  }
}

test "an item that's itself none isn't taken for a gap" {
  var reorderer = Reorderer<Int?>.new(from_shifts([1]))
  expect reorderer.step(some(none)) is none and not reorderer.is_empty()
  expect reorderer.step(none) is some(none) and reorderer.is_empty()
}

// Sends a message through several interleavers, over a channel that loses a burst of letters. An
// error-correcting code can mend scattered losses far more easily than a run of them.

import reorder { Pattern, Reorderer }

const message = "the quick brown fox jumps over the lazy dog"
const burst_start = 20
const burst_size = 4

// A small code, which mends one item in each codeword of five.
const codeword_size = 5
const mends = 1

// Returns the message as the receiver sees it, with an underscore for each letter that was lost.
fn transmit(pattern: Pattern) -> Text {
  var sender = Reorderer<Char>.new(pattern), receiver = Reorderer<Char>.undoing(pattern)
  var letters = Deque.of(message.char_list()), received = "", tick = 0
  while not (letters.is_empty() and sender.is_empty() and receiver.is_empty()) {
    is_lost = burst_start <= tick < burst_start + burst_size
    sent = sender.step(letters.pop_front()).map(letter => if is_lost { '_' } else { letter })
    if receiver.step(sent) is some(letter) { received.push_char(letter) }
    tick += 1
  }

  received
}

fn show(name: Str, pattern: Pattern) {
  Console.print(name)
  Console.print(
    "  period {pattern.period()}, delay {pattern.delay()}, storage {pattern.storage()}, "
      + "spread {pattern.spread()}"
  )

  survived = match pattern.longest_burst_survived(codeword_size, mends) {
    :up_to(length) => "a burst of {length}"
    :every_burst => "every burst"
  }

  Console.print(
    "  latency {pattern.latency()}, and a code that mends {mends} in {codeword_size} "
      + "survives {survived}"
  )

  Console.print("  {transmit(pattern)}")
}

fn main() {
  table_4_by_5 = reorder.transpose(4, 5)
  lines = reorder.convolutional(4, 1)
  show("No interleaver", reorder.identity())
  show("A block of 4 rows and 5 columns", table_4_by_5)
  show("Four delay lines", lines)
  show(
    "The delay lines, and then a block of 3 rows and 2 columns",
    lines.then(reorder.transpose(3, 2)),
  )

  for throws in [[5, 3, 1], [5, 4, 3]] {
    juggled = reorder.from_shifts(throws) catch problem {
      Console.print("{throws} can't be juggled: {problem}")
      continue
    }

    Console.print("{throws} can be juggled with {juggled.storage()} balls")
  }
}

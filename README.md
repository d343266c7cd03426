# reorder
This package reorders a stream of items by a pattern that repeats, and puts them back in order at the far end. That's called interleaving. Its main use is to scatter a burst of errors, so that an error-correcting code can mend it. The package also tells you the delay and storage that a pattern needs, and which bursts your code will survive.

- A **pattern** is a cycle of shifts, whose length is its period. It moves the item at position `i` to `i + shifts[i mod period]`, which may be in another cycle.
- A **tick** is one step of a stream, on which one item can go in and one can come out.
- A **gap** is a tick with no item, and is written `none`. A sender gives out gaps while it fills up, and you give it gaps to empty it.
- A **codeword** is a run of items that your code protects together. It can be mended if only a few of them are lost.

## Interleaving a stream
Add this folder to your program with `stet add DIR streams/reorder`. Make a sender and a receiver from the same pattern, and pass each of the sender's results to the receiver.

```stet
import streams/reorder { Reorderer }

fn main() {
  pattern = reorder.transpose(2, 3)  // This writes 2 rows of 3, and reads them by columns.
  var sender = Reorderer<Char>.new(pattern), receiver = Reorderer<Char>.undoing(pattern)
  var letters = Deque.of("abcdef".char_list()), channel = "", received = ""

  // Once the letters run out, the sender gets gaps until both ends are empty.
  while not (letters.is_empty() and sender.is_empty() and receiver.is_empty()) {
    sent = sender.step(letters.pop_front())
    channel.push_char(sent else '.')
    if receiver.step(sent) is some(letter) { received.push_char(letter) }
  }

  Console.print(channel)   // ..adbecf..
  Console.print(received)  // abcdef
}
```

The loop leaves both ends ready for another message. A sender that can't see its receiver can send `pattern.latency()` gaps after a message, which does the same.

Either of these mistakes can garble the stream, and nothing reports it:
- **The receiver has to take exactly one tick for each of the sender's,** from the first tick on, gaps included. Don't add a tick or leave one out. If either end has been drained alone, make both anew.
- **The receiver has to come from `Reorderer.undoing`.** Running the pattern's inverse may not do, since the sender's delay puts the stream out of step with the cycle.

demo/main.stet shows how several interleavers scatter a burst. Build it with `stet build demo/main.stet -o tmp/demo`, and run `tmp/demo`.

## Making and measuring patterns
| Call | The pattern that it makes |
|-|-|
| `from_shifts(shifts)` | Item `i` of each cycle moves by `shifts[i]`. A juggler's siteswap is such a list. |
| `block(destinations)` | Item `i` of each block goes to `destinations[i]`, which may be outside the block. |
| `transpose(rows, columns)` | Each block is written by rows and read by columns, which stripes it across `columns` lanes. |
| `delay_lines(lengths)` | Items are dealt to lanes in turn, and lane `i` holds each for `lengths[i]` turns. |
| `convolutional(lanes, step)` | The delay lines have lengths of 0, `step`, 2 × `step` and so on. |
| `identity()` | Nothing moves. |
| `a.then(b)` | Each item moves by `a` and then by `b`. |
| `a.inverse()` | Each item goes back to where `a` took it from. |
| `a.runnable()` | Each item moves by `a`, plus its delay. |

| Call | What it tells you |
|-|-|
| `destination(position)` | Where an item goes. Positions may be negative. |
| `period()`, `shifts` | The length of the shortest cycle, and that cycle. |
| `delay()` | The fewest ticks, 0 or more, to add to each destination so that no item leaves before it arrives. |
| `latency()` | The ticks from an item's entering the sender to its leaving the receiver. |
| `storage()`, `receiver_storage()` | How many items are waiting between two ticks, in the sender and in the receiver. |
| `spread(reach)` | The closest that two items end up if they start at most `reach` apart, which is 1 by default. |

Patterns that move every item alike are `==`, however they were made. To save a pattern, save its `shifts`, and make it again with `from_shifts`. A pattern that would send two items to one position is refused with a `Problem`.

```stet
import streams/reorder

fn main() {
  pattern = reorder.convolutional(3, 2).then(reorder.transpose(2, 2))
  Console.print("period {pattern.period()}, delay {pattern.delay()}")       // period 12, delay 1
  Console.print("storage {pattern.storage()}, spread {pattern.spread()}")   // storage 7, spread 6
  Console.print("{pattern.then(pattern.inverse()) == reorder.identity()}")  // true

  _ = reorder.from_shifts([5, 4, 3]) catch problem {
    Console.print("{problem}")  // items 0 and 1 would both go to position 5
  }
}
```

**A sender for `a` that feeds one for `b` doesn't run `a.then(b)`,** which leaves out their delays. A receiver for `a.then(b)` can garble their stream with no report, and its answers about bursts can be too high. Start the two senders on the same tick, and use `a.runnable().then(b.runnable())` for the receiver and for your questions.

## Sending frames
If you send whole lists and not an endless stream, `pattern.reorder_frame(frame)` reorders one in a single call, and the same call with the inverse restores it. The first item is at position 0, and no delay is added. A destination past either end wraps round to the other, so the result is as long as the frame and has no gaps. The far end needs the whole frame, or items can come back in the wrong order with no report.

```stet
import streams/reorder

fn main() {
  pattern = reorder.convolutional(3, 1)
  sent = pattern.reorder_frame("abcdefghi".char_list())
  Console.print(sent.map(letter => "{letter}").join(""))  // ahfdbigec

  received = pattern.inverse().reorder_frame(sent)
  Console.print(received.map(letter => "{letter}").join(""))  // abcdefghi

  _ = pattern.reorder_frame(["one", "two", "three", "four"]) catch :collision(pair) {
    Console.print("items {pair.first} and {pair.second} collide")  // items 0 and 1 collide
  }
}
```

**Pad each frame to a multiple of `period()`.** Such a frame is never refused, even if it's empty. Most other lengths are refused with a `FrameProblem`. That's `:collision(pair)` if two items would share a place, or `:not_restored(item)` if the inverse wouldn't put one back.

The items can be of any type except a `must finish` one, which doesn't compile. The call takes the list, so using it afterward costs a copy. Items of a `unique type` can't be copied, and a refusal drops them. So first call `pattern.for_frames(size)`, which needs no items, and refuses the same lengths with the same report.

## Choosing an interleaver for a code
Spread doesn't say which bursts your code survives, so ask that directly. The stream is cut into codewords of `n` items before it's reordered. Codeword `k` starts at position `k × n`, and has places 0 to `n − 1`. `k` may be negative, and `n` needn't fit the period. A burst is a run of ticks, and hits the items that leave the sender on them, each at its destination plus the delay.

| Call | What it tells you |
|-|-|
| `longest_burst_survived(n, mends)` | `:up_to(length)`, the longest burst that never hits more than `mends` items of any codeword. If `mends` is `n` or more, the answer is `:every_burst`. |
| `worst_burst(n, length)` | The most `hits` that such a burst can make in one codeword. It gives the lowest such `codeword`, from 0, and the `first_tick` of the earliest such burst that begins on one of its items. |
| `quiet_time(n)` | The fewest clean ticks between two bursts that ensure that no codeword is hit by both. |
| `damage(n, first_tick, length)` | Each `codeword` that this burst hits, with the `places` hit, both in ascending order. A decoder can take these as erasures. |

Suppose that your code mends 8 items in 204, and has to survive bursts of 96. Of the interleavers that survive those, take the one that costs least.

```stet
import streams/reorder { Pattern }

fn cost(pattern: Pattern) -> Text {
  "latency {pattern.latency()}, storage {pattern.storage()} + {pattern.receiver_storage()}"
}

fn main() {
  rows = reorder.transpose(12, 204)
  lines = reorder.convolutional(12, 17)

  // Both survive, but the delay lines cost half as much.
  Console.print("{rows.longest_burst_survived(204, 8)}")   // up_to(96)
  Console.print("{lines.longest_burst_survived(204, 8)}")  // up_to(96)
  Console.print(cost(rows))   // latency 4466, storage 2233 + 2233
  Console.print(cost(lines))  // latency 2244, storage 1122 + 1122

  // That's for one burst. Two can add up in a codeword, unless this many clean ticks part them.
  Console.print("{lines.quiet_time(204)}")  // 2447

  // One tick more is too much, and these are the places that it erases.
  worst = lines.worst_burst(204, 97)
  damage = lines.damage(204, worst.first_tick, 97)
  for erasures in damage.filter(hit => hit.codeword == worst.codeword) {
    Console.print("{erasures.places}")  // [0, 12, 24, 36, 48, 60, 72, 84, 96]
  }
}
```

**Those answers, and the spread, are for an endless stream.** Wrapping round in a frame can bring a codeword's items back together. So for frames, ask `pattern.for_frames(size)`, which is the pattern of such frames sent back to back.

Frame `f` starts at position `f × size`, and `f` may be negative. Codewords and bursts can both run from one frame into the next. Place `p` of sent frame `f` leaves on tick `f × size + p + delay()`, where the delay is that of the pattern for frames. So add it when you ask for the damage, and take it off a worst burst's `first_tick`.

```stet
import streams/reorder

fn main() {
  lines = reorder.convolutional(12, 17)
  Console.print("{lines.for_frames(4896).longest_burst_survived(204, 8)}")  // up_to(96)
  Console.print("{lines.for_frames(2448).longest_burst_survived(204, 8)}")  // up_to(85)

  // The frame abcdefghi is sent as ahfdbigec, and its places 1 to 3 are lost. Codewords are 3 long.
  frames = reorder.convolutional(3, 1).for_frames(9)
  damage = frames.damage(3, 1 + frames.delay(), 3)
  Console.print("{damage.map(hit => (hit.codeword, hit.places))}")  // [(1, [0, 2]), (2, [1])]
}
```

## Limits
**An argument that's out of range panics,** so test outside input first. Answers are exact even beyond these ranges, so a destination or a burst that's survived may be too large to pass back.

| Argument | Range | Test it with |
|-|-|-|
| A position or a first tick | ±2^62 | `Position.of` |
| Rows, columns or lanes | 1 to 2^60 | `Count.of` |
| A reach | 1 to 2^60 | `Reach.of` |
| The length of a codeword or a burst, or the size for `for_frames` | 1 to 2^60 | `Length.of` |
| The items that a code mends | 0 to 2^60 | `Strength.of` |

These are refused with a `Problem`:
- a pattern with no shifts, or with one beyond ±2^60;
- `runnable`, `Reorderer.undoing` or the pattern of senders in series, if an item would wait over 2^60 ticks;
- a cycle that's longer than the `max_period` that you pass. For `transpose`, that's its block. For `then`, it's the least common multiple of the two periods, which can be as large as their product. For the first three questions about bursts, it's that of `n` and the period. All but `then` also refuse a cycle over 2^60.

**A size can be in range and still use up your memory, which stops the program.** So pass `max_period`, limit any lanes, frame sizes and burst lengths that come from outside, and look at the storage before you make a `Reorderer`.

| Call | Its time and memory |
|-|-|
| Making or measuring a pattern | The time is about in proportion to the cycle. A pattern takes 8 bytes for each item of its period. |
| `spread` | The time is the period times the reach or the period, whichever is less. |
| A `Reorderer` | Each tick takes constant time. It has `storage()` slots, plus 24 bytes for each item of the period. A receiver has `receiver_storage()` slots, which can be many times more. |
| `reorder_frame`, `for_frames` | Both grow only with the frame and the period, and take at least 8 bytes for each item, even of a length that's refused. Reordering 12 million numbers takes about a quarter of a second, and 25 bytes each. |
| `longest_burst_survived`, `worst_burst`, `quiet_time` | The time is about in proportion to the period plus `n`. They take up to 8 bytes for each item of the period, and about 140 for each of a codeword. `transpose(1024, 1024)` takes about 10 ms with `n` = 8192, and under half a second with 8191. |
| `damage` | Every call makes the inverse, so it's slow for many short bursts under a long period. It also takes about 16 bytes for each tick, and 60 for each codeword hit. |

A `Reorderer`, `worst_burst` and `longest_burst_survived` keep a few checks that are proved never to fail, so `must not panic` can reject code that uses them. Write `must only panic explicitly` instead, or `claim never panics` on your own function.

## What's proved and what's only tested
These are proved for every pattern:
- **Patterns.** No two items ever go to one position, and a pair that's reported does collide. Each way of making a pattern makes the moves described above, and an inverse undoes its pattern.
- **Measures.** The period, delay, latency, storage and spread are exactly as described, and patterns that move alike are equal.
- **Streams.** A sender gives out each item once, on the tick that it's due, from exactly `storage()` slots, and is empty just when all have left. Its receiver gives each back `latency()` ticks after it was sent, from exactly `receiver_storage()` slots. The first example's loop ends with every item back in order, and so does each later message's that begins within 2^60 ticks. The pattern of two senders in series matches them tick for tick.
- **Frames.** Each item goes to its wrapped destination, and the inverse restores the frame. A multiple of the period is never refused. Any other length is checked on every call, and is refused only for a real fault. `for_frames` moves and refuses just as a frame does.
- **Bursts.** All four answers are exactly as described, on the very ticks that a sender uses.
- **Failures.** A call is refused only for the reasons given above, and none panics if its arguments are in range and memory doesn't run out.

Streams and frames are proved one item type at a time: for `Int`, `F64`, `Text`, `Int?`, `List<u8>` and two sample records. Your own type runs the same code, but an ordinary release doesn't prove it again. That a whole message or frame comes back, that `for_frames` agrees with a frame and that no call panics are proved with `Int` items.

These are only tested:
- the examples above, which test/readme.sh releases and runs;
- that `latency()` gaps leave both ends empty, and that a last message comes back if each end is drained alone;
- `receiver_storage()` for a pattern whose receiver would be refused;
- the wording of a `Problem` or a `FrameProblem`;
- speed and memory, and that a question about bursts is refused before any work. The scripts in test/ run periods, streams, frames and bursts of millions of items.

# Reviews

## 2027-01-09, at 96a57ea
**No bug found.**

### What was tried
All of it ran from programs that add the package as a user would.
- 6000 random patterns, with shifts up to about ±2^60 and bursts at ±2^62, against a separate brute-force model: period, delay, storage, spread, the questions about bursts, cost, frames of 0 to 26 items, and round trips of streams with gaps where the latency is at most 1000. Every answer agreed.
- Released frames of texts, borrowed words, letters, bytes, optionals, NaN, tuples, variants, maps and `unique` records.
- Refusals at the limits, a position out of range, and forging or editing a `Pattern`, which doesn't compile.
- Time and memory, with shuffled periods of 9 million, a burst of 9 million, a codeword of 50 million and a frame of 120 million bytes. They're in line with README.md.

### For the owner to decide
No rule is broken by these, but each could hurt a user.

1. **The answers about bursts don't hold for frames.** They describe an endless stream, and a user who chooses an interleaver by them and then calls `reorder_frame` gets no warning from the code. With 8 mended in 204, `convolutional(12, 17)` is reported to survive bursts of 96.
   - In the ticket's frame of 2448 it survives only 85: places 119 to 204 hold 9 items of codeword 1. A frame of 4896 does survive 96.
   - A frame of 204 is accepted and comes back unchanged, so it survives 8.
   - `damage` names other items than the ones that a frame lost. For `transpose(2, 3)`, `damage(3, 0, 2)` gives place 2 of codewords −2 and −1, but a frame's first two places hold place 0 of codewords 0 and 1.

   Should these questions be offered for frames too?
2. **Lost items garble the rest, with no report.** `convolutional(3, 1)` sends `abcdefghijkl` as `akidblgecjhf`. Without its last three items, the inverse accepts it and gives `abcdeigkl`. A stream of the same letters through `transpose(2, 3)`, with its gaps left out, comes back as `adbcgefjhikl`.
3. **A refused frame of `unique` items is lost,** and no call says beforehand whether a length will be accepted, short of trying a dummy frame. `transpose(2, 3)` accepts 5, 6 and 7 items, but not 4 or 8. This bears on the open question in NOTES.md.
4. **A size that's in range can stop the program,** for lack of memory, as README.md warns. Seen with `Reorderer.new` of the single shift 10^12, `transpose(2^30, 2^30)` and a `damage` of length 2^60. `damage` and `Reorderer.new` take no limit.
5. **`damage` is slow for a receiver that calls it on every burst,** since each call makes the inverse. With `transpose(1000, 1000)`, 1000 bursts of 10 ticks took 3 s.

### Smaller things
- README.md says that a frame's items can be of any type, but `reorder_frame` doesn't compile for a `must finish` type.
- `must not panic` rejects a caller of `worst_burst` or `longest_burst_survived`, as well as of a `Reorderer`. README.md's two ways round that work for these too.

## 2027-01-09, at 35d97b0
**No bug found.** This review looked where the one above didn't, and that one's five gaps still stand.

### What was tried
All of it ran from programs that add the package as a user would.
- Refusals and their reports, against a separate model: 518,000 calls of `from_shifts`, `block`, `delay_lines`, `convolutional` and `then`. They took every list of up to six from seven small values, and of up to three from 19 values that include ±2^60 and the ends of an Int. All agreed.
- Known interleavers, built from their own definitions: DVB's as shift registers, 802.11a's at four sizes and LTE's at two. All agreed.
- `damage` against bursts erased from 3000 running links, and `longest_burst_survived` against the running sender for about a tenth of them. All agreed.
- Streams and frames of 26 item types in a release, among them empty records, 188-byte arrays, trees and the ends of each number's range. Also a sender copied in mid-stream, links in 16 tasks, and a pattern as a constant and as a map's key.
- Importers' releases: `claim never panics` holds for 20 item types, and `must not panic` accepts `reorder_frame`, `damage` and `quiet_time`.
- Time on awkward input: cycles that nearly repeat, a prime period of 10 million, 2 million orbits, items of 500 KB and a million short frames. Each took 3 s or less.

### For the owner to decide
No rule is broken by these, but each could hurt a user. They're numbered on from those above.

6. **A receiver that takes extra ticks garbles what follows, with no report.** README.md warns only of results that are left out. But `is_empty` says to end a stream by calling `step(none)` until it's true, and if each end does that for itself, they fall out of step.
   - Under `transpose(2, 3)`, send `abcdef` and drain the sender. Give the receiver every result, gaps included, and drain it too. Both are now empty. Sent the same way, `ghijkl` comes back as `higklj`.
   - A new receiver that's started one tick early turns `abcdefghijkl` into `deabcfjkghil`.

   Should both ends be usable again once they're empty, or should README.md say to make new ones?
7. **Two senders in series don't run `a.then(b)`,** since the first one's delay puts the stream out of step with the second's cycle. README.md gives that warning only for the inverse.
   - With `a = transpose(2, 3)` and `b = convolutional(3, 1)`, send `abcdefghijkl` through a sender for each. `Reorderer.undoing(a.then(b))` gives back `dcjaibgefhkl`.
   - With 1 mended in 2, `transpose(2, 2).then(convolutional(4, 1))` is reported to survive bursts of 10. The two senders in series survive only 6.

   `a.runnable().then(b)` did describe the series in every case tried. Should README.md say so? (It has since been found to fail. README.md gives the right pattern.)
8. **A codeword whose size shares no factor with the period can take minutes.** With `transpose(1024, 1024)` and 16 mended, `longest_burst_survived` takes 10 ms for `n` = 8192, and 112 s for 8191, a usual length for a BCH code. `quiet_time` takes 2 ms and 34 s. The ticket allows time that grows with the least common multiple, and README.md says that it does, so this isn't counted as a bug. Is it worth making faster?

### Smaller things
- `spread` is slow where the period and the reach are both long, as README.md says: `convolutional(100000, 1).spread(99999)` takes 15 s.
- A record that holds a `Pattern` can't be written as JSON. A user has to save `shifts` and call `from_shifts`, which README.md doesn't mention.

# Reviews

## 2027-01-09, at 96a57ea
**No bug found.**

### What was tried
All of it ran from programs that add the package as a user would.
- 6000 random patterns, with shifts up to about ±2^60 and bursts at ±2^62, against a separate brute-force model: period, delay, storage, spread, the questions about bursts, cost, frames of 0 to 26 items, and round trips of streams with gaps where the latency is at most 1000. Every answer agreed.
- Released frames of texts, borrowed words, letters, bytes, optionals, NaN, tuples, variants, maps and `unique` records.
- Refusals at the limits, a position out of range, and forging or editing a `Pattern`, which doesn't compile.
- Time and memory, with shuffled periods of 9 million, a burst of 9 million, a codeword of 50 million and a frame of 120 million bytes. They're in line with README.md.

### For the owner to decide
No rule is broken by these, but each could hurt a user.

1. **The answers about bursts don't hold for frames.** They describe an endless stream, and a user who chooses an interleaver by them and then calls `reorder_frame` gets no warning from the code. With 8 mended in 204, `convolutional(12, 17)` is reported to survive bursts of 96.
   - In the ticket's frame of 2448 it survives only 85: places 119 to 204 hold 9 items of codeword 1. A frame of 4896 does survive 96.
   - A frame of 204 is accepted and comes back unchanged, so it survives 8.
   - `damage` names other items than the ones that a frame lost. For `transpose(2, 3)`, `damage(3, 0, 2)` gives place 2 of codewords −2 and −1, but a frame's first two places hold place 0 of codewords 0 and 1.

   Should these questions be offered for frames too?
2. **Lost items garble the rest, with no report.** `convolutional(3, 1)` sends `abcdefghijkl` as `akidblgecjhf`. Without its last three items, the inverse accepts it and gives `abcdeigkl`. A stream of the same letters through `transpose(2, 3)`, with its gaps left out, comes back as `adbcgefjhikl`.
3. **A refused frame of `unique` items is lost,** and no call says beforehand whether a length will be accepted, short of trying a dummy frame. `transpose(2, 3)` accepts 5, 6 and 7 items, but not 4 or 8. This bears on the open question in NOTES.md.
4. **A size that's in range can stop the program,** for lack of memory, as README.md warns. Seen with `Reorderer.new` of the single shift 10^12, `transpose(2^30, 2^30)` and a `damage` of length 2^60. `damage` and `Reorderer.new` take no limit.
5. **`damage` is slow for a receiver that calls it on every burst,** since each call makes the inverse. With `transpose(1000, 1000)`, 1000 bursts of 10 ticks took 3 s.

### Smaller things
- README.md says that a frame's items can be of any type, but `reorder_frame` doesn't compile for a `must finish` type.
- `must not panic` rejects a caller of `worst_burst` or `longest_burst_survived`, as well as of a `Reorderer`. README.md's two ways round that work for these too.

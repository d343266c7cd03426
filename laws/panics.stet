// No call panics if its arguments fit their types. So `Position.of`, `Count.of` and the like are
// all the tests that outside input needs, and a `require` that's added later would break this.

part of proved

pub fn builders_never_panic(list: [Int], rows: Count, columns: Count, number: Int) {
  claim never panics

  _ = reorder.identity()
  _ = reorder.from_shifts(list) catch _ {}
  _ = reorder.block(list) catch _ {}
  _ = reorder.transpose(rows, columns, max_period: number) catch _ {}
  _ = reorder.delay_lines(list) catch _ {}
  _ = reorder.convolutional(rows, number) catch _ {}
}

pub fn patterns_never_panic(a: Pattern, b: Pattern, position: Position, reach: Reach, limit: Int) {
  claim never panics

  _ = (a.destination(position), a.period(), a.delay(), a.storage(), a.spread(reach), a.inverse())
  _ = (a.latency(), a.receiver_storage())
  _ = a.then(b, max_period: limit) catch _ {}
  _ = a.runnable() catch _ {}
}

pub fn questions_about_bursts_never_panic(
  pattern: Pattern,
  codeword_size: Length,
  mends: Strength,
  first_tick: Position,
  length: Length,
  limit: Int,
) {
  claim never panics

  _ = pattern.worst_burst(codeword_size, length, max_period: limit) catch _ {}
  _ = pattern.longest_burst_survived(codeword_size, mends, max_period: limit) catch _ {}
  _ = pattern.quiet_time(codeword_size, max_period: limit) catch _ {}
  _ = pattern.damage(codeword_size, first_tick, length)
}

pub fn reorderers_never_panic(pattern: Pattern, edit reorderer: Reorderer<Int>, item: Int?) {
  claim never panics

  _ = Reorderer<Int>.new(pattern)
  _ = Reorderer<Int>.undoing(pattern) catch _ {}
  _ = reorderer.step(item)
  _ = reorderer.is_empty()
}

pub fn frames_never_panic(pattern: Pattern, frame: List<Int>, size: Length) {
  claim never panics

  _ = pattern.for_frames(size) catch _ {}
  _ = pattern.reorder_frame(frame) catch _ {}
}

pub fn problems_never_panic(problem: Problem, frame_problem: FrameProblem) {
  claim never panics

  _ = "{problem}"
  _ = "{frame_problem}"
}

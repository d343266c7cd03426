// The laws of a frame, its inverse and the pattern for frames.

part of proved

// The far end never refuses a frame that was sent, and gets every item back in its first order.
// This returns none if the sender refuses the frame.
pub fn frame_round_trip(pattern: Pattern, frame: List<Int>) -> List<Int>? {
  claim succeeds and (result is none or result == frame)
  claim if frame.size % pattern.period() == 0 { succeeds and result == frame }

  sent = pattern.reorder_frame(frame) catch _ { return none }
  proof reorder.inverse_of_inverse(pattern)
  pattern.inverse().reorder_frame(sent)
}

// The pattern for frames is refused just when a frame is, with the same report. Otherwise it sends
// each item to the place where the reordered frame has it.
pub fn frames_agree(pattern: Pattern, frame: List<Int>) -> Bool {
  proved require frame.size > 0
  claim succeeds and result

  sent = pattern.reorder_frame(frame) catch refusal {
    _ = pattern.for_frames(frame.size) catch problem { return problem == refusal }
    return false
  }

  frames = pattern.for_frames(frame.size)
  every at, item in frame { sent.get(frames.destination(at)) == item }
}

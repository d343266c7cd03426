import ./generators { Moves, SmallSize, pattern_of, shifts_of }
import ./plain

type Periods = Int where 0 <= it <= 5
type FrameSize = Int where 0 <= it <= 14

data Reading { sensor: Text, values: List<F64> }
unique type Voucher { number: Int }

fn reordered(pattern: Pattern, word: Str) -> Text {
  var letters = ""
  for letter in pattern.reorder_frame(word.char_list()) { letters.push_char(letter) }
  letters
}

fn numbers(size: Size) -> List<Int> { List.filled_by(size, item => item) }

test "a table reorders each block of a frame" {
  expect reordered(transpose(2, 3), "abcdef") == "adbecf"
  expect reordered(transpose(2, 3), "abcdefghijkl") == "adbecfgjhkil"
}

test "what runs off the end of a frame comes in at its start" {
  pattern = convolutional(3, 1)
  expect reordered(pattern, "abcdefghi") == "ahfdbigec"
  expect reordered(pattern.inverse(), "ahfdbigec") == "abcdefghi"
  expect reordered(pattern, "abc") == "abc"
}

test "a single shift rotates a frame, with no delay added" {
  expect reordered(from_shifts([1]), "abcd") == "dabc"
  expect reordered(from_shifts([-1]), "abcd") == "bcda"
  expect reordered(from_shifts([each(11, -7)]), "abcdefghi") == "hiabcdefg"
}

test "the shifts 5 3 1 reverse six letters, or three texts" {
  pattern = from_shifts([5, 3, 1])
  expect reordered(pattern, "abcdef") == "fedcba"
  expect pattern.reorder_frame(["one", "two", "three"]) == ["three", "two", "one"]
}

test "the widest shifts wrap round at once" {
  expect reordered(from_shifts([max_shift, -max_shift]), "abcdef") == "cfebad"
}

test "an empty frame stays empty, and the identity moves nothing" {
  expect reordered(transpose(2, 3), "") == ""
  expect reordered(identity(), "abcde") == "abcde"
}

test "DVB's interleaver reorders a frame of 2448 numbers" {
  frame = convolutional(12, 17).reorder_frame(numbers(2448))
  expect frame.size == 2448 and frame[..4] == [0, 2245, 2042, 1839] and frame.last() == 203
}

test "a frame can hold records, optionals, borrowed texts and items that can't be copied" {
  pattern = from_shifts([1])
  (a, b) = (Reading { sensor: "a", values: [1.5] }, Reading { sensor: "b", values: [] })
  expect pattern.reorder_frame([a, b]) == [b, a]
  expect pattern.reorder_frame<Int?>([none, 1, 2]) == [2, none, 1]
  expect pattern.reorder_frame("one two".words().list()).join(" ") == "two one"

  vouchers = pattern.reorder_frame(List.filled_by(3, number => Voucher { number }))
  expect vouchers.map(voucher => voucher.number) == [2, 0, 1]
}

test "a frame of whole periods has each item at its place, and is restored" (
  moves: Moves,
  periods: Periods,
) {
  shifts = shifts_of(moves)
  pattern = from_shifts(shifts)
  frame = numbers(periods * pattern.period())
  sent = pattern.reorder_frame(frame)
  expect sent.size == frame.size
  expect plain.frame_places(shifts, frame.size).map(place => sent[place]) == frame
  expect pattern.inverse().reorder_frame(sent) == frame
}

test "a frame in which two items would share a place is refused with the pair" {
  pair = Collision { first: 0, second: 2, destination: 0 }
  expect reordered(transpose(2, 3), "abcd") fails FrameProblem.collision(pair)
  expect "{FrameProblem.collision(pair)}"
    == "the frame isn't a whole number of periods, and items 0 and 2 would both go to place 0"
}

test "a frame is refused even if the items that would share a place are equal" {
  pair = Collision { first: 0, second: 2, destination: 0 }
  expect reordered(transpose(2, 3), "aaaa") fails FrameProblem.collision(pair)
}

test "a frame that the inverse wouldn't restore is refused" {
  // This would be efabdc, which the inverse would turn into abcdfe.
  expect reordered(from_shifts([2, 2, 3, 1]), "abcdef") fails FrameProblem.not_restored(4)

  // This would be acb, in which the inverse would send a and c to one place.
  expect reordered(transpose(2, 3), "abc") fails FrameProblem.not_restored(2)
  expect "{FrameProblem.not_restored(2)}"
    == "the frame isn't a whole number of periods, and the inverse wouldn't put item 2 back"
}

test "a frame needn't be whole periods if it can be restored" {
  pattern = transpose(2, 3)
  expect reordered(pattern, "abcdefg") == "adbecfg"
  expect reordered(pattern.inverse(), "adbecfg") == "abcdefg"
  expect reordered(pattern, "a") == "a"
  expect reordered(from_shifts([5, 3, 1]), "ab") == "ba"
}

test "a frame of any length is restored, or refused for a real fault" (
  moves: Moves,
  size: FrameSize,
) {
  shifts = shifts_of(moves)
  pattern = from_shifts(shifts)
  there = plain.frame_places(shifts, size)
  back = plain.frame_places(pattern.inverse().shifts, size)
  sent = pattern.reorder_frame(numbers(size)) catch problem {
    match problem {
      :collision(pair) => {
        expect pair.first < pair.second
        expect there[pair.first] == pair.destination and there[pair.second] == pair.destination
      }

      :not_restored(item) => expect Set.of(there).size == size and back[there[item]] != item
    }

    return
  }

  expect sent.size == size and there.map(place => sent[place]) == numbers(size)
  expect pattern.inverse().reorder_frame(sent) == numbers(size)
}

test "DVB's interleaver survives less in a short frame" {
  pattern = convolutional(12, 17)
  expect pattern.for_frames(4896).longest_burst_survived(204, 8) == :up_to(96)
  expect pattern.for_frames(2448).longest_burst_survived(204, 8) == :up_to(85)
  expect pattern.for_frames(204).longest_burst_survived(204, 8) == :up_to(8)
  expect pattern.for_frames(204) == identity()
}

test "the damage names the items that a frame lost" {
  // The frame is sent as ahfdbigec, so this loses h, f and d.
  frames = convolutional(3, 1).for_frames(9)
  expect frames.damage(3, 1 + frames.delay(), 3)
    == [Erasures { codeword: 1, places: [0, 2] }, Erasures { codeword: 2, places: [1] }]
  expect frames.shifts == [0, 3, 6, 0, 3, -3, 0, -6, -3] and frames.delay() == 6
}

test "a burst can run from one frame into the next" {
  // This takes the last two places of frame -1, and the first two of frame 0.
  frames = convolutional(3, 1).for_frames(9)
  expect frames.delay() - 2 == 4
  expect frames.damage(4, 4, 4) == [
    Erasures { codeword: -2, places: [1, 3] },
    Erasures { codeword: 0, places: [0] },
    Erasures { codeword: 1, places: [3] },
  ]
}

test "the pattern for frames is made again from its shifts" {
  frames = convolutional(3, 1).for_frames(9)
  expect from_shifts(frames.shifts) == frames
}

test "the pattern for frames of one item moves nothing" {
  expect from_shifts([5, 3, 1]).for_frames(1) == identity()
}

// Sends frames back to back. Each item is its position in the stream.
fn record_frames(pattern: Pattern, size: Size, frames: Size) -> plain.Recording {
  var sent = plain.Recording()
  for frame in 0..frames {
    for item in pattern.reorder_frame(numbers(size)) { sent.push(frame * size + item) }
  }

  sent
}

test "the answers about frames are what frames that are sent back to back do" (
  moves: Moves,
  size: FrameSize,
  codeword_size: SmallSize,
  length: SmallSize,
) {
  if size == 0 { return }
  pattern = pattern_of(moves)
  sent = record_frames(pattern, size, codeword_size) catch _ { return }
  frames = pattern.for_frames(size)
  expect frames.worst_burst(codeword_size, length).hits
    == plain.most_hit(sent, codeword_size, length)
  expect frames.quiet_time(codeword_size) == plain.quiet_time(sent, codeword_size)

  for first in 0..=sent.size - length {
    lost = sent[first..first + length].filter_map(item => item).sorted()
    damage = frames.damage(codeword_size, first + frames.delay(), length)
    expect damage.flat_map(hit => hit.places.map(place => hit.codeword * codeword_size + place))
      == lost
  }
}

test "a frame's length is refused with no items at stake" {
  pattern = transpose(2, 3)
  expect pattern.for_frames(4) fails :collision(Collision { first: 0, second: 2, destination: 0 })
  expect pattern.for_frames(8) fails :collision(Collision { first: 0, second: 7, destination: 0 })
  expect from_shifts([2, 2, 3, 1]).for_frames(6) fails :not_restored(4)
  expect pattern.for_frames(each(6, 12)) == pattern
  expect pattern.for_frames(7).shifts == [0, 1, 2, -2, -1, 0, 0]
}

test "the pattern for frames moves every item as its frame does, or is refused as that is" (
  moves: Moves,
  size: FrameSize,
) {
  if size == 0 { return }
  pattern = pattern_of(moves)
  sent = pattern.reorder_frame(numbers(size)) catch problem {
    expect pattern.for_frames(size) fails problem
    return
  }

  frames = pattern.for_frames(size)
  for frame in -3..=3 {
    start = frame * size
    for place, item in sent { expect frames.destination(start + item) == start + place }
  }
}

test "the pattern for frames comes back at once under the widest shifts" {
  expect from_shifts([max_shift, -max_shift]).for_frames(6).shifts == [4, 2, -2, 2, -2, -4]
}

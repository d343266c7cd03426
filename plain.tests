// Slow, obvious answers for the tests to compare with. They look at a stretch of the stream item by
// item, and call nothing of the package's.

// The answers are right for cycles whose sizes and shifts are well under this.
const stretch = 100

pub fn destination(shifts: [Int], position: Int) -> Int {
  var at = position
  while at < 0 { at += shifts.size }
  position + shifts[at % shifts.size]
}

pub fn has_collision(shifts: [Int]) -> Bool {
  var taken = Set<Int>()
  for position in 0..stretch { taken.add(destination(shifts, position)) }
  taken.size < stretch
}

pub fn period(shifts: [Int]) -> Int {
  var step = 1
  while any at in 0..stretch {
    destination(shifts, at + step) != destination(shifts, at) + step
  } {
    step += 1
  }

  step
}

pub fn delay(shifts: [Int]) -> Int {
  var ticks = 0
  while any at in 0..stretch { destination(shifts, at) + ticks < at } { ticks += 1 }
  ticks
}

// The most items that have arrived and not left, at the end of any tick.
pub fn storage(shifts: [Int]) -> Int {
  ticks = delay(shifts)
  var departures = List<Int>(), most = 0
  for tick in 0..stretch {
    departures.push(destination(shifts, tick) + ticks)
    departures.retain(departure => departure > tick)
    most = max(most, departures.size)
  }

  most
}

pub fn spread(shifts: [Int], reach: Int) -> Int {
  var closest = Int.max_value()
  for a in 0..stretch {
    for b in a + 1..=a + reach {
      closest = min(closest, (destination(shifts, a) - destination(shifts, b)).abs())
    }
  }

  closest
}

// This is right for shifts and reaches of any size, and quick if the cycle is short. Item `b` moves
// one cycle further with each repeat, so the one that ends up closest to item `a` is its first or
// last repeat within reach, or one of the two on either side of `a`'s destination.
pub fn far_spread(shifts: [Int], reach: Int) -> Int {
  size = shifts.size
  var closest = Int.max_value()
  for a in 0..size {
    for b in a + 1..=a + min(size, reach) {
      apart = destination(shifts, b) - destination(shifts, a)
      last = (reach - (b - a)) / size
      crossing = (-apart).floor_div(size)
      for repeat in [0, last, crossing, crossing + 1] {
        if 0 <= repeat <= last { closest = min(closest, (apart + repeat * size).abs()) }
      }
    }
  }

  closest
}

// The answers about bursts are read from a recording of a link, which has the position of the item
// that left the sender on each tick, or none for a gap. It has to be long enough for a whole cycle
// of the codewords and the pattern to leave.
pub type Recording = List<Int?>

// The most items of one codeword that a burst of this length hits, wherever it falls.
pub fn most_hit(sent: Recording, codeword_size: Int, length: Int) -> Int {
  var most = 0
  for first_tick in 0..sent.size {
    var hits = List.filled(sent.size, 0)
    for entry in sent[first_tick..].first_items(length) {
      item = entry else continue
      hits[item / codeword_size] += 1
    }

    most = max(most, hits.max() else 0)
  }

  most
}

// The lowest codeword of which a burst of this length hits `hits` items, and the first tick of the
// earliest such burst that begins on one of its items.
pub fn first_burst(sent: Recording, codeword_size: Int, length: Int, hits: Int) -> (Int, Int)? {
  for codeword in 0..sent.size {
    is_member = sent.map(entry => entry is some(item) and item / codeword_size == codeword)
    for first_tick in 0..sent.size {
      burst = is_member[first_tick..].first_items(length)
      if burst[0] and burst.count(is_hit => is_hit) == hits { return (codeword, first_tick) }
    }
  }

  none
}

// Two bursts with `clean` ticks between them hit the same codeword just if two of its items left
// with at least that many ticks between them.
pub fn quiet_time(sent: Recording, codeword_size: Int) -> Int {
  var clean = 0
  for early in 0..sent.size {
    a = sent[early] else continue
    for late in early + 1..sent.size {
      b = sent[late] else continue
      between = late - early - 1
      if a / codeword_size == b / codeword_size { clean = max(clean, between + 1) }
    }
  }

  clean
}

// The ticks at which each codeword's items leave, in order, until the codewords and the pattern
// repeat together. This suits cycles that are too long to record.
pub fn departures(shifts: [Int], codeword_size: Int) -> List<List<Int>> {
  ticks = max(0, -(shifts.min() else 0))
  var found = List<List<Int>>()
  while found.is_empty() or found.size * codeword_size % shifts.size != 0 {
    start = found.size * codeword_size
    leaving = List.filled_by(codeword_size, place => destination(shifts, start + place) + ticks)
    found.push(leaving.sorted())
  }

  found
}

// The most of these ticks that a burst of this length covers, and the first on which one begins.
pub fn densest(ticks: [Int], length: Int) -> (Int, Int) {
  var most = 0, first_tick = 0
  for at, start in ticks {
    hits = ticks[at..].partition_point(tick => tick < start + length)
    if hits > most {
      most = hits
      first_tick = start
    }
  }

  (most, first_tick)
}

// Each codeword that a burst hits, with the places hit. This looks at the stream before position 0
// too, which no recording shows.
pub fn damage(
  shifts: [Int],
  codeword_size: Int,
  first_tick: Int,
  length: Int,
) -> List<(Int, List<Int>)> {
  ticks = delay(shifts)
  var found = List<(Int, List<Int>)>()
  for codeword in -stretch..stretch {
    var places = List<Int>()
    for place in 0..codeword_size {
      leaves = destination(shifts, codeword * codeword_size + place) + ticks
      if first_tick <= leaves < first_tick + length { places.push(place) }
    }

    if not places.is_empty() { found.push((codeword, places)) }
  }

  found
}

// Where each item of a frame goes, found by coming round one frame's length at a time.
pub fn frame_places(shifts: [Int], size: Int) -> List<Int> {
  List.filled_by(size, item => {
    var place = destination(shifts, item)
    while place < 0 { place += size }
    while place >= size { place -= size }
    place
  })
}

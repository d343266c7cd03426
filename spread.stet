// How far apart a pattern spreads items that start close together.

part of reorder

// The furthest apart that two items can start and still count as neighbors.
pub type Reach = Int where 1 <= it <= max_shift

// How far apart an item and the one `distance` places on end up.
spec fn gap(shifts: [Int], position: Int, distance: Int) -> Int {
  difference = moved(shifts, position + distance) - moved(shifts, position)
  max(difference, -difference)
}

// Returns the closest that two neighbors end up, so a burst of errors that's this long can hit only
// one of them. By default, neighbors are next to each other. This takes time in proportion to the
// period, times the reach or the period, whichever is less.
pub fn Pattern.spread(self, reach: Reach = 1) -> Int {
  claim result >= 1
  claim every distance in 1..=reach {
    every item in 0..@period() { gap(@shifts, item, distance) >= result }
  }

  claim any distance in 1..=reach {
    any item in 0..@period() { gap(@shifts, item, distance) == result }
  }

  var closest = @closest_at(1)
  for distance in 2..reach + 1 {
    invariant every done in 1..distance {
      every item in 0..@period() { gap(@shifts, item, done) >= closest }
    }

    invariant any done in 1..distance {
      any item in 0..@period() { gap(@shifts, item, done) == closest }
    }

    // Once there are fewer gaps left to try than distances, try the gaps. That keeps a long reach
    // quick, since items that start a period apart end up a period apart.
    if closest - 1 <= reach - distance { return @narrowest_gap(reach, closest) }
    closest = min(closest, @closest_at(distance))
  }

  closest
}

// Returns the narrowest gap that two neighbors end up with, or `limit` if none is narrower. Items
// that end up some width apart are the ones that start that far apart in the inverse.
fn Pattern.narrowest_gap(self, reach: Reach, limit: Reach) -> Int {
  claim 1 <= result <= limit
  claim every distance in 1..=reach {
    every item in 0..@period() { gap(@shifts, item, distance) >= result }
  }

  claim result == limit or any distance in 1..=reach {
    any item in 0..@period() { gap(@shifts, item, distance) == result }
  }

  prove every distance in 1..=reach {
    every item in 0..@period() { gap(@shifts, item, distance) >= 1 }
  } by {
    stays_apart(@shifts, item, item + distance)
  }

  if limit == 1 { return 1 }  // This saves making the inverse.
  inverse = @inverse()
  for width in 1..limit {
    // Every narrower gap has been ruled out, so the first that's found is the narrowest.
    invariant every distance in 1..=reach {
      every item in 0..@period() { gap(@shifts, item, distance) >= width }
    }

    proof inverse_shows_gaps(@shifts, inverse.shifts, reach, width)
    if inverse.closest_at(width) <= reach { return width }
  }

  limit
}

// Returns the closest that two items end up if they start exactly this far apart.
fn Pattern.closest_at(self, distance: Reach) -> Int {
  claim result >= 1
  claim every item in 0..@period() { gap(@shifts, item, distance) >= result }
  claim any item in 0..@period() { gap(@shifts, item, distance) == result }

  var closest = Int.max_value()
  var other = distance % @period()  // This steps round the cycle, to save a division for each item.
  for item, shift in @shifts {
    invariant other == phase_of(item + distance, @period()) and closest >= 1
    invariant every done in 0..item { gap(@shifts, done, distance) >= closest }
    invariant if item == 0 {
      closest == Int.max_value()
    } else {
      any done in 0..item { gap(@shifts, done, distance) == closest }
    }

    apart = (distance + @shifts[other] - shift).abs()
    proof stays_apart(@shifts, item, item + distance)
    closest = min(closest, apart)
    other = if other + 1 == @period() { 0 } else { other + 1 }
  }

  closest
}

// No neighbors anywhere in the stream end up closer than the reported spread.
pub proof fn spread_holds_everywhere(pattern: Pattern, reach: Reach, position: Int, distance: Int) {
  require 1 <= distance <= reach
  claim gap(pattern.shifts, position, distance) >= pattern.spread(reach)

  phase = phase_of(position, pattern.period())
  same_phase_after_adding(position, phase, distance, pattern.period())
}

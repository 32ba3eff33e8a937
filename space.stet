// Points, boxes and the cuts that divide them, in n dimensions.
part proofs/space

import format { Coded }

pub type Weight = Int where it >= 0

// A piece of work at a position. Its weight is how much work it is.
pub data Point<n> { at: [Int; n], weight: Weight = 1 }

// A box that runs from low up to, but not including, high on each axis. So two regions can share a
// border without sharing a position.
pub data Region<n> { low: [Int; n], high: [Int; n] }

Point<n> is Shown {
  fn text(self) -> Text { "{@at} weight {@weight}" }
}

Region<n> is Shown {
  fn text(self) -> Text { "{@low} to {@high}" }
}

// A format refuses a type that has its own text, unless it's told to write the fields. These lines
// tell every format, and not just JSON and bytes.
pub Point<n> is Coded
pub Region<n> is Coded

// A plane across one axis. What lies exactly on it counts as above it.
//
// A side is idle if its workers have no capacity, and a cut beside one is far: it lies at min_int
// or max_int, so that no box has anything on the idle side. On the region's edge, it would leave
// that side empty only until a rebalance made the region larger.
//
// A saved layout holds these fields, so a change to them can make users' checkpoints unreadable.
pub data Cut<n> { axis: Size, position: Int } where axis < n

// The positions of far cuts. The greater is also the limit on a sum of weights or capacities.
//
// A `proved require` or a type's claim has to use these, and call no ordinary code, not even
// Int.max_value(). Otherwise a program that imports the package can't be released.
pub const min_int = Int.min_value()
pub const max_int = Int.max_value()

// How two cells have to meet to count as neighbors: across a face, which in two dimensions is a
// stretch of border, or anywhere at all, even at a corner.
pub type Contact = face | anywhere

// On each axis that wraps, the box's high edge is joined to its low edge.
pub data Wrapping<n> { box: Region<n>, wraps: [Bool; n] }

pub fn Cut.has_below<n>(self, at: [Int; n]) -> Bool { at[@axis] < @position }

pub fn Region.contains<n>(self, at: [Int; n]) -> Bool {
  every axis in 0..n { @low[axis] <= at[axis] < @high[axis] }
}

pub fn Region.is_empty<n>(self) -> Bool {
  claim if result {
    every at: [Int; n] { not @contains(at) }
  } else {
    @contains(@low)
  }

  any axis in 0..n { @high[axis] <= @low[axis] }
}

// Returns the axis of the longest side, or the first of them if several tie.
pub fn longest_axis<n>(region: Region<n>) -> Size {
  claim is_longest(region, result)

  var longest: Size = 0
  for axis in 1..n {
    if side_length(region, axis) > side_length(region, longest) { longest = axis }
  }

  longest
}

// A side can be longer than the largest Int.
pub fn side_length<n>(region: Region<n>, axis: Size) -> i128 {
  require axis < n

  i128(region.high[axis]) - region.low[axis]
}

// Returns the parts of a region below and above a cut. If the cut misses it, one part is empty.
pub fn split<n>(region: Region<n>, cut: Cut<n>) -> (Region<n>, Region<n>) {
  claim every at: [Int; n] {
    result.0.contains(at) == (region.contains(at) and at[cut.axis] < cut.position)
      and result.1.contains(at) == (region.contains(at) and at[cut.axis] >= cut.position)
  }

  border = max(region.low[cut.axis], min(cut.position, region.high[cut.axis]))
  var below = region, above = region
  below.high[cut.axis] = min(border, region.high[cut.axis])
  above.low[cut.axis] = border
  (below, above)
}

// Whether two regions overlap or are in contact. An empty one touches nothing.
pub fn touches<n>(a: Region<n>, b: Region<n>, contact: Contact, wrapping: Wrapping<n>) -> Bool {
  // They touch exactly when one step can lead from a position in one to a position in the other.
  claim every from: [Int; n] {
    every to: [Int; n] {
      if a.contains(from) and b.contains(to) and is_step(from, to, contact, wrapping) { result }
    }
  }

  claim if result {
    a.contains(facing(a, b, wrapping.box))
      and b.contains(facing(b, a, wrapping.box))
      and is_step(facing(a, b, wrapping.box), facing(b, a, wrapping.box), contact, wrapping)
  }

  if a.is_empty() or b.is_empty() or are_apart(a, b, wrapping) { return false }

  match contact {
    :anywhere => true
    :face => any across in 0..n {
      every axis in 0..n {
        axis == across or (a.low[axis] < b.high[axis] and b.low[axis] < a.high[axis])
      }
    }
  }
}

// Whether some axis has a gap between two regions, and no joined edge where they meet.
fn are_apart<n>(a: Region<n>, b: Region<n>, wrapping: Wrapping<n>) -> Bool {
  claim result != every axis in 0..n {
    (b.low[axis] <= a.high[axis] and a.low[axis] <= b.high[axis]) or wrapping.joins(a, b, axis)
  }

  any axis in 0..n {
    (a.high[axis] < b.low[axis] or b.high[axis] < a.low[axis]) and not wrapping.joins(a, b, axis)
  }
}

// Whether an axis wraps, and one region has the box's first position on it and the other its last.
// This is `pub` so that the prover doesn't list its generic form as unused code that it can't read.
pub fn Wrapping.joins<n>(self, a: Region<n>, b: Region<n>, axis: Size) -> Bool {
  require axis < n

  (low, high) = (@box.low[axis], @box.high[axis])
  @wraps[axis]
    and ((a.low[axis] <= low < a.high[axis] and b.low[axis] < high <= b.high[axis])
      or (b.low[axis] <= low < b.high[axis] and a.low[axis] < high <= a.high[axis]))
}

// High is never below low, though the region may be empty.
pub spec fn has_ordered_corners<n>(region: Region<n>) -> Bool {
  every axis in 0..n { region.low[axis] <= region.high[axis] }
}

// Both corners are within the whole or on its edge, and high is never below low.
pub spec fn is_part_of<n>(part: Region<n>, whole: Region<n>) -> Bool {
  every axis in 0..n {
    whole.low[axis] <= part.low[axis] <= part.high[axis] <= whole.high[axis]
  }
}

// The product of a region's first few sides. With all n, it's the length, the area or the volume.
pub spec fn volume<n>(region: Region<n>, sides: Int) -> Int {
  require 0 <= sides <= n

  if sides == 0 { return 1 }
  volume(region, sides - 1) * (region.high[sides - 1] - region.low[sides - 1])
}

pub spec fn is_longest<n>(region: Region<n>, axis: Int) -> Bool {
  0 <= axis < n and every other in 0..n {
    region.high[other] - region.low[other] <= region.high[axis] - region.low[axis]
  }
}

// A step goes at most one position along each axis. Across a face, it goes along one axis only.
pub spec fn is_step<n>(
  from: [Int; n],
  to: [Int; n],
  contact: Contact,
  wrapping: Wrapping<n>,
) -> Bool {
  (every axis in 0..n {
    -1 <= to[axis] - from[axis] <= 1
      or wrapping.leads_around(from, to, axis)
      or wrapping.leads_around(to, from, axis)
  })
    and (contact is :anywhere or any along in 0..n {
      every axis in 0..n { axis == along or from[axis] == to[axis] }
    })
}

// On an axis that wraps, the box's first position comes after its last.
spec fn Wrapping.leads_around<n>(self, from: [Int; n], to: [Int; n], axis: Int) -> Bool {
  require 0 <= axis < n

  @wraps[axis] and from[axis] == @box.high[axis] - 1 and to[axis] == @box.low[axis]
}

// A position in a region from which a step leads to another region, if they touch.
spec fn facing<n>(region: Region<n>, other: Region<n>, box: Region<n>) -> [Int; n] {
  opaque

  claim every axis in 0..n { result[axis] == facing_on(region, other, box, axis) }

  var at = region.low
  for axis in 0..n {
    invariant every done in 0..axis { at[done] == facing_on(region, other, box, done) }

    at[axis] = facing_on(region, other, box, axis)
  }

  at
}

// Where there's a gap, the step has to go the other way around, so it starts at an edge of the box.
spec fn facing_on<n>(region: Region<n>, other: Region<n>, box: Region<n>, axis: Int) -> Int {
  require 0 <= axis < n

  (low, high) = (region.low[axis], region.high[axis])
  goal = if other.low[axis] <= high and low <= other.high[axis] {
    other.low[axis]
  } else if low <= box.low[axis] < high {
    box.low[axis]
  } else {
    box.high[axis] - 1
  }

  max(low, min(goal, high - 1))
}

// Points, boxes and the cuts that divide them, in n dimensions.

pub type Weight = Int where it >= 0

// A piece of work at a position. Its weight is how much work it is.
pub data Point<n> { at: [Int; n], weight: Weight = 1 }

// A box that runs from low up to, but not including, high on each axis. So two regions can share a
// border without sharing a position.
pub data Region<n> { low: [Int; n], high: [Int; n] }

// A plane across one axis. What lies exactly on it counts as above it.
pub data Cut<n> { axis: Size, position: Int } where axis < n

// How two cells have to meet to count as neighbors: across a face, which in two dimensions is a
// stretch of border, or anywhere at all, even at a corner.
pub type Contact = face | anywhere

pub fn Cut.has_below<n>(self, at: [Int; n]) -> Bool { at[@axis] < @position }

pub fn Region.contains<n>(self, at: [Int; n]) -> Bool {
  every axis in 0..n { @low[axis] <= at[axis] < @high[axis] }
}

pub fn Region.is_empty<n>(self) -> Bool {
  claim if result {
    every at: [Int; n] { not @contains(at) }
  } else {
    @contains(@low)
  }

  any axis in 0..n { @high[axis] <= @low[axis] }
}

// Returns the axis of the longest side, or the first of them if several tie.
pub fn longest_axis<n>(region: Region<n>) -> Size {
  claim is_longest(region, result)

  var longest: Size = 0
  for axis in 1..n {
    if side(region, axis) > side(region, longest) { longest = axis }
  }

  longest
}

// A side can be longer than the largest Int.
pub fn side<n>(region: Region<n>, axis: Size) -> i128 {
  require axis < n

  i128(region.high[axis]) - region.low[axis]
}

// Returns the parts of a region below and above a cut. If the cut misses it, one part is empty.
pub fn split<n>(region: Region<n>, cut: Cut<n>) -> (Region<n>, Region<n>) {
  claim every at: [Int; n] {
    result.0.contains(at) == (region.contains(at) and at[cut.axis] < cut.position)
      and result.1.contains(at) == (region.contains(at) and at[cut.axis] >= cut.position)
  }

  border = max(region.low[cut.axis], min(cut.position, region.high[cut.axis]))
  var below = region, above = region
  below.high[cut.axis] = min(border, region.high[cut.axis])
  above.low[cut.axis] = border
  (below, above)
}

// Whether two regions overlap or are in contact. An empty one touches nothing.
pub fn touches<n>(a: Region<n>, b: Region<n>, contact: Contact) -> Bool {
  // They touch exactly when one step can lead from a position in one to a position in the other.
  claim every from: [Int; n] {
    every to: [Int; n] {
      if a.contains(from) and b.contains(to) and is_step(from, to, contact) { result }
    }
  }

  claim if result {
    a.contains(nearest(a, b))
      and b.contains(nearest(b, a))
      and is_step(nearest(a, b), nearest(b, a), contact)
  }

  if a.is_empty() or b.is_empty() or are_apart(a, b) { return false }

  match contact {
    :anywhere => true
    :face => any across in 0..n {
      every axis in 0..n {
        axis == across or (a.low[axis] < b.high[axis] and b.low[axis] < a.high[axis])
      }
    }
  }
}

// Whether there's a gap between two regions.
fn are_apart<n>(a: Region<n>, b: Region<n>) -> Bool {
  claim result != every axis in 0..n { b.low[axis] <= a.high[axis] and a.low[axis] <= b.high[axis] }

  any axis in 0..n { a.high[axis] < b.low[axis] or b.high[axis] < a.low[axis] }
}

// Both corners are within the whole or on its edge, and high is never below low.
pub spec fn is_part_of<n>(part: Region<n>, whole: Region<n>) -> Bool {
  every axis in 0..n {
    whole.low[axis] <= part.low[axis] <= part.high[axis] <= whole.high[axis]
  }
}

// The product of a region's first few sides. With all n, it's the length, the area or the volume.
pub spec fn volume<n>(region: Region<n>, sides: Int) -> Int {
  require 0 <= sides <= n

  if sides == 0 { return 1 }
  volume(region, sides - 1) * (region.high[sides - 1] - region.low[sides - 1])
}

pub spec fn is_longest<n>(region: Region<n>, axis: Int) -> Bool {
  0 <= axis < n and every other in 0..n {
    region.high[other] - region.low[other] <= region.high[axis] - region.low[axis]
  }
}

// A step goes at most one position along each axis. Across a face, it goes along one axis only.
spec fn is_step<n>(from: [Int; n], to: [Int; n], contact: Contact) -> Bool {
  (every axis in 0..n { -1 <= to[axis] - from[axis] <= 1 })
    and (contact is :anywhere or any along in 0..n {
      every axis in 0..n { axis == along or from[axis] == to[axis] }
    })
}

// The first of the positions in a region that are nearest to another region.
spec fn nearest<n>(region: Region<n>, other: Region<n>) -> [Int; n] {
  opaque

  claim every axis in 0..n {
    result[axis] == max(region.low[axis], min(other.low[axis], region.high[axis] - 1))
  }

  var at = region.low
  for axis in 0..n {
    invariant every done in 0..axis {
      at[done] == max(region.low[done], min(other.low[done], region.high[done] - 1))
    }

    at[axis] = max(region.low[axis], min(other.low[axis], region.high[axis] - 1))
  }

  at
}

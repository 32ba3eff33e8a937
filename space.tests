const strip = Region<2> { low: [0, 0], high: [10, 4] }

test "a region has its low edges, and not its high ones" {
  expect strip.contains([0, 0]) and strip.contains([9, 3])
  expect not strip.contains(each([10, 0], [0, 4], [-1, 0], [0, -1]))
}

test "a region is empty if any side has no length" {
  expect not strip.is_empty()
  expect Region<2> { low: [0, 4], high: [10, each(4, 3)] }.is_empty()
}

test "the first of the longest sides is chosen" {
  expect longest_axis(strip) == 0
  expect longest_axis(Region<3> { low: [0, 5, -5], high: [3, 10, 0] }) == 1
  expect longest_axis(Region<2> { low: [0, Int.min_value()], high: [9, Int.max_value()] }) == 1
}

test "a position on a cut is above it" {
  (below, above) = split(strip, Cut<2> { axis: 0, position: 6 })
  expect below == Region { low: [0, 0], high: [6, 4] }
  expect above == Region { low: [6, 0], high: [10, 4] }
}

test "a cut that misses a region leaves it whole" {
  expect split(strip, Cut<2> { axis: 1, position: -3 })
    == (Region { ..strip, high: [10, 0] }, strip)
  expect split(strip, Cut<2> { axis: 1, position: 9 }) == (strip, Region { ..strip, low: [0, 4] })
}

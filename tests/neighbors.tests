// Which cells touch, inside the box and across edges that wrap around.
import bisect { Contact, Layout, Point, Region, Worker }
import ./helpers { field }

const only_x = [true, false]
const only_y = [false, true]
const both = [true, true]

// From low y to high y, its rows are workers [0, 2, 8, 10], [1, 3, 9, 11], [4, 6, 12, 14] and
// [5, 7, 13, 15].
fn grid() -> Layout<2> {
  bisect.divide(Region<2> { low: [0, 0], high: [100, 100] }, [], [1; 16])
}

test "cells that meet at a corner are neighbors only if that's asked for" {
  layout = bisect.divide(field, [], [1, 1, 1, 1])
  expect layout.neighbors(0) == [1, 2] and layout.neighbors(3) == [1, 2]
  expect layout.neighbors(0, :anywhere) == [1, 2, 3]
}

test "an empty cell has no neighbors, and doesn't keep others apart" {
  layout = bisect.divide(field, [], [1, 0, 1])
  expect layout.neighbors(1, each(:face, :anywhere)) == []
  expect layout.neighbors(0) == [2] and layout.neighbors(2) == [0]
}

test "in three dimensions, an edge isn't a face" {
  layout = bisect.divide(Region<3> { low: [0, 0, 0], high: [8, 8, 8] }, [], [1; 8])
  expect layout.neighbors(0) == [1, 2, 4]
  expect layout.neighbors(0, :anywhere) == [1, 2, 3, 4, 5, 6, 7]
}

test "each axis wraps only when that's asked for" {
  layout = grid()
  expect layout.neighbors(0) == [1, 2]
  expect layout.neighbors(0, wraps: only_x) == [1, 2, 10]
  expect layout.neighbors(0, wraps: only_y) == [1, 2, 5]
  expect layout.neighbors(0) == [1, 2]
}

test "corners count across joined edges only if contact is anywhere" {
  layout = grid()
  expect layout.neighbors(0, :anywhere, only_x) == [1, 2, 3, 10, 11]
  expect layout.neighbors(0, :anywhere, both) == [1, 2, 3, 5, 7, 10, 11, 15]
  expect layout.neighbors(0, :face, both) == [1, 2, 5, 10]
}

test "a cell away from the joined edges gains no neighbors" {
  layout = grid()
  expect layout.neighbors(3, wraps: [each(false, true), each(false, true)]) == [1, 2, 6, 9]
  expect layout.neighbors(1, wraps: only_y) == [0, 3, 4]
}

test "a world map joins at the date line" {
  places = [
    [-170, -60],
    [-170, 10],
    [-50, -60],
    [-50, 60],
    [50, -60],
    [50, 60],
    [170, 20],
    [170, 70],
  ]
  world = Region<2> { low: [-180, -90], high: [180, 90] }
  layout = bisect.divide(world, places.map(at => Point<2> { at }), [1; 8])
  expect layout.cell(1) == Region { low: [-180, 0], high: [-90, 90] }
  expect layout.cell(6) == Region { low: [90, -90], high: [180, 21] }
  expect layout.cell(7) == Region { low: [90, 21], high: [180, 90] }
  expect layout.neighbors(0, wraps: only_x) == [1, 2, 6]
  expect layout.neighbors(1, wraps: only_x) == [0, 3, 6, 7]
  expect layout.neighbors(7, wraps: only_x) == [1, 5, 6]
  expect layout.owner([180, 0]) is none
}

test "edges wrap after a change of workers" {
  var layout = grid(), owners = List<Worker>()
  _ = layout.change_workers([1; 17], [], edit owners)
  expect layout.cell(16) == Region { low: [12, 0], high: [25, 25] }
  expect layout.neighbors(16, wraps: both) == [0, 1, 2, 5]
  expect layout.neighbors(5, wraps: both) == [0, 4, 7, 15, 16]
}

test "a line that wraps is a ring" {
  layout = bisect.divide(Region<1> { low: [-30], high: [30] }, [], [1; 3])
  expect layout.neighbors(0, wraps: [true]) == [1, 2]
  expect layout.neighbors(1, wraps: [true]) == [0, 2]
  expect layout.neighbors(2, wraps: [true]) == [0, 1]
}

test "a periodic cube's opposite corners meet" {
  layout = bisect.divide(Region<3> { low: [0; 3], high: [100; 3] }, [], [1; 64])
  expect layout.neighbors(0, wraps: [true; 3]) == [1, 2, 4, 9, 18, 36]

  around = layout.neighbors(0, :anywhere, [true; 3])
  expect around.size == 26 and around.last() == 63
}

test "a worker isn't its own neighbor, and one that it meets twice is listed once" {
  contact = each(Contact.all)
  strip = Region<2> { low: [0, 0], high: [each(2, 100), 1] }
  expect bisect.divide(strip, [], [1]).neighbors(0, contact, both) == []
  expect bisect.divide(strip, [], [1, 1]).neighbors(0, contact, both) == [1]
}

test "an empty cell on a joined edge has no neighbors, and doesn't keep others apart" {
  contact = each(Contact.all)
  layout = bisect.divide(Region<1> { low: [0], high: [30] }, [], [0, 1, 1, 1, 0])
  expect layout.neighbors(each(0, 4), contact, [true]) == []
  expect layout.neighbors(1, contact, [true]) == [2, 3]
}

test "a box as large as an Int wraps" {
  everywhere = Region<2> { low: [Int.min_value(); 2], high: [Int.max_value(); 2] }
  layout = bisect.divide(everywhere, [], [1; 16])
  around = layout.neighbors(each(0..16), :anywhere, both)
  expect around.size == 8 and layout.neighbors(0, wraps: both).size == 4
}

// Trying each way across the joined edges in turn would take 3^40 tries.
test "forty axes can wrap at once" {
  var box = Region<40> { low: [0; 40], high: [1; 40] }
  box.high[38] = 100
  box.high[39] = 100
  layout = bisect.divide(box, [], [1; 16])
  expect layout.neighbors(0, :face, [true; 40]) == [1, 2, 5, 10]
  expect layout.neighbors(0, :anywhere, [true; 40]) == [1, 2, 3, 5, 7, 10, 11, 15]
}

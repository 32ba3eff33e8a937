// Writes layouts and reads them back. test/importer.sh also runs these in a program of its own.
import bisect { Layout, Point, Region, Worker }
import bytes { Bytes }
import json { Json }

data Checkpoint is Json, Bytes { layout: Layout<2>, owners: List<Worker> }

const field = Region<2> { low: [0, 0], high: [100, 60] }
const spots = [[10, 10], [40, 20], [10, 40], [40, 50], [60, 10], [90, 20], [60, 40], [90, 50]]
const points = spots.map(at => Point<2> { at })

// Worker 1 has left, of four.
fn checkpoint() -> Checkpoint {
  var layout = bisect.divide(field, points, [1; 4]), owners = layout.owners(points)
  _ = layout.change_workers([1, 0, 1, 1], points, edit owners, 5)
  Checkpoint { layout, owners }
}

test "a job goes on from its checkpoint" {
  var job = each(
    json.try_decode<Checkpoint>(json.encode(checkpoint())),
    bytes.try_decode<Checkpoint>(bytes.encode(checkpoint())),
  ) else panic("it was refused")
  expect job.layout.box == field and job.layout.capacities == [1, 0, 1, 1]
  expect job.layout.cell(0) == Region { low: [0, 0], high: [40, 60] }
  expect job.layout.cell(1).is_empty() and job.owners == checkpoint().owners

  _ = job.layout.change_workers([1; 4], points, edit job.owners)
  expect job.layout.cell(1) == Region { low: [0, 30], high: [41, 60] }
  expect job.owners == [0, 0, 1, 1, 2, 2, 3, 3]
}

fn ends_after_rebalance(edit layout: Layout<1>, positions: [Int]) -> List<Int> {
  crowd = positions.map(x => Point<1> { at: [x] })
  var owners = layout.owners(crowd)
  _ = layout.rebalance(crowd, edit owners, 5)
  layout.cells().map(cell => cell.high[0])
}

test "a cut that another has passed is saved, though no cell shows it" {
  var layout = bisect.divide(Region<1> { low: [0], high: [100] }, [], [1; 4])
  expect ends_after_rebalance(edit layout, [5, 10]) == [10, 10, 75, 100]

  var restored = each(
    json.try_decode<Layout<1>>(json.encode(layout)),
    bytes.try_decode<Layout<1>>(bytes.encode(layout)),
  ) else panic("it was refused")
  expect ends_after_rebalance(edit restored, [5, 40, 60, 90]) == [25, 41, 75, 100]
  expect ends_after_rebalance(edit layout, [5, 40, 60, 90]) == [25, 41, 75, 100]
}

test "a layout that's cut short is refused" {
  layout = checkpoint().layout
  (text, packed) = (json.encode(layout), bytes.encode(layout))
  for size in 0..text.size { expect json.try_decode<Layout<2>>(text[..size]) is none }
  for size in 0..packed.size { expect bytes.try_decode<Layout<2>>(packed[..size]) is none }
}

test "a layout is refused in another number of dimensions" {
  layout = if each(true, false) { checkpoint().layout } else { bisect.divide(field, [], [1]) }
  (text, packed) = (json.encode(layout), bytes.encode(layout))
  expect json.try_decode<Layout<1>>(text) is none and json.try_decode<Layout<3>>(text) is none
  expect bytes.try_decode<Layout<1>>(packed) is none and bytes.try_decode<Layout<3>>(packed) is none
}

test "a layout that divide would refuse is refused" {
  (part, damaged) = each(
    (`"high":[100,60]`, `"high":[100,0]`),
    (`"high":[100,60]`, `"high":[-1,60]`),
    ("[1,0,1,1]", "[1,-1,1,1]"),
    ("[1,0,1,1]", "[0,0,0,0]"),
    ("[1,0,1,1]", "[]"),
    ("[1,0,1,1]", "[1,0,1,9223372036854775806]"),
  )
  text = json.encode(checkpoint().layout)
  expect text.contains(part) and json.try_decode<Layout<2>>(text.replace(part, damaged)) is none
}

// Writes layouts and reads them back. test/importer.sh also runs these in a program of its own.
import bisect { Layout, Region, Worker }
import bytes { Bytes }
import codec
import json { Json }
import ./helpers { field, line, points_at, rebalance, spots }

data Checkpoint is Json, Bytes { layout: Layout<2>, owners: List<Worker> }

// Worker 1 has left, of four.
fn checkpoint() -> Checkpoint {
  var layout = bisect.divide(field, spots, [1; 4]), owners = layout.owners(spots)
  _ = layout.change_workers([1, 0, 1, 1], spots, edit owners, 5)
  Checkpoint { layout, owners }
}

test "a job goes on from its checkpoint" {
  var job = each(
    json.try_decode<Checkpoint>(json.encode(checkpoint())),
    bytes.try_decode<Checkpoint>(bytes.encode(checkpoint())),
  ) else panic("it was refused")
  expect job.layout.box == field and job.layout.capacities == [1, 0, 1, 1]
  expect job.layout.cell(0) == Region { low: [0, 0], high: [40, 60] }
  expect job.layout.cell(1).is_empty() and job.owners == checkpoint().owners

  _ = job.layout.change_workers([1; 4], spots, edit job.owners)
  expect job.layout.cell(1) == Region { low: [0, 30], high: [41, 60] }
  expect job.owners == [0, 0, 1, 1, 2, 2, 3, 3]
}

fn ends_after_rebalance(edit layout: Layout<1>, positions: [Int]) -> List<Int> {
  _ = rebalance(edit layout, points_at(positions.map(x => (x, 1))), 5)
  layout.cells().map(cell => cell.high[0])
}

test "a cut that another has passed is saved, though no cell shows it" {
  var layout = bisect.divide(line, [], [1; 4])
  expect ends_after_rebalance(edit layout, [5, 10]) == [10, 10, 75, 100]

  var restored = each(
    json.try_decode<Layout<1>>(json.encode(layout)),
    bytes.try_decode<Layout<1>>(bytes.encode(layout)),
  ) else panic("it was refused")
  expect ends_after_rebalance(edit restored, [5, 40, 60, 90]) == [25, 41, 75, 100]
  expect ends_after_rebalance(edit layout, [5, 40, 60, 90]) == [25, 41, 75, 100]
}

test "a layout that's cut short is refused" {
  layout = checkpoint().layout
  (text, packed) = (json.encode(layout), bytes.encode(layout))
  for size in 0..text.size { expect json.try_decode<Layout<2>>(text[..size]) is none }
  for size in 0..packed.size { expect bytes.try_decode<Layout<2>>(packed[..size]) is none }
}

test "a layout is refused in another number of dimensions" {
  layout = if each(true, false) { checkpoint().layout } else { bisect.divide(field, [], [1]) }
  (text, packed) = (json.encode(layout), bytes.encode(layout))
  expect json.try_decode<Layout<1>>(text) is none and json.try_decode<Layout<3>>(text) is none
  expect bytes.try_decode<Layout<1>>(packed) is none and bytes.try_decode<Layout<3>>(packed) is none
}

test "a layout that divide would refuse is refused" {
  (part, damaged) = each(
    (`"high":[100,60]`, `"high":[100,0]`),
    (`"high":[100,60]`, `"high":[-1,60]`),
    ("[1,0,1,1]", "[1,-1,1,1]"),
    ("[1,0,1,1]", "[0,0,0,0]"),
    ("[1,0,1,1]", "[]"),
    ("[1,0,1,1]", "[1,0,1,9223372036854775806]"),
  )
  text = json.encode(checkpoint().layout)
  expect text.contains(part) and json.try_decode<Layout<2>>(text.replace(part, damaged)) is none
}

// Three workers, of which the one in the middle has no capacity.
const saved_json = `{"box":{"low":[0],"high":[100]},"capacities":[1,0,3],"forks":[`
  + `{"cut":{"axis":0,"position":25},"middle":2},`
  + `{"cut":{"axis":0,"position":9223372036854775807},"middle":1}],"levels":2,"workers":[0,1,2]}`

const saved_hex = "857709f40ead170c3aab7a4301000382d0252084410041640243000102a2"
  + "029a6e95db0282dfc045dd0018190182dfc045dd001fffffffffffffff7f"

test "the saved form stays the same, so that old checkpoints can be read" {
  layout = bisect.divide(line, [], [1, 0, 3])
  expect json.encode(layout) == saved_json
  expect codec.hex(bytes.encode(layout)) == saved_hex
}

test "a layout with no cuts is saved" {
  var layout = bisect.divide(line, [], [1; 16]), owners = List<Worker>()
  _ = layout.change_workers([0, 1], [], edit owners)
  text = json.encode(layout)
  expect text
    == `{"box":{"low":[0],"high":[100]},"capacities":[0,1],"forks":[],"levels":4,"workers":[1]}`
  expect json.decode<Layout<1>>(text).cells() == [Region { low: [0], high: [0] }, line]
}

fn is_read_with(part: Str, replacement: Str) -> Bool {
  expect saved_json.contains(part)
  json.try_decode<Layout<1>>(saved_json.replace(part, replacement)) is not none
}

test is_read_with {
  `"position":25`, `"position":-7` => true
  "[0,1,2]", "[2,1,0]"             => true
  "[1,0,3]", "[1,0,3,0]"           => true

  // A worker has two places, isn't listed or has no place, or a place has no worker.
  "[0,1,2]", "[0,2,2]"             => false
  "[0,1,2]", "[0,3,2]"             => false
  "[1,0,3]", "[1,0,3,1]"           => false
  "[0,1,2]", "[0,2]"               => false

  // A worker with no capacity would get some space.
  "9223372036854775807", "10"      => false
  "[0,1,2]", "[1,0,2]"             => false

  // The cuts don't make a tree in this box, within its limit on depth.
  `"axis":0`, `"axis":1`           => false
  `"middle":1`, `"middle":0`       => false
  `"middle":1`, `"middle":2`       => false
  `"middle":2`, `"middle":3`       => false
  `"levels":2`, `"levels":1`       => false
  "[1,0,3]", "[1,0,3,0,0]"         => false
  `"levels":2`, `"levels":65`      => false
}

// Each cut has one worker below it, and all the rest above.
fn chain(cuts: Size, levels: Int) -> Text {
  forks = List.filled(cuts, Text(`{"cut":{"axis":0,"position":50},"middle":1}`)).join(",")
  `{"box":{"low":[0],"high":[100]},`
    + "\"capacities\":{List.filled(cuts + 1, 1)},\"forks\":[{forks}],\"levels\":{levels},"
    + "\"workers\":{List.filled_by(cuts + 1, worker => worker)}"
    + `}`
}

test "cuts that go deeper than the limit are refused, without running out of stack" {
  expect json.try_decode<Layout<1>>(chain(3, 3)) is not none
  expect json.try_decode<Layout<1>>(chain(3, 2)) is none
  expect json.try_decode<Layout<1>>(chain(100_000, 64)) is none
}

test "with any one byte changed, a layout is refused or keeps the rules" {
  packed = bytes.encode(checkpoint().layout)
  for index in 0..packed.size {
    for byte in 0..256 {
      var damaged = copy packed
      damaged[index] = u8(byte)
      if bytes.try_decode<Layout<2>>(damaged) is some(layout) { expect_sound(layout) }
    }
  }
}

fn area(region: Region<2>) -> Int {
  (region.high[0] - region.low[0]) * (region.high[1] - region.low[1])
}

fn expect_sound(layout: Layout<2>) {
  expect layout.cells().sum(area) == area(layout.box)
  for worker, cell in layout.cells() {
    expect cell.is_empty() or (layout.owner(cell.low) == worker and layout.capacities[worker] > 0)
    expect layout.neighbors(worker).all(other => layout.neighbors(other).has(worker))
  }
}

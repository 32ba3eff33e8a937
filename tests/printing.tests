// Prints cells and points. test/importer.sh also runs these in a program of its own.
import bisect { Contact, Migration, Point, Problem, Region }
import bytes { Bytes }
import codec
import json { Json }

const layout = bisect.divide(Region<2> { low: [0, 0], high: [100, 60] }, [], [1, 2])
const point = Point<2> { at: [90, 40], weight: 3 }

test "a cell and a point print" {
  expect "{layout.cell(0)}" == "[0, 0] to [33, 60]"
  expect "{point}" == "[90, 40] weight 3"
}

test "lists of them print" {
  expect "{layout.cells()}" == "[[0, 0] to [33, 60], [33, 0] to [100, 60]]"
  expect "{[point, Point { at: [0, -1] }]}" == "[[90, 40] weight 3, [0, -1] weight 1]"
}

fn expect_prints<n>(region: Region<n>, spot: Point<n>) {
  [low, high, at] =
    [region.low, region.high, spot.at].map(xs => xs.map(x => "{x}").join(", ")) else never
  expect "{region}" == "[{low}] to [{high}]" and "{spot}" == "[{at}] weight {spot.weight}"
}

test "every region and point prints, in any number of dimensions" (
  narrow: (Region<1>, Point<1>),
  wide: (Region<5>, Point<5>),
) {
  expect_prints(narrow.0, narrow.1)
  expect_prints(wide.0, wide.1)
}

test "the other plain values that a call takes or gives print too" {
  expect "{Migration { point: 1, from: 2, to: 3 }}" == `Migration { point: 1, from: 2, to: 3 }`
  expect "{Contact.face}, {Problem.no_capacity}" == "face, no worker has any capacity"
}

data Sighting is Json, Bytes { cell: Region<2>, point: Point<2> }

test "they're saved as their fields, and not as they print" {
  sighting = Sighting { cell: layout.cell(0), point }
  (text, packed) = (json.encode(sighting), bytes.encode(sighting))
  expect text == `{"cell":{"low":[0,0],"high":[33,60]},"point":{"at":[90,40],"weight":3}}`
  expect codec.hex(packed) == "823f7469f482ad4219ce425a280382d025208442000042213c"
  expect json.try_decode<Sighting>(text) == sighting
  expect bytes.try_decode<Sighting>(packed) == sighting
}

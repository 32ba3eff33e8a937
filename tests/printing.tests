// Prints cells and points. test/importer.sh also runs these in a program of its own.
import bisect { Point, Region }
import bytes { Bytes }
import codec
import json { Json }

const layout = bisect.divide(Region<2> { low: [0, 0], high: [100, 60] }, [], [1, 2])
const point = Point<2> { at: [90, 40], weight: 3 }

test "a cell and a point print" {
  expect "{layout.cell(0)}" == "[0, 0] to [33, 60]"
  expect "{point}" == "[90, 40] weight 3"
}

test "lists of them print" {
  expect "{layout.cells()}" == "[[0, 0] to [33, 60], [33, 0] to [100, 60]]"
  expect "{[point, Point { at: [0, -1] }]}" == "[[90, 40] weight 3, [0, -1] weight 1]"
}

data Sighting is Json, Bytes { cell: Region<2>, point: Point<2> }

test "they're saved as their fields, and not as they print" {
  sighting = Sighting { cell: layout.cell(0), point }
  (text, packed) = (json.encode(sighting), bytes.encode(sighting))
  expect text == `{"cell":{"low":[0,0],"high":[33,60]},"point":{"at":[90,40],"weight":3}}`
  expect codec.hex(packed) == "823f7469f482ad4219ce425a280382d025208442000042213c"
  expect json.try_decode<Sighting>(text) == sighting
  expect bytes.try_decode<Sighting>(packed) == sighting
}

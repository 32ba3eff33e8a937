#!/bin/sh
# Releases and runs a program that imports the package in several dimensions, and says
# `must not panic`. Run it from the package's folder. With an empty cache it takes about a minute.
set -eu
package=$PWD
work=$(mktemp -d)
trap 'rm -rf "$work"' EXIT
cd "$work"

stet new . tool empty > /dev/null
stet add "$package" local/bisect > added.txt 2>&1 || { cat added.txt; exit 1; }
if grep -E "unproved guard|may not terminate" added.txt; then exit 1; fi

cat > src/main.stet <<'END'
must not panic

import bytes
import json
import local/bisect { Layout, Point, Region }

fn reads_back<n>(layout: Layout<n>) -> Bool {
  from_json = json.try_decode<Layout<n>>(json.encode(layout)) else return false
  from_bytes = bytes.try_decode<Layout<n>>(bytes.encode(from_json)) else return false
  from_bytes.cells() == layout.cells()
}

// Two points swap places, so both migrate.
fn follows_a_swap<n>() -> Bool fails bisect.Problem {
  require n > 0

  (near, far) = (Point<n> { at: [10; n] }, Point<n> { at: [90; n] })
  var layout = bisect.divide(Region<n> { low: [0; n], high: [100; n] }, [near, far], [1, 1])
  var owners = layout.owners([near, far])
  layout.rebalance([far, near], edit owners).size == 2
    and layout.reassign([near, far], edit owners).size == 2
    and layout.cells().size == 2
    and layout.neighbors(0) == [1]
    and layout.change_workers([0, 1, 1], [near, far], edit owners).size == 1
    and layout.neighbors(2) == [1]
    and layout.neighbors(2, :anywhere, [true; n]) == [1]
    and reads_back(layout)
    and "{layout.cells()} {near}".ends_with("weight 1")
}

fn main() -> u8 {
  works = (follows_a_swap<1>() and follows_a_swap<2>() and follows_a_swap<3>()
    and follows_a_swap<6>()) catch _ { false }
  if works { 0 } else { 1 }
}
END

stet release
out/main

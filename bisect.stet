// Cuts a box of weighted points into one compact cell per worker, by recursive bisection, and
// nudges the cuts as the points move.

pub module

import ./space

pub type Weight = space.Weight
pub type Point<n> = space.Point<n>
pub type Region<n> = space.Region<n>

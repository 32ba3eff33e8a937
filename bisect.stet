// Cuts a box of weighted points into one compact cell per worker, by recursive bisection, and
// nudges the cuts as the points move.

pub module

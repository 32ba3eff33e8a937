# bisect

A Stet package that cuts a box of weighted points into one compact cell per worker, and nudges the cuts as the points move.

# The stock file

Lengths are whole micrometers. A *bearing* counts 2^20 steps to the turn, counterclockwise from the
scanner's x axis. A *varint* is unsigned LEB128.

## Layout

The file is the bytes `TMBR`, the version byte 2, each log in turn, and the CRC-32 of all that in 4
bytes, lowest first. A log has these, where a text is a varint size and then UTF-8:

1. Its label, a text.
2. Its length, a varint.
3. A varint count of stations, and for each a varint distance and its name, a text.
4. The tolerance, a varint.
5. A table of sections, in order of distance, with 16 columns: distance, center x, center y, mean
   radius, and the weights of cos 2θ, sin 2θ, cos 3θ and so on up to sin 7θ.
6. A table of patches, with 6 columns: distance, bearing, length code, width code, fullness, height.
7. A table of stretches, in order of distance, with 3 columns: the first ring's distance, how much
   farther the last ring is, and the diameter.
8. A table of caps, with 4 columns: the first distance, how much farther the last is, depth, height.
   A file of version 1 doesn't have this table, and is otherwise the same.

## The surface

Each number of the section at a distance is interpolated in a straight line between the stored
sections on either side. The radius at an angle θ about that center is the mean radius, plus the
waves, plus each patch's lift, or 0 if that's negative.

A code c stands for a reach of (8 + c mod 8) · 2^(c div 8) div 8, in micrometers for a length and in
bearings for a width. Let u and v be the offsets from a patch's middle, along the log and the short
way round it, as fractions of those reaches, and let n be 1 - u² - v². The lift is 0 unless n is
positive. Then it's height · n⁴ for fullness 0, and height · min(1, n · 2^(f - 1))² for fullness f.

From a cap's first distance to its last, both included, the radius is then cut off so that it's at
most the cap's height more, and its depth less, than it would be with no patches. Where caps
overlap, all of them apply. A cap may run past the end of the log.

The tolerance holds of the integer arithmetic in src/shape.stet and src/patch.stet, with a point's
angle rounded to the nearest bearing. Floating point differs from that by a few micrometers, and
up to 0.08% of the waves' weights.

## Diameters

Within a stretch, the diameter is the stretch's. Between two, it's the smaller of theirs. Before the
first and after the last, there is none.

## Tables

A table is a varint count of rows. Unless that's 0, its columns follow one after another as bits,
highest first, padded with zeros to a whole byte at the end of the table. A column has:

| Field | Bits |
|-|-|
| Its unit, less 1 | a code of order 0 |
| Whether each cell is given as the change from the one above (the first, from 0) | 1 |
| The order k of its cells' codes | 5 |
| Each cell or change, divided by the unit and zigzagged (0, -1, 1, -2… become 0, 1, 2, 3…) | a code of order k |

The code of order k for n is n + 2^k in binary, after one zero for each digit that it has beyond
k + 1. This is the exponential Golomb code.

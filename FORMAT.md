# The stock file

Lengths are whole micrometers. A *bearing* counts 2^20 steps to the turn, counterclockwise from the
scanner's x axis. A *varint* is unsigned LEB128.

## Layout

The file is the bytes `TMBR`, the version byte 2, each log in turn, and the CRC-32 of all that in 4
bytes, lowest first. A log has these, where a text is a varint size and then UTF-8:

1. Its label, a text, which no other log in the file has.
2. Its length, a varint.
3. A varint count of stations, and for each a varint distance and its name, a text.
4. The tolerance, a varint.
5. A table of sections, in order of distance, with 16 columns: distance, center x, center y, mean
   radius, and the weights of cos 2θ, sin 2θ, cos 3θ and so on up to sin 7θ.
6. A table of patches, with 6 columns: distance, bearing, length code, width code, fullness, height.
7. A table of stretches, in order of distance, with 3 columns: the first ring's distance, how much
   farther the last ring is, and the diameter.
8. A table of caps, with 4 columns: the first distance, how much farther the last is, depth, height.
   A file of version 1 doesn't have this table, and is otherwise the same.

## The surface

The surface is a radius for each whole distance and each whole bearing. It's defined in integers,
and **a reader has to round at each step as this section does.** Beside a crack, the radius can jump
by the crack's whole depth from one bearing to the next, so a center that's off by half a micrometer
can put a point centimeters from the surface. Floating point is no substitute, except for an angle.

Below, `/` rounds toward zero, `floor` rounds down, `mod` is never negative, and U is 32768.

**The section.** At a distance d, between stored sections at d₀ and d₁ whose numbers are a and b,
each number is a + (b - a) · (d - d₀) / (d₁ - d₀). Beyond the first or the last, it's that one's.

**The waves.** Let S(i) be U · sin(2π · i ÷ 4096), to the nearest whole number. At a bearing t, the
wave of k crests has the phase p = (k · t + 128) / 256, and is its cosine's weight times
S(p + 1024), plus its sine's weight times S(p). If the six add up to w, the waves' radius is the
mean radius plus floor((w + U ÷ 2) ÷ U).

**A patch's lift.** A code c stands for a reach of (8 + c mod 8) · 2^(c / 8) / 8, in micrometers for
a length and in bearings for a width. Take the offsets from the patch's middle, along the log and
the short way round it. For each, let s be min(|offset| · U / reach, U), and take s · s / U away
from U. Let n be what's left after both, or 0 if that's negative. The lift is height · q / U, where:
- for fullness 0, q is n · n / U · n / U · n / U, from left to right.
- for fullness f, q is m · m / U, with m = min(n · 2^(f - 1), U).

**The radius** is the waves' radius plus each patch's lift, or 0 if that's negative. From a cap's
first distance to its last, both included, it's then cut off so that it's at most the cap's height
more, and its depth less, than it would be with no patches. Where caps overlap, all of them apply. A
cap may run past the end of the log.

**The tolerance.** A scanned point's bearing is the one nearest to its angle about its section's
center, or 0 if it's at the center. Double precision is enough for that. The point's exact distance
from the center is within the tolerance of the radius at that bearing.

## Diameters

Within a stretch, the diameter is the stretch's. Between two, it's the smaller of theirs. Before the
first and after the last, there is none.

## Tables

A table is a varint count of rows. Unless that's 0, its columns follow one after another as bits,
highest first, padded with zeros to a whole byte at the end of the table. A column has:

| Field | Bits |
|-|-|
| Its unit, less 1 | a code of order 0 |
| Whether each cell is given as the change from the one above (the first, from 0) | 1 |
| The order k of its cells' codes | 5 |
| Each cell or change, divided by the unit and zigzagged (0, -1, 1, -2… become 0, 1, 2, 3…) | a code of order k |

The code of order k for n is n + 2^k in binary, after one zero for each digit that it has beyond
k + 1. This is the exponential Golomb code.

# The stock file

Lengths are whole micrometers. A *bearing* counts 2^20 steps to the turn, counterclockwise from the
scanner's x axis. A *varint* is unsigned LEB128.

## Tables

A table is a varint count of rows. Unless that's 0, its columns follow one after another as bits,
highest first, padded with zeros to a whole byte at the end of the table. A column has:

| Field | Bits |
|-|-|
| Its unit, less 1 | a code of order 0 |
| Whether each cell is given as the change from the one above (the first, from 0) | 1 |
| The order k of its cells' codes | 5 |
| Each cell or change, divided by the unit and zigzagged (0, -1, 1, -2… become 0, 1, 2, 3…) | a code of order k |

The code of order k for n is n + 2^k in binary, after one zero for each digit that it has beyond
k + 1. This is the exponential Golomb code.

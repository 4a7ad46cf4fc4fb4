# Notes

## Open questions about the spec

- Can a wander be kept within twice the tolerance if a log bends in two planes? Where two places are
  almost equally far from the string, the least error moves the crown, and turns the board with it.
  Of 24 made-up logs with a bow and a sideways S, two had a piece whose wander was out by 5 and 11 mm.
  Their rises were right. Mending that takes another definition of wander, so README.md names the gap.
- Which comes first, a true rise or a log's size? Rule 15 is kept. Of some 1,200 made-up logs whose
  line was laid again, 7 grew by more than the quarter that's allowed, the worst by two thirds. One
  split log with knots also grew by 28% so as to pack quickly.

## Rules that must always hold

1. Every scanned point is within the tolerance of the packed surface, along its measuring direction.
2. A log is never thinner at a scanned ring than I was told. Between two rings, I'm told no more
   than the thinner one measured.
3. Caution doesn't waste my wood: at a ring, I'm told at most twice the tolerance less than it
   measured.
4. My labels, lengths and marked stations come back exactly as I wrote them.
5. A damaged stock file is refused. It doesn't crash the program or pass for a log.
6. A pack that fails leaves my old stock file as it was, and no command writes over a scan.
7. If each ring of a log packs alone, the log packs at that tolerance, however long it is. A refusal
   names a ring that's refused alone too.
8. At any distance, no knot or hollow goes more than twice the tolerance beyond those that were
   scanned in the rings beside it. README.md says how that's measured.
9. A kerf or a crack puts no knot or hollow on the smooth bark beside it, within the limits that
   README.md gives.
10. A piece that I'm offered is as long as I asked, lies within the scanned rings, and keeps every
    limit that I gave. No ring in it measured thinner than its line says.
11. No log is left out if a piece fits at one of the starts that are tried.
12. A saved drawing is whole, and is the same as the printed one.
13. A `draw` that fails leaves the file under that name as it was, and makes none if there was none.
14. A drawing never replaces the stock file that it's drawn from, by any of that file's names.
15. A piece's rise and wander are the wood's own, within the limits that README.md gives.

## Other rules

- A point's measuring direction is the line from the packed center line out through the point, in
  the plane of its ring, to the nearest of 2^20 bearings. Those are 0.001 mm apart at a radius of
  170 mm.
- A ring's measured minimum diameter is the smaller of two measurements: the narrowest opening of
  calipers, and the shortest way from a scanned point through the ring's middle to the far side.
- A distance runs straight along the scanner's bed, and sections are parallel to the rings. Where a
  log runs steeply across the bed, a cut that's square to the grain is narrower than the ring.
- A ring's middle is the centroid of its convex hull, rounded toward zero to 0.001 mm. Its outline
  joins its points in order around that, so a gap in the scan is bridged by a straight line. That
  makes round wood measure less, but hides any hollow in the gap. Of the points in one direction,
  the outline takes the nearest. A ring with a point at its very middle measures 0.
- A neck that's off the middle isn't a diameter. A fork with stems of 300 and 160 mm, joined by 40 mm
  of wood, is told as 275.5 mm.
- Measured diameters are rounded down to 0.1 mm. They come from the scan and not from the drawn
  surface, so the two can differ a little.
- Nothing is known between rings, so a hollow that no ring crossed isn't reported.
- Before the first ring or after the last, a diameter or a section is that ring's, and is marked
  "not scanned". A distance that's below 0 or past the log's length is refused.
- A cut is a dent that's at most about 30 mm across, sudden on both sides, and deeper than the bark is
  rough. Anything wider is a hollow. A ring's center and waves are fitted without its cuts.
- A cut's patches stay within 5 mm of its lips. A wall's point that's in front of the bark beyond
  that, as seen from the center, is reached by a hairline of one bearing. A drawing gives each of
  those a dot, draws just the deepest as a line, and shades none. A hairline may cross the bark
  beside a straight-sided kerf, although a second scan can then land on it and fail `check`.
- Clean bark beside a cut comes before a log's size.
- An overhang or a crack is packed as spikes through its points. Two points of a ring can't be in
  one direction from the center and twice the tolerance or more apart, so the center line is moved a
  little to part them: all of it by up to an eighth of the tolerance in x and in y, or else just at
  those rings, which takes more sections. A ring with a cut or a split first tries some 1,250
  centers within half the tolerance, and last those that the cut would pull it to. If none of the
  centers that a ring is given alone will do, and none near the log's line, the pack is refused. No
  point is dropped or moved, and the tolerance isn't widened.
- Solid discs are refused, and a very finely scanned kerf may be.
- A log of 6 m with a ring every 10 mm packs within ten seconds, straight or bent, even with a kerf
  and 3,000 points a ring that vary by 2 mm, or with a split of any width up to 60.
- One bad log refuses the whole pack. `pack` replaces the stock file, and doesn't add to it.
- A scan whose last byte isn't a line feed may be cut short. `pack` says so once it has saved the
  stock, and `check` once it has read the file without refusing it, once for each file.
- `pack` won't replace one of its inputs, or a file that README.md counts as a scan. It replaces any
  other file that it can read.
- `draw -o` refuses a scan with "FILE: the drawing would replace a scan" and exit code 1. It replaces
  any other file that it can read, even another stock file.
- In telling a scan, only a line feed ends a line, and a byte-order mark isn't part of the first. A
  stock file is one that begins with `TMBR` and the byte of version 1 or 2, even if it's damaged.
- `draw` looks at the stock file, the label and the distances before it looks at FILE, so if both
  are wrong, theirs is the message.
- If the disk fails once a stock file or a drawing has taken the old file's place, it's saved again.
  If that fails too, the command warns that it may not outlast a power cut, and exits with 0, so as
  to keep rules 6 and 13. Their one exception is a disk that can't even read the file back.
- Labels have to differ within a stock, and are matched byte for byte. Labels and station names
  can't hold control characters, such as tabs. A drawing shows U+FFFE and U+FFFF as U+FFFD.
- Stations keep their order and may share a distance. A number keeps its value but not its spelling,
  so 450.50 comes back as 450.5. One that's finer than 0.001 mm is refused, and never rounded.
- `check` looks at each log in the scans that it's given, and ignores the stock's other logs.
- Keeping rule 8 may add a quarter to a log's size, or 200 bytes if that's more. If a log ever
  needed more, it would get it, and wouldn't be refused.
- A knot or a hollow that would break rule 8 is cut off level, and never short of a scanned point.
- Where the waves would give a negative radius, heights are taken from the center, as they're drawn.
- `check` doesn't look at rule 8, so a stock file from before it still passes.
- The side views are made from a cut every 300th of the log, and one through the tallest knot and the
  deepest hollow on each of its four sides in each 300th. A lesser one beside those may not show.
- A drawing shades a knot or a hollow only where it's more than the tolerance from the waves.
- The tolerance is the surface's. A drawn outline needn't keep it between its corners.
- Nothing has to read a stock file in floating point. A reader rounds as FORMAT.md says.
- `find` tries starts at a log's first ring and every 10 mm after it, and no others. So a piece that
  would only fit by ending at the last ring may be missed.
- A ring is flat if it's 1.5 to 30 times as deep as it's wide, and then its heart is its middle. A
  ring is split if it's within 1.5 mm of a circle, but for one split, and its heart is the circle's.
- If most of a log is flat or split, and its center line's offset from the hearts changes by over 1.25
  times the tolerance, or 2.5 mm if that's more, the line is laid again along them. Where a split has
  pulled most rings off their hearts, the new line keeps that offset all along, so it has their bend.
  A ring with a knot isn't counted in that change.
- A piece's center line runs straight from one stored section to the next. Its two ends are rounded
  to 0.001 mm as FORMAT.md says, and from there its rise, crown and wander are worked out exactly.
- A limit isn't rounded. `--max-rise 10.9` refuses a rise of 10.5, which counts as 11.
- A LENGTH or a DIAMETER that no log could have isn't a wrong option. Nothing fits it.
- Searching 500 ordinary logs of 6 m takes under two seconds.

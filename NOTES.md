# Notes

There are no open questions about the spec.

## Rules that must always hold

Comments in the code cite these by number.

1. Every scanned point is within the tolerance of the packed surface, along its measuring direction.
2. A log is never thinner at a scanned ring than I was told. Between two rings, I'm told no more
   than the thinner one measured.
3. Caution doesn't waste my wood: at a ring, I'm told at most twice the tolerance less than it
   measured.
4. My labels, lengths and marked stations come back exactly as I wrote them.
5. A damaged stock file is refused. It doesn't crash the program or pass for a log.
6. A `pack` or a `draw` that fails leaves the old file as it was, and makes none if there was none.
   The one exception is a failing disk that can't even read the new file back. No command writes over
   a file that it's reading, by any of that file's names, or over any other scan.
7. If each ring of a log packs alone, the log packs at that tolerance, however long it is. A refusal
   names a ring that's refused alone too.
8. At any distance, no knot or hollow goes more than twice the tolerance beyond those that were
   scanned in the rings beside it. README.md says how that's measured.
9. A kerf or a crack puts no knot or hollow on the smooth bark beside it, within the limits that
   README.md gives.
10. A piece that I'm offered is as long as I asked, lies within the scanned rings, and keeps every
    limit that I gave. No ring in it measured thinner than its line says.
11. No log is left out if a piece fits at one of the starts that are tried.
12. A saved drawing is whole, and is the same as the printed one.
13. A piece's rise and wander are the wood's own, within the limits that README.md gives.

## Other rules

### Measuring

- A distance runs straight along the scanner's bed, and sections are parallel to the rings.
- A point's measuring direction is the line from the packed center line out through the point, in
  the plane of its ring, to the nearest of 2^20 bearings. Those are 0.001 mm apart at a radius of
  170 mm.
- A ring's measured minimum diameter is the smaller of two measurements: the narrowest opening of
  calipers, and the shortest way from a scanned point through the ring's middle to the far side. It's
  rounded down to 0.1 mm. It comes from the scan and not from the drawn surface, so the two can differ
  a little.
- A ring's middle is the centroid of its convex hull, rounded toward zero to 0.001 mm. Its outline
  joins its points in order around that, so a gap in the scan is bridged by a straight line. Of the
  points in one direction, the outline takes the nearest. A ring with a point at its very middle
  measures 0.
- Before the first ring or after the last, a diameter or a section is that ring's, and is marked
  "not scanned". A distance that's below 0 or past the log's length is refused.

### Packing

- Labels have to differ within a stock, and are matched byte for byte. Labels and station names
  can't hold control characters, such as tabs.
- Stations keep their order and may share a distance. A number keeps its value but not its spelling,
  so 450.50 comes back as 450.5. One that's finer than 0.001 mm is refused, and never rounded.
- One bad log refuses the whole pack. `pack` replaces the stock file, and doesn't add to it.
- A cut is a dent that's at most about 30 mm across, sudden on both sides, and deeper than the bark is
  rough. Anything wider is a hollow. A ring's center and waves are fitted without its cuts.
- A cut's patches stay within 5 mm of its lips. A wall's point that's in front of the bark beyond
  that, as seen from the center, is reached by a hairline of one bearing.
- An overhang or a crack is packed as spikes through its points. Two points of a ring can't be in
  one direction from the center and twice the tolerance or more apart, so the center line is moved a
  little to part them: all of it by up to an eighth of the tolerance in x and in y, or else just at
  those rings, which takes more sections. A ring with a cut or a split first tries some 1,250
  centers within half the tolerance, and last those that the cut would pull it to. If none of the
  centers that a ring is given alone will do, and none near the log's line, the pack is refused. No
  point is dropped or moved, and the tolerance isn't widened.
- A ring is flat if it's 1.5 to 30 times as deep as it's wide, and then its heart is its middle. A
  ring is split if it's within 1.5 mm of a circle, but for one split, and its heart is the circle's.
- If most of a log is flat or split, and its center line's offset from the hearts changes by over 1.25
  times the tolerance, or 2.5 mm if that's more, the line is laid again along them. Where a split has
  pulled most rings off their hearts, the new line keeps that offset all along, so it has their bend.
  A ring with a knot isn't counted in that change.
- A knot or a hollow that would break rule 8 is cut off level, and never short of a scanned point.
  Where the waves would give a negative radius, heights are taken from the center, as they're drawn.
- A true rise, a quick pack, clean bark beside a cut and rule 8 all come before a log's size. Keeping
  rule 8 may add a quarter to that, or 200 bytes if that's more. If a log ever needed more, it would
  get it, and wouldn't be refused.
- A log of 6 m with a ring every 10 mm packs within ten seconds, straight or bent, even with a kerf
  and 3,000 points a ring that vary by 2 mm, or with a split of any width up to 60.

### Drawing

- The side views are made from a slice every 300th of the log, and one through the tallest knot and
  the deepest hollow on each of its four sides in each 300th. A lesser one beside those may not show.
- A drawing shades a knot or a hollow only where it's more than the tolerance from the waves. It
  gives each hairline a dot, draws just the deepest as a line, and shades none.
- A drawing shows U+FFFE and U+FFFF as U+FFFD.

### Finding a beam

- A piece's center line runs straight from one stored section to the next. Its two ends are rounded
  to 0.001 mm as FORMAT.md says, and from there its rise, crown and wander are worked out exactly.
- A limit isn't rounded. `--max-rise 10.9` refuses a rise of 10.5, which counts as 11.
- A LENGTH or a DIAMETER that no log could have isn't a wrong option. Nothing fits it.

### Files

- A scan whose last byte isn't a line feed may be cut short. `pack` says so once it has saved the
  stock, and `check` once it has read the file without refusing it, once for each file.
- `check` looks at each log in the scans that it's given, and ignores the stock's other logs.
- `pack` and `draw -o` replace any file that they can read, unless rule 6 forbids it. A scan is
  refused with "FILE: the stock file would replace a scan" or "FILE: the drawing would replace a scan".
- In telling a scan, only a line feed ends a line, and a byte-order mark isn't part of the first. A
  stock file is one that begins with `TMBR` and the byte of version 1 or 2, even if it's damaged.
- `draw` looks at the stock file, the label and the distances before it looks at FILE, so if both
  are wrong, theirs is the message.
- If the disk fails once a stock file or a drawing has taken the old file's place, it's saved again.
  The command only warns of a power cut if that fails too.

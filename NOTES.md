# Notes

## Open questions about the spec

- **Should a finely scanned kerf pack, at the cost of its drawing?** A kerf with a point every 3 mm
  packs at a tolerance of 2 mm, and is refused at 1 mm. With a point every 0.5 mm, or every 1 mm to
  the heart, it can be refused at 2 mm, and so is bark with 10,000 points a ring that vary by 2 mm.
  Trying centers up to an eighth of the radius away packs most such kerfs, but not all. It puts a
  center up to 17 mm off, and at 0.5 mm it packs solid discs, which are meant to be refused.
- **Should the wood beside a kerf be shaded as a knot?** A kerf pulls the waves in with it, so a
  round log is drawn with a knot of about 17 mm on each side of the cut. The outline is right, and
  rule 8 allows it. Fitting the waves to the bark alone would move the center, and so change which
  kerfs pack.
- **Should a scan file say where it ends?** One that's cut off among its points packs as a log with
  fewer rings, and passes `check` against itself. Its last ring can be partial, or end in part of a
  number. An `end` line would catch that, but today's scans don't have one.
- **Should a neck that's off the middle count as a diameter?** A fork with stems of 300 and 160 mm,
  joined by 40 mm of wood, is told as 275.5 mm, since no way through the middle crosses the neck.
- **Does a drawing have to keep the tolerance between its corners?** Its legend gives the surface's
  tolerance, but on rough bark the straight lines between corners can pass 2 pixels from a scanned
  point. That's 2.3 mm on a log of 300 mm that's packed to 0.5 mm. Three corners for each patch
  would about halve it, and make such a sheet half as large again.
- Does anything have to read a stock file in floating point? FORMAT.md used to say that this differs
  by a few micrometers, which is false beside a crack. It now gives the exact rounding, which holds
  for files that are already packed too. To suit floating point, `pack` would have to keep a crack's
  points farther apart as seen from the center, and would refuse some rough logs that pack today.

## Rules that must always hold

1. Every scanned point is within the tolerance of the packed surface, along its measuring direction.
2. A log is never thinner at a scanned ring than I was told. Between two rings, I'm told no more
   than the thinner one measured.
3. Caution doesn't waste my wood: at a ring, I'm told at most twice the tolerance less than it
   measured.
4. My labels, lengths and marked stations come back exactly as I wrote them.
5. A damaged stock file is refused. It doesn't crash the program or pass for a log.
6. A pack that fails leaves my old stock file as it was, and no command writes over a scan.
7. If each ring of a log packs alone, the log packs at that tolerance, however long it is. A refusal
   names a ring that's refused alone too.
8. At any distance, no knot or hollow goes more than twice the tolerance beyond those that were
   scanned in the rings beside it. README.md says how that's measured.

## Other rules

- A point's measuring direction is the line from the packed center line out through the point, in
  the plane of its ring, to the nearest of 2^20 bearings. Those are 0.001 mm apart at a radius of
  170 mm.
- A ring's measured minimum diameter is the smaller of two measurements: the narrowest opening of
  calipers, and the shortest way from a scanned point through the ring's middle to the far side.
- A distance runs straight along the scanner's bed, and sections are parallel to the rings. Where a
  log runs steeply across the bed, a cut that's square to the grain is narrower than the ring.
- A ring's middle is the centroid of its convex hull, rounded toward zero to 0.001 mm. Its outline
  joins its points in order around that, so a gap in the scan is bridged by a straight line. That
  makes round wood measure less, but hides any hollow in the gap. Of the points in one direction,
  the outline takes the nearest. A ring with a point at its very middle measures 0.
- Measured diameters are rounded down to 0.1 mm. They come from the scan and not from the drawn
  surface, so the two can differ a little.
- Nothing is known between rings, so a hollow that no ring crossed isn't reported.
- Before the first ring or after the last, a diameter or a section is that ring's, and is marked
  "not scanned". A distance that's below 0 or past the log's length is refused.
- An overhang or a crack is packed as spikes through its points. Two points of a ring can't be in
  one direction from the center and twice the tolerance or more apart, so the center line is moved a
  little to part them: all of it by up to an eighth of the tolerance in x and in y, or else just at
  those rings, which takes more sections. If none of the 90 or so centers that a ring is given alone
  will do, and none near the log's line, the pack is refused. No point is dropped or moved, and the
  tolerance isn't widened.
- A log of 6 m with a ring every 10 mm packs within ten seconds, straight or bent, even with a kerf
  and 3,000 points a ring that vary by 2 mm.
- One bad log refuses the whole pack. `pack` replaces the stock file, and doesn't add to it.
- `pack` won't replace one of its inputs, or any file that begins with a `log` line after its blank
  lines and comments. It replaces any other file that it can read.
- Labels have to differ within a stock, and are matched byte for byte. Labels and station names
  can't hold control characters, such as tabs. A drawing shows U+FFFE and U+FFFF as U+FFFD.
- Stations keep their order and may share a distance. A number keeps its value but not its spelling,
  so 450.50 comes back as 450.5. One that's finer than 0.001 mm is refused, and never rounded.
- `check` looks at each log in the scans that it's given, and ignores the stock's other logs.
- Keeping rule 8 may add a quarter to a log's size, or 200 bytes if that's more. If a log ever
  needed more, it would get it, and wouldn't be refused.
- A knot or a hollow that would break rule 8 is cut off level, and never short of a scanned point.
- Where the waves would give a negative radius, heights are taken from the center, as they're drawn.
- `check` doesn't look at rule 8, so a stock file from before it still passes.
- The side views are made from a cut every 300th of the log, and one through the tallest knot and the
  deepest hollow on each of its four sides in each 300th. A lesser one beside those may not show.
- A drawing shades a knot or a hollow only where it's more than the tolerance from the waves.

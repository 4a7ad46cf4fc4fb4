# Notes

## Open questions about the spec

- **What is a point's measuring direction?** A scan holds only points, so it's taken to be the line
  from the packed center line out through the point, in the plane of its ring. A scanner that
  records its own ray for each point would need a new kind of scan line.
- **What is a ring's measured minimum diameter?** It's taken to be the smaller of two measurements:
  the narrowest opening of calipers, and the shortest way from a scanned point through the ring's
  middle to the far side. Calipers alone would bridge a hollow.
- **Does a distance follow the bend?** No. It runs straight along the scanner's bed, and sections
  are parallel to the rings. Where a log runs steeply across the bed, a cut that's square to the
  grain is narrower than the ring.

## Rules that must always hold

1. Every scanned point is within the tolerance of the packed surface, along its measuring direction.
2. A log is never thinner at a scanned ring than I was told. Between two rings, I'm told no more
   than the thinner one measured.
3. Caution doesn't waste my wood: at a ring, I'm told at most twice the tolerance less than it
   measured.
4. My labels, lengths and marked stations come back exactly as I wrote them.
5. A damaged stock file is refused. It doesn't crash the program or pass for a log.
6. A pack that fails leaves my old stock file as it was, and no command writes over its own input.

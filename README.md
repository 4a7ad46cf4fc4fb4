# timber

Packs scans of naturally curved logs so small that a whole yard fits on a tablet. Each log becomes a
bending center line, a few sections of six waves each, and separate patches for knots and hollows.
From the packed stock it draws sections, reports cautious diameters at any distance, and finds the
logs that will give a beam.

Build it with `stet release -o out/timber`. All lengths are in millimeters.

    python3 examples/make_scan.py 3 > yard.scan          # three made-up logs
    out/timber pack yard.scan -o yard.stock -t 2         # the tolerance is 2 unless you say
    out/timber list yard.stock
    out/timber diameter yard.stock 'keyaki 1' 1200 2400.5
    out/timber draw yard.stock 'keyaki 1' -o keyaki.svg
    out/timber check yard.stock yard.scan                # compares the stock with its scans

`pack` and `check` take any number of scan files. With no distances, `diameter` and `draw` use the
first ring, the marked stations and the last ring. Put `--` before a label that begins with a dash.
The exit code is 1 if a scan, a stock file, a label or a distance is refused, a check fails or a
search finds nothing, and 2 for a wrong option or a file that can't be read or written.

## Saving a drawing

    timber draw STOCK LABEL [DISTANCE...] [-o FILE]

With `-o FILE` or `--out FILE`, `draw` prints nothing, and FILE gets just what it would have printed.
The name is used as you give it, and no folder is made. For a name that begins with a dash, write
`./-name`. A file that has that name is replaced with no question asked, **unless it's the stock file
that's being read, or a scan.** Those are refused, with exit code 1.

## What's never lost

A `pack` or a `draw` that fails leaves the old file as it was, and makes none if there was none. If a
disk keeps failing once the new file is in place, the command warns that the stock or the drawing is
saved but may not outlast a power cut, and exits with 0. **If it can't even read the file back, it
exits with 2, and the file may be the whole new one.**

Neither command writes over a scan. It refuses, with exit code 1. A file counts as a scan if:
- its first line, apart from blank lines and comments, is a `log` line, or
- any of its first 20 lines begins with `log` and then a space, a tab or a full-width space. That may
  be in UTF-8, or in UTF-16 of either byte order with a byte-order mark.

A stock file or a drawing never counts, whatever its labels. **A scan that fits neither case can be
written over.** And one that counts may still need mending before `pack` will read it.

## Finding a beam

    timber find STOCK LENGTH DIAMETER [--min-rise MM] [--max-rise MM] [--max-wander MM]

This looks for a beam 3,600 long and 280 thick, arched by 120 to 150. It then draws the second piece
that was found, with sections at its start, its middle and its end.

    $ out/timber find yard.stock 3600 280 --min-rise 120 --max-rise 150
    keyaki 1	0 to 3600	diameter 292.4	rise 143	wander 9
    keyaki 3	390 to 3990	diameter 299	rise 120	wander 5
    $ out/timber draw yard.stock 'keyaki 3' 390 2190 3990 -o beam.svg

A piece runs LENGTH along the bed. Starts are tried at a log's first ring and every 10 mm after it,
and no piece ends past the last ring.
- Its **diameter** is the least that `diameter` tells from its start to its end, both included.
- Stretch a string between the ends of its center line. Its **rise** is the farthest that the center
  line gets from the string's line, in any direction. The crown is the first place that's that far.
- Picture a flat board with its edge along the string, reaching out through the crown. The **wander**
  is the farthest that the center line gets from it: to either side, or behind its edge.

Rise and wander are rounded to the nearest millimeter, a half upward, before they're compared. A
number that equals its limit fits. Each log that has a piece gets one line, with tabs between the
fields. It gives the piece that leaves the longest single offcut, counting to the log's own ends, and
the earliest of equals. Lines go from the thinnest piece to the thickest, and equals keep the stock's
order. `find` needs no scans, and reads stock files of either version.

**Knots and stations aren't considered,** so look at the drawing. **A kerf or a gap in a scan lowers
the diameter,** so a usable log may be passed over.

### How true a rise is

At a tolerance of 2 mm or more, a piece's rise and wander are within twice the tolerance of the
wood's own. That's for a straight or bent log whose rings all have the same shape, give or take
0.5 mm, facing any way. It may be round, oval or hewn, and up to six times as deep as it's wide. A
round one may have a split up to 60 mm wide, short of the heart.

- **Packing comes first.** A ring that only packs with its center moved may still bend the line. That
  can happen if a split is finely scanned, or goes almost to the heart of a log over 500 mm thick.
- The points have to show that shape. A few dozen that miss a flat log's corners, and differently in
  each ring, don't.
- If a log bends in two planes, a piece may have two places that are almost equally far from the
  string. A fraction of a millimeter then picks the crown, and **the wander can be further out.**
- A large knot can count as a bend, if it's in the first or the last ring, or the rings are over
  150 mm apart.

Pack older stock again to mend its rises.

## Scan files

    # A comment. A file may hold many logs.
    log 欅 12
    length 5200.5
    station 450 tenon shoulder
    ring 0
    152.1 0
    -75 131.4
    -76.2 -130

A label or a station's name is the rest of its line. A log's length comes before its stations and
rings. Rings go in order of distance, and each has 3 or more points, as x and y, in any order.
Numbers have up to 3 decimals, and are within 100 m of zero. FORMAT.md describes the stock file, and
NOTES.md says what a measuring direction and a measured diameter are.

If a scan's last line has no line break, `pack` and `check` warn that it may be cut short, and go on.
**A cut at the very end of a line goes unnoticed.**

A ring is refused if it has two points in one direction from every center that's tried. That happens
to a solid disc, and may to a very finely scanned kerf. Try a larger tolerance, or fewer points.

## Between the scanned points

A scan can't settle the shape between its points, so a drawing keeps to one limit there. Heights and
depths are taken from the waves, along the measuring direction. No part of a section is higher than
its ring's highest scanned point, or deeper than its deepest, by more than twice the tolerance.
Between two rings, the points of both count. The waves themselves are always allowed, and the side
views show the same surface. **Within that limit, the shape between points is a guess.**

A stock file in version 1 of the format still opens, but may draw knots and cracks that aren't there
until you pack it again.

## Kerfs and cracks

The waves follow the bark, and a cut is drawn as a hollow to its scanned depth. At a tolerance of
2 mm or more, no bark that's over 10 mm to the side of it is shaded, at the rings or between them.
That's for a round or oval log, 120 mm thick or more, whose bark is smooth to within 0.5 mm. The cut
may be a crack, or a kerf up to 20 mm wide, with a point every 3 mm on each wall.

- **Packing comes first.** If a ring only packs with its center or its waves off the bark, its sound
  wood may be shaded as knots and hollows. That can happen if the cut is scanned more finely, or
  goes deep into a log that's over 400 mm thick.
- Seen from the center, the deep walls of a straight-sided kerf are in front of the bark beside it.
  Their points are drawn as dots. The surface reaches each by a hairline about 0.001 mm wide, so a
  point of a second scan that falls on just that line fails `check`.
- A wider split can pull the center and the waves in, so that sound wood is shaded.
- A knot in the first or the last ring bends the waves there, with or without a cut.

Pack older stock again to mend its drawings.

## Size and speed

On four cores, 504 made-up logs of 6 m (109 million points, in 1.3 GB of text) pack into 360 KB in
about 7 seconds, using 70 MB of memory. Drawing one takes a hundredth of a second, and searching
them all about a tenth. Keep the tolerance above the bark's roughness: each point that's rougher
takes a patch of its own, and at 0.5 mm those logs are over a hundred times as large. One log with
3,000 points a ring, whose bark varies by 2 mm, takes about 3 seconds and 2.4 MB at the default
tolerance. One with a deep split, and a point every 1 mm on its walls, takes up to about 5 seconds
and 1 MB.

## What's proved, checked and tested

**Proved**

*The surface*
- Every scanned point is within the tolerance of the packed surface, along its measuring direction.
- From the first ring to the last, no knot or hollow goes beyond the limit in "Between the scanned
  points". Every corner of the outlines that a drawing is made from lies on that surface.

*Diameters*
- At a scanned ring, you're never told more than the ring measured, and at most twice the tolerance
  less. Between two rings, you're never told more than the thinner one measured.
- What a ring measures is never more than calipers would give at any angle, or than the way from any
  scanned point through its middle to the far side. It's within 0.1 mm of the smallest of those,
  unless the ring's outline doesn't go round its middle. A neck that's off the middle, as in a fork,
  isn't measured.

*Reading, packing and checking*
- Each line of a scan that's accepted adds just what it says to its log. Its numbers are read exactly,
  or refused if they're too fine or too large.
- Packing doesn't change a label, a length or a station, and no length is rounded when it's printed.
- If each ring of a log packs alone, the log isn't refused at that tolerance. A refusal names a ring
  that doesn't pack alone.
- `check` passes a log if, and only if, its label, length and stations match the scan, each point is
  within the tolerance, and no ring is told thicker than it measures.

*Finding a beam*
- A piece that's offered is as long as you asked, lies within the scanned rings and keeps your limits.
  Its diameter is the least that's told along it, and no ring in it measured thinner.
- Its rise and wander are those of the packed center line, as "Finding a beam" defines them.
- Every log with a piece that fits, at a start that's tried, is offered once. Its piece is the first
  with the longest offcut, and thinner pieces come first.

*Files*
- Only `pack` and `draw -o` save a file, and neither saves anything if it refuses what it was given.
  `pack` saves one stock, and once that save has succeeded, nothing makes it fail.
- Each saves only to the file that `-o` names, and only after checking that it isn't a scan. `draw`
  also checks that it isn't the stock file.
- A damaged stock file can't crash the decoding.

**Where the proofs stop**
- **No proof says that the center line or the waves follow the wood.** So a rise or a wander can be
  wrong, and sound wood can be drawn as knots, with every rule above kept. "How true a rise is" says
  how far that's tested.
- The proofs trust the program's own arithmetic for the waves, a patch's shape, a point's direction,
  a ring's middle, and the center line between two stored sections.
- They don't cover how input reaches those rules or how answers are shown: reading the command line,
  splitting a scan into lines, accepting every good scan, gathering the logs and finding one by its
  label, laying out what's printed, and choosing and drawing the outlines. Those are only tested.
- They don't cover the disk. Recognizing a scan or the stock file, and which bytes are saved, are only
  tested. So is what a save does when the disk fails.
- They're about runs that finish. That no command crashes or hangs is only tested.

**Checked on every pack, before anything is saved**
- The stock file's bytes read back as exactly the logs that were packed.
- Every scanned point is within the tolerance, although that's proved too.

**Only tested**
- That the decoded surface is the one that FORMAT.md describes. A second reader in Python finds the
  points within the tolerance, with nothing to spare for rounding, on smooth, rough, kerfed and
  cracked logs. A reader has to round as FORMAT.md says, since floating point can miss a crack.
- What `find` prints, including the order of equally thick pieces, against a plain search in Python
  with exact fractions, on both versions of the file. Also that 500 logs take under two seconds.
- That rise and wander are the wood's own, within the limits in "How true a rise is". The logs for
  that are straight or arched in one plane, 120 to 500 mm thick, with 90 to 360 points of bark in
  a ring, and one every 3 mm on a split's walls.
- A ring's middle, against a plain version that shares no code with the real one.
- That packing succeeds, even with rough bark, a crack or a kerf, keeps few sections, and puts knots
  in patches. All test logs are made up. A kerf that's scanned very finely, or packed at a tolerance
  of 1 mm or less, may be refused.
- That the waves follow the bark, that none of it is shaded beside a kerf or a crack, and that the
  cut is drawn to within twice the tolerance of its depth. The logs for that are 120 to 500 mm thick,
  with 24 to 360 points of bark in a ring.
- That keeping to the limit between points adds no more than a quarter to a log, or 200 bytes.
- That damaged stock files are refused, that a scan is never written over, and that a crash or a
  failing disk leaves the old file or the new one.
- That a saved drawing is whole, and that a `pack` or a `draw` that can't write leaves the old file as
  it was.
- That a log of 6 m packs within ten seconds, with rough bark, a kerf or a split.
- The warning of a scan that's cut short.
- The drawings, that the side views follow the rings, and that they show real knots and hollows.
  On rough bark, a section's outline can pass about 2 pixels from a scanned point.

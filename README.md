# timber

Temple carpenters keep naturally curved logs for years. `timber` is a command that packs scans of
those logs so small that the whole yard fits on a tablet. From the packed stock it draws sections,
tells you a cautious diameter at any distance, and finds the logs that will give a beam.

A scan gives a log as rings of points on its surface. Packing turns those into a center line that
bends, a few sections that each have six waves around them, and separate patches for knots and
hollows. Every scanned point stays within a tolerance of that surface. All lengths are in millimeters.

Read "Warnings" before you saw a log on its word, or throw a scan away.

## A first run

You need Stet to build the program, which takes a few minutes, and Python 3 to make up a scan of three
logs. Run these from the top of the project.

    stet release -o out/timber
    python3 examples/make_scan.py 3 > out/yard.scan

Pack the scan into a stock file, and check the one against the other.

    $ out/timber pack out/yard.scan -o out/yard.stock
    packed 3 logs of 649,080 points in 2,218 bytes
    $ out/timber check out/yard.stock out/yard.scan
    keyaki 1	ok
    keyaki 2	ok
    keyaki 3	ok

From here on you only need the stock file. Ask how thick one log is at two distances along it.

    $ out/timber diameter out/yard.stock 'keyaki 1' 1200 2400.5
    1200	327.6
    2400.5	298.8

Look for a beam that's 3,600 long and 280 thick, and arched by 120 to 150. Then draw the second piece
that was found, with sections at its start, its middle and its end. Any browser opens the drawing.

    $ out/timber find out/yard.stock 3600 280 --min-rise 120 --max-rise 150
    keyaki 1	0 to 3600	diameter 292.4	rise 143	wander 9
    keyaki 3	390 to 3990	diameter 299	rise 120	wander 5
    $ out/timber draw out/yard.stock 'keyaki 3' 390 2190 3990 -o out/beam.svg

## Commands

| Command | What it does |
|-|-|
| `pack SCAN... -o STOCK [-t MM]` | It packs the logs of some scans into one stock file. The tolerance is 2 unless `-t` gives another. |
| `list STOCK` | It lists each log, with its length and its marked stations. |
| `diameter STOCK LABEL [DISTANCE...]` | It prints a cautious diameter at each distance. |
| `draw STOCK LABEL [DISTANCE...] [-o FILE]` | It draws the log from two sides, and its section at each distance, as SVG. |
| `check STOCK SCAN...` | It compares the stock with its scans. |
| `find STOCK LENGTH DIAMETER [--min-rise MM] [--max-rise MM] [--max-wander MM]` | It finds the logs that will give a beam. |

With no distances, `diameter` and `draw` use the first ring, the marked stations and the last ring.
Put `--` before a label that begins with a dash.

`draw` prints its drawing, unless you give `-o FILE` or `--out FILE`. Then it prints nothing, and FILE
gets just what it would have printed. The name is used as you give it, and no folder is made. For a
name that begins with a dash, write `./-name`.

The exit code is 1 if a scan, a stock file, a label or a distance is refused, a check fails or a
search finds nothing. It's 2 for a wrong option, or a file that can't be read or written.

## Warnings

### A log may be thinner than you're told

- **Rings that hold an inner wall are told as thick as the cavity, and are drawn solid.** A hollow log
  with a shell of 20 mm is offered for a beam of 350.
- **A gap in a ring hides any hollow that's in it.** Wood that's 220 thick is told as 291.
- **A run of missing rings isn't marked.** Nothing is known between rings, so a hollow that no ring
  crossed isn't reported, and `find` offers pieces across it.
- **A log that climbs steeply across the scanner's bed is told too thick,** since the rings aren't
  square to its grain. At 30°, wood that's 240 thick is told as 277.
- **A neck that's off a ring's middle isn't measured.** A fork with stems of 300 and 160, joined by
  40 mm of wood, is told as 275.5.
- **`find` doesn't consider knots or stations,** so look at the drawing.

### A usable log may be passed over

- **A branch stub lowers the diameter,** though no wood is missing. A log of 300 is told as 188.
- **A kerf lowers the diameter too, and so does a gap in the scan of round wood.**
- **`find` only tries a start every 10 mm.** It may miss a piece that would only fit by ending at the
  last ring.

### A rise or a wander may be false

- **A slanted end counts as a bend.** So can a large knot, if it's in the first or the last ring, or
  the rings are over 150 mm apart.
- **If a log bends in two planes, its wander can be out by more than twice the tolerance.** A piece
  may have two places that are almost equally far from the string, and then a fraction of a millimeter
  picks the crown. Of 24 such logs, two had a wander that was out by 5 and 11 mm, with the right rise.
- **A ring that only packs with its center moved may bend the line.** That can happen if a split is
  finely scanned, or goes almost to the heart of a log that's over 500 mm thick.
- **A wide split can bend the line of a log that isn't round.**
- **Too few points can bend the line of a flat log.** That happens if a few dozen miss its corners,
  and differently in each ring.

### A drawing may mislead

- **The scale bar is only right for the sections.** The side views have scales of their own, so don't
  measure a bow against it.
- **The shape between scanned points is a guess,** within the limit in "Between the scanned points".
- **Sound wood may be shaded as knots and hollows,** if a ring only packs with its center or its waves
  off the bark. That can happen if a cut has points less than 3 mm apart, or goes deep into a log that's
  over 400 mm thick.
- **A split that's over 20 mm wide can pull the center and the waves in.** Then sound wood is shaded,
  and wood may be drawn that isn't there.
- **A knot in the first or the last ring bends the waves there.**
- **A drawn outline needn't keep the tolerance.** On rough bark, it can pass about 2 pixels from a
  scanned point.

### Data may be lost

- **`pack` and `draw -o` replace another stock file without asking.** They replace any file that isn't
  a scan or one that they're reading. So packing one new scan over your yard's stock file loses the
  rest of the yard.
- **A scan can be written over if it isn't recognized as one.** "Saving files" gives the rule.
- **A scan that breaks off at the very end of a line goes unnoticed.** It packs, and passes `check`.
- **If a failing disk can't even read a file back, the command exits with 2, but the old file may be
  gone.** The file is then the whole new one.

### Packing and reading have their limits

- **One ring can refuse a whole pack.** That happens if it has two points in one direction from every
  center that's tried, as a solid disc does. A deep kerf may too, if it has a point every 2 mm or
  less, or the tolerance is 1 mm or less. Try a larger tolerance, or fewer points.
- **A stock of rough logs may not fit a tablet's memory.** Reading one of 500 rough logs, a file of
  68 MB, takes 1.7 GB.
- **Keep the tolerance above the bark's roughness.** Each point that's rougher takes a patch of its
  own, so at 0.5 mm the logs in "A first run" are over a hundred times as large.
- **A second scan of a kerfed log can fail `check`,** if one of its points falls on a hairline.
  "Kerfs and cracks" says what those are.
- **Stock that an older version packed keeps that version's faults.** It still opens, but may have
  false rises, or draw knots and cracks that aren't there, until you pack it again.

## Scan files

A scan is text in UTF-8, like this.

    # A comment. A file may hold many logs.
    log 欅 12
    length 5200.5
    station 450 tenon shoulder
    ring 0
    152.1 0
    -75 131.4
    -76.2 -130

A label or a station's name is the rest of its line. A log's length comes before its stations and
rings. Rings go in order of distance, and each has 3 or more points, as x and y, in any order.
Numbers have up to 3 decimals, and are within 100 m of zero. FORMAT.md describes the stock file, and
NOTES.md says what a measuring direction and a measured diameter are.

If a scan's last line has no line break, `pack` and `check` warn that it may be cut short, and go on.

## Finding a beam

`find` looks for a piece of a log that's at least DIAMETER thick, and keeps any limits on its rise
and wander. A piece runs LENGTH along the scanner's bed. Starts are tried at a log's first ring and
every 10 mm after it, and no piece ends past the last ring.
- Its **diameter** is the least that `diameter` tells from its start to its end, both included.
- Stretch a string between the ends of its center line. Its **rise** is the farthest that the center
  line gets from the string's line, in any direction. The crown is the first place that's that far.
- Picture a flat board with its edge along the string, reaching out through the crown. The **wander**
  is the farthest that the center line gets from it: to either side, or behind its edge.

Rise and wander are rounded to the nearest millimeter, a half upward, before they're compared. A
number that equals its limit fits. Each log that has a piece gets one line, with tabs between the
fields. It gives the piece that leaves the longest single offcut, counting to the log's own ends, and
the earliest of equals. Lines go from the thinnest piece to the thickest, and equals keep the stock's
order. `find` needs no scans, and reads stock files of either version.

### How true a rise is

At a tolerance of 2 mm or more, a piece's rise and wander are within twice the tolerance of the
wood's own. That's for a straight or bent log whose rings all have the same shape, give or take
0.5 mm, facing any way. It may be round, oval or hewn, and up to six times as deep as it's wide. A
round one may have a split up to 60 mm wide, short of the heart. "Warnings" has the exceptions.

## Between the scanned points

A scan can't settle the shape between its points, so a drawing keeps to one limit there. Heights and
depths are taken from the waves, along the measuring direction. No part of a section is higher than
its ring's highest scanned point, or deeper than its deepest, by more than twice the tolerance.
Between two rings, the points of both count. The waves themselves are always allowed, and the side
views show the same surface.

## Kerfs and cracks

The waves follow the bark, and a cut is drawn as a hollow to its scanned depth. At a tolerance of
2 mm or more, no bark that's over 10 mm to the side of it is shaded, at the rings or between them.
That's for a round or oval log, 120 mm thick or more, whose bark is smooth to within 0.5 mm. The cut
may be a crack, or a kerf up to 20 mm wide, with a point every 3 mm on each wall. "Warnings" has the
exceptions.

Seen from the center, the deep walls of a straight-sided kerf are in front of the bark beside it. The
surface reaches each of their points by a hairline about 0.001 mm wide, which is drawn as a dot.

## Saving files

A `pack` or a `draw` that fails leaves the old file as it was, and makes none if there was none. If a
disk keeps failing once the new file is in place, the command warns that the stock or the drawing is
saved but may not outlast a power cut, and exits with 0.

Neither command writes over a scan, and `draw` doesn't write over the stock file that it's reading.
They refuse, with exit code 1. A file counts as a scan if:
- its first line, apart from blank lines and comments, is a `log` line, or
- any of its first 20 lines begins with `log` and then a space, a tab or a full-width space. That may
  be in UTF-8, or in UTF-16 of either byte order with a byte-order mark.

A stock file or a drawing never counts, whatever its labels. A file that counts may still need mending
before `pack` will read it.

## Size and speed

On four cores, 504 made-up logs of 6 m (109 million points, in 1.3 GB of text) pack into 360 KB in
about 7 seconds, using 70 MB of memory. Drawing one takes a hundredth of a second, and searching
them all about a tenth. One log with 3,000 points a ring, whose bark varies by 2 mm, takes about
3 seconds and 2.4 MB at the default tolerance. One with a deep split, and a point every 1 mm on its
walls, takes up to about 5 seconds and 1 MB.

## What's proved, checked and tested

**Proved.** The compiler has proved these for every input.

*The surface*
- Every scanned point is within the tolerance of the packed surface, along its measuring direction.
- From the first ring to the last, no knot or hollow goes beyond the limit in "Between the scanned
  points". Every corner of the outlines that a drawing is made from lies on that surface.

*Diameters*
- At a scanned ring, you're never told more than the ring measured, and at most twice the tolerance
  less. Between two rings, you're never told more than the thinner one measured.
- What a ring measures is never more than calipers would give at any angle, or than the way from any
  scanned point through its middle to the far side. It's within 0.1 mm of the smallest of those,
  unless the ring's outline doesn't go round its middle. A neck that's off the middle, as in a fork,
  isn't measured.

*Reading, packing and checking*
- Each line of a scan that's accepted adds just what it says to its log. Its numbers are read exactly,
  or refused if they're too fine or too large.
- Packing doesn't change a label, a length or a station, and no length is rounded when it's printed.
- If each ring of a log packs alone, the log isn't refused at that tolerance. A refusal names a ring
  that doesn't pack alone.
- `check` passes a log if, and only if, its label, length and stations match the scan, each point is
  within the tolerance, and no ring is told thicker than it measures.

*Finding a beam*
- A piece that's offered is as long as you asked, lies within the scanned rings and keeps your limits.
  Its diameter is the least that's told along it, and no ring in it measured thinner.
- Its rise and wander are those of the packed center line, as "Finding a beam" defines them.
- Every log with a piece that fits, at a start that's tried, is offered once. Its piece is the first
  with the longest offcut, and thinner pieces come first.

*Files*
- Only `pack` and `draw -o` save a file, and neither saves anything if it refuses what it was given.
  `pack` saves one stock, and once that save has succeeded, nothing makes it fail.
- Each saves only to the file that `-o` names, and only after checking that it isn't a scan. `draw`
  also checks that it isn't the stock file.
- A damaged stock file can't crash the decoding.

**Where the proofs stop**
- **No proof says that the center line or the waves follow the wood.** So a rise or a wander can be
  wrong, and sound wood can be drawn as knots, with every rule above kept. "How true a rise is" and
  "Kerfs and cracks" say how far that's tested.
- The proofs trust the program's own arithmetic for the waves, a patch's shape, a point's direction,
  a ring's middle, and the center line between two stored sections.
- They don't cover how input reaches those rules or how answers are shown: reading the command line,
  splitting a scan into lines, accepting every good scan, gathering the logs and finding one by its
  label, laying out what's printed, and choosing and drawing the outlines. Those are only tested.
- They don't cover the disk. Recognizing a scan or the stock file, and which bytes are saved, are only
  tested. So is what a save does when the disk fails.
- They're about runs that finish. That no command crashes or hangs is only tested.

**Checked on every pack.** The program makes sure of these before it saves anything.
- The stock file's bytes read back as exactly the logs that were packed.
- Every scanned point is within the tolerance, although that's proved too.

**Only tested.** These hold on the logs that the tests try, which are all made up.
- The decoded surface is the one that FORMAT.md describes. A second reader in Python finds the points
  within the tolerance, with nothing to spare for rounding, on smooth, rough, kerfed and cracked logs.
- `find` prints what a plain search in Python does with exact fractions, including the order of
  equally thick pieces, on both versions of the file. It searches 500 logs in under two seconds.
- Rise and wander are the wood's own, within the limits in "How true a rise is". The logs for that are
  straight or arched in one plane, 120 to 500 mm thick, with 90 to 360 points of bark in a ring, and
  one every 3 mm on a split's walls.
- A ring's middle is the same as in a plain version that shares no code with the real one.
- Packing succeeds, even with rough bark, a crack or a kerf. It keeps few sections, and puts knots in
  patches.
- The waves follow the bark, none of it is shaded beside a kerf or a crack, and the cut is drawn to
  within twice the tolerance of its depth. The logs for that are 120 to 500 mm thick, with 24 to 360
  points of bark in a ring.
- Keeping to the limit between points adds no more than a quarter to a log, or 200 bytes.
- A damaged stock file is refused, a scan is never written over, and a crash or a failing disk leaves
  the old file or the new one.
- A saved drawing is whole, and a `pack` or a `draw` that can't write leaves the old file as it was.
- A log of 6 m packs within ten seconds, with rough bark, a kerf or a split.
- A scan that ends in the middle of a line gets a warning.
- The side views follow the rings, and the drawings show real knots and hollows.

## Changing the program

NOTES.md has the rules that every change has to keep. A change has to pass `stet prove --thorough` and
`stet test --thorough --scripts`.

- src/main.stet has the commands, and the claims about files.
- src/coder.stet packs one log. Read it first, since it explains the words that the other modules use.
- Each module's tests are beside it. Those in src/commands run whole commands on a simulated machine,
  and the scripts in test/ run the built program.
- src/made_up/README.md says which made-up log to use in a test.

# Reviews

## 2027-01-09, of 7cac614

### Bugs

**1. A straight log that's hewn flat on two sides is given a false bend.** This prints a straight log,
400 deep and 120 wide. Every ring is the same shape about (0, 0), give or take 0.3 mm.

    import random
    from math import cos, sin, tau
    random.seed(1)
    print("log hewn\nlength 6000")
    for d in range(0, 6001, 10):
        print("ring", d)
        for i in range(360):
            x, y = max(-60, min(60, 200 * cos(tau * i / 360))), 200 * sin(tau * i / 360)
            print(f"{x + random.uniform(-.3, .3):.1f} {y + random.uniform(-.3, .3):.1f}")

The right answer is a rise and a wander of about 0, since SPEC.md says that the command "follows each
log's center". Packed at the default tolerance, it gives these, with no warning:

    $ timber find hewn.stock 3600 100 --min-rise 40
    hewn	0 to 3600	diameter 119.4	rise 64	wander 24
    $ timber find hewn.stock 3600 100 --max-rise 10
    timber: no log has such a piece

So a straight beam is offered as an arch, and isn't found when a straight one is wanted. The stored
center jumps 43.5 mm sideways from the ring at 20 to the one at 30, and back at 40. The log takes 493
sections and 99 KB, where the same one 180 wide takes 3.7 KB and has a rise of 0. `check` says ok.

It begins where the wood is about three times as deep as it's wide. With points evenly spaced along
the outline and 0.2 mm of noise, straight logs got these rises: 2 for 400 by 150, 55 for 450 by 150,
84 for 500 by 150, and 283 for 400 by 60. A smooth oval of 400 by 100 got 11. With 3,000 points a
ring, the 400 by 120 also took 11 to 12 seconds to pack, where NOTES.md allows ten.

**2. A `pack` can fail and still replace the old stock file.** The session that added `draw -o` noticed
this too. With a stock file of other logs in old.stock, make the disk fail at the second sync:

    strace -f -e trace=fsync -e inject=fsync:error=EIO:when=2 timber pack a.scan -o old.stock

By rule 6 of NOTES.md, a pack that fails leaves the old stock file as it was. This one says
`timber: "old.stock": the system reported an error` and exits with 2, but old.stock now holds only
a.scan's log. It takes a failing disk, and the new file is whole.

### For the owner to decide

Each of these was tried. README.md or NOTES.md allows it or names it as a gap, but it could hurt.

*Wood may be trusted too far*
- **A gap in a ring hides a hollow.** A 300 log with a hollow 80 deep is told as 219.3. If the scanner
  misses those 40° of the ring, it's told as 289.4, with no warning.
- **Missing rings aren't marked.** With no ring between 1000 and 5000, `diameter` at 3000 doesn't say
  "not scanned", and `find` offers a piece from 0 to 3600.
- **A fork's neck isn't measured.** Stems of 300 and 160, joined by 40 mm of wood, are told as 265.4.
- **A steep log is told too thick.** One that's 240 thick, square to the grain, and climbs at 30° is
  told as 276.3.

*A usable log may be passed over*
- **A branch stub lowers the diameter a lot.** A round 300 log with a stub 160 thick and 200 long is
  told as 192.6 there, and as 120.9 with one 100 thick and 300 long. No wood is missing. That follows
  from how NOTES.md finds a ring's middle, but README.md only warns of kerfs and gaps.
- **So does a kerf.** One that's 5 wide and reaches the heart makes a 300 log 4.9.
- **A knot can count as a bend.** A straight 300 log with a stub 100 thick and 80 long has a rise of
  18 if the stub is at the first ring, or anywhere if the rings are 200 apart. With rings 10 or 150
  apart, the same stub at mid-length gives 0.
- **`find` misses a piece that has to end at the last ring.** With rings from 0 to 3605, and only the
  first too thin, it finds no piece of 3600.
- **A finely scanned kerf refuses the whole pack.** That happened with a point every 0.35 mm, on
  smooth walls 100 deep.

*Data may be lost*
- **A scan that's cut at the end of a line packs, and passes `check`.** Half of a log was lost with no
  warning, and its last, partial ring was told as 98.2 where the log is about 290.
- **`draw -o` replaces another stock file,** as the ticket says. One wrong name loses a packed yard,
  whose scans may be gone. So does `pack` of one new scan over the yard's stock file.
- **A scan with a stray first line isn't protected.** `draw -o` replaced one that began `scanner v2`.
- **A failing `draw -o` can replace the old drawing,** against the ticket's second "must hold". With
  the folder's sync and every later open failing, it exited with 2 and left the whole new drawing.

### Tried, with nothing found

- `draw -o` to the stock file by other names, to scans that begin with a byte-order mark, blank lines
  or a 3 MB comment, to a dangling link, a hard link, a name of 253 bytes, a name that isn't UTF-8 and
  a full device, under a limit on file size, and 40 at once to one name.
- A stock file that's cut short or piped from `pack`, the same scan twice, and odd spellings of a
  distance.
- 35,000 random scans, with flat, repeated and scattered points, and sizes and tolerances from 0.001 mm
  to 100 m. Each was refused for an overhang, or else packed, passed `check`, and was drawn and
  searched, with no panic or slow run.
- 10,000 random kerfs and cracks, some short, spiral or in bent logs. Only hairlines reached the bark
  beside them.
- Bent, rough, square, half-scanned and hollow logs, and stray points, against their known centers.
- Logs of up to 3 million points. The slowest took 42 seconds, with a kerf, a ridge and an identical
  ring every 1 mm. With a scanner's noise, logs like it took under 6.

## 2027-01-09, of b84637c

This looked where the review above didn't. The code hasn't changed since, so its two bugs still stand.

### Bugs

Both use this split.py. It prints a straight, round log, 500 thick and 6 m long, with a V-shaped
split along it, like a relief kerf that has opened as it dried. Every ring is the same shape, give or
take the noise.

    import random, sys
    from math import cos, sin, tau
    width, depth, step, noise = map(float, sys.argv[1:])
    random.seed(1)
    ring = [(250 * cos(tau * i / 360), 250 * sin(tau * i / 360)) for i in range(360)]
    ring = [(x, y) for x, y in ring if x < 0 or abs(y) > width / 2]
    for i in range(int(depth / step)):
        ring += [(249 - i * step, side * width / 2 * (1 - i * step / depth)) for side in (-1, 1)]
    print("log split\nlength 6000")
    for d in range(0, 6001, 10):
        print("ring", d)
        for x, y in ring:
            print(f"{x + random.uniform(-noise, noise):.1f} {y + random.uniform(-noise, noise):.1f}")

**1. A straight, round log with a wide, deep split is given a false bend.**

    $ python3 split.py 50 230 3 0.3 > split.scan
    $ timber pack split.scan -o split.stock
    $ timber find split.stock 6000 200
    split	0 to 6000	diameter 273.4	rise 13	wander 4
    $ timber find split.stock 3600 200 --max-rise 5
    timber: no log has such a piece

The right answer is a rise and a wander of about 0, since the log is straight and SPEC.md says that
the command "follows each log's center". So a straight beam isn't found, with no warning, and `check`
says ok. The stored center's x is -11.75 at the ring at 170, and -0.25 at 350. A split 35 wide also
gets a rise of 13, where those 20 to 30 wide get 1. Of 1,200 straight logs with random splits, 65 got
a rise of 6 to 21, and none of those had a split of 20 or less. Unlike the hewn log above, this wood
is round, so README.md's warning doesn't cover it.

**2. One log with a split about 40 wide takes minutes to pack.**

    $ python3 split.py 40 80 1 0.3 > split.scan
    $ time timber pack split.scan -o split.stock

NOTES.md says that a log of 6 m with a ring every 10 mm packs within ten seconds, even with a kerf and
3,000 points a ring. This one has 511 points a ring. The release build took **102 seconds** on an idle
machine, and 162 with `-t 5`, printing nothing meanwhile. With a split 30 or 50 wide, it takes about a
second or less. The stock file passes `check`.

It doesn't need so fine a scan. With four packs running at once, `40 120 3 0.3` took 23 seconds,
`40 230 3 0.3` took 30, and `25 230 3 0.3` took 27. That last is narrow enough for NOTES.md to call it
a cut. A bent, tapered log with a split 40 wide took 32.

### For the owner to decide

Each was tried. No rule forbids it, but it could hurt.

- **A log that's hollow inside is told as thick as its cavity, and drawn with a solid heart.** If the
  rings hold the inner wall too, a 400 log with a 360 cavity is told as 359.2, and `find` offers its
  20 mm shell for a beam of 350. With a cavity of only 60, it's told as 59.3.
- **A wide split draws wood that isn't there.** In bug 1's log, the top view reaches 303 from the axis
  near 6000, where no point is beyond about 250. README.md's limit is taken from the waves, and it
  only promises clean bark beside a kerf up to 20 wide.
- **A kerf needn't be very finely scanned to refuse the whole pack.** `20 230 2 0.2`, with a point
  every 2 mm, is refused at tolerances of 2 and 3. It packs at 5.
- **A yard of rough logs may not fit a tablet's memory.** I repeated one log of
  `make_scan.py 1 10 360 1.5` 500 times, in a stock file of 68 MB. `find` took 2.6 seconds and 1.7 GB.
  With 3,000 points a ring and 2 mm of noise, the file was 289 MB, one `diameter` took 3.3 GB, and
  `find` took 7 seconds and 6 GB.
- **A drawing's scale bar is only right for its sections, and doesn't say so.** For README.md's
  keyaki 1, 100 mm is 63 pixels on the bar and 15 in the side views. A bow that's measured against the
  bar reads about a quarter of its size.
- **A slanted end counts as a bend.** A straight 300 log whose first 290 mm are sawn off at 45° has a
  rise of 66 over its whole length. Its diameter of 9.5 does give it away.
- **A scan that `pack` can't read may be written over.** `pack -o` replaced one in UTF-16, and those
  with a tab or a full-width space after `log`.

### Tried, with nothing found

- Thirty labels and station names, with markup, dashes, keywords, spaces at the ends, joiners and
  variation selectors, through `pack`, `list` and `draw`. Two were refused for control characters.
- Scans with CR LF, bare CRs, a byte-order mark in the middle, trailing zero bytes and a length of 0.
- Writing onto the stock file or a scan through /dev/stdin, /dev/stdout, a trailing slash or `..`,
  closed and full output streams, and the largest and smallest numbers on the command line.
- Sixty packs to one name while `list` read it, a pack killed as it saved, and a pack on one core.
- The rise of tapered, twisted, elbowed, fluted, square, halved and quartered logs, one 90 m off the
  axis, rings of 3 to 24 points, rings with up to half their points missing, and tolerances from 0.1
  to 50.
- The time to pack 600 logs that were grooved, split, hewn or many-sided. Only those with a split 40
  wide took over ten seconds.

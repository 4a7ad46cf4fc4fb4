# Reviews

## 2027-01-09, of 7cac614

### Bugs

**1. A straight log that's hewn flat on two sides is given a false bend.** This prints a straight log,
400 deep and 120 wide. Every ring is the same shape about (0, 0), give or take 0.3 mm.

    import random
    from math import cos, sin, tau
    random.seed(1)
    print("log hewn\nlength 6000")
    for d in range(0, 6001, 10):
        print("ring", d)
        for i in range(360):
            x, y = max(-60, min(60, 200 * cos(tau * i / 360))), 200 * sin(tau * i / 360)
            print(f"{x + random.uniform(-.3, .3):.1f} {y + random.uniform(-.3, .3):.1f}")

The right answer is a rise and a wander of about 0, since SPEC.md says that the command "follows each
log's center". Packed at the default tolerance, it gives these, with no warning:

    $ timber find hewn.stock 3600 100 --min-rise 40
    hewn	0 to 3600	diameter 119.4	rise 64	wander 24
    $ timber find hewn.stock 3600 100 --max-rise 10
    timber: no log has such a piece

So a straight beam is offered as an arch, and isn't found when a straight one is wanted. The stored
center jumps 43.5 mm sideways from the ring at 20 to the one at 30, and back at 40. The log takes 493
sections and 99 KB, where the same one 180 wide takes 3.7 KB and has a rise of 0. `check` says ok.

It begins where the wood is about three times as deep as it's wide. With points evenly spaced along
the outline and 0.2 mm of noise, straight logs got these rises: 2 for 400 by 150, 55 for 450 by 150,
84 for 500 by 150, and 283 for 400 by 60. A smooth oval of 400 by 100 got 11. With 3,000 points a
ring, the 400 by 120 also took 11 to 12 seconds to pack, where NOTES.md allows ten.

**2. A `pack` can fail and still replace the old stock file.** The session that added `draw -o` noticed
this too. With a stock file of other logs in old.stock, make the disk fail at the second sync:

    strace -f -e trace=fsync -e inject=fsync:error=EIO:when=2 timber pack a.scan -o old.stock

By rule 6 of NOTES.md, a pack that fails leaves the old stock file as it was. This one says
`timber: "old.stock": the system reported an error` and exits with 2, but old.stock now holds only
a.scan's log. It takes a failing disk, and the new file is whole.

### For the owner to decide

Each of these was tried. README.md or NOTES.md allows it or names it as a gap, but it could hurt.

*Wood may be trusted too far*
- **A gap in a ring hides a hollow.** A 300 log with a hollow 80 deep is told as 219.3. If the scanner
  misses those 40° of the ring, it's told as 289.4, with no warning.
- **Missing rings aren't marked.** With no ring between 1000 and 5000, `diameter` at 3000 doesn't say
  "not scanned", and `find` offers a piece from 0 to 3600.
- **A fork's neck isn't measured.** Stems of 300 and 160, joined by 40 mm of wood, are told as 265.4.
- **A steep log is told too thick.** One that's 240 thick, square to the grain, and climbs at 30° is
  told as 276.3.

*A usable log may be passed over*
- **A branch stub lowers the diameter a lot.** A round 300 log with a stub 160 thick and 200 long is
  told as 192.6 there, and as 120.9 with one 100 thick and 300 long. No wood is missing. That follows
  from how NOTES.md finds a ring's middle, but README.md only warns of kerfs and gaps.
- **So does a kerf.** One that's 5 wide and reaches the heart makes a 300 log 4.9.
- **A knot can count as a bend.** A straight 300 log with a stub 100 thick and 80 long has a rise of
  18 if the stub is at the first ring, or anywhere if the rings are 200 apart. With rings 10 or 150
  apart, the same stub at mid-length gives 0.
- **`find` misses a piece that has to end at the last ring.** With rings from 0 to 3605, and only the
  first too thin, it finds no piece of 3600.
- **A finely scanned kerf refuses the whole pack.** That happened with a point every 0.35 mm, on
  smooth walls 100 deep.

*Data may be lost*
- **A scan that's cut at the end of a line packs, and passes `check`.** Half of a log was lost with no
  warning, and its last, partial ring was told as 98.2 where the log is about 290.
- **`draw -o` replaces another stock file,** as the ticket says. One wrong name loses a packed yard,
  whose scans may be gone. So does `pack` of one new scan over the yard's stock file.
- **A scan with a stray first line isn't protected.** `draw -o` replaced one that began `scanner v2`.
- **A failing `draw -o` can replace the old drawing,** against the ticket's second "must hold". With
  the folder's sync and every later open failing, it exited with 2 and left the whole new drawing.

### Tried, with nothing found

- `draw -o` to the stock file by other names, to scans that begin with a byte-order mark, blank lines
  or a 3 MB comment, to a dangling link, a hard link, a name of 253 bytes, a name that isn't UTF-8 and
  a full device, under a limit on file size, and 40 at once to one name.
- A stock file that's cut short or piped from `pack`, the same scan twice, and odd spellings of a
  distance.
- 35,000 random scans, with flat, repeated and scattered points, and sizes and tolerances from 0.001 mm
  to 100 m. Each was refused for an overhang, or else packed, passed `check`, and was drawn and
  searched, with no panic or slow run.
- 10,000 random kerfs and cracks, some short, spiral or in bent logs. Only hairlines reached the bark
  beside them.
- Bent, rough, square, half-scanned and hollow logs, and stray points, against their known centers.
- Logs of up to 3 million points. The slowest took 42 seconds, with a kerf, a ridge and an identical
  ring every 1 mm. With a scanner's noise, logs like it took under 6.

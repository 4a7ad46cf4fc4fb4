// What `find` offers, and what it refuses.
import server/scenarios { CommandResult, read_file_bytes, run_command, write_file }
import ../made_up/even_logs { Even, Split }
import ../made_up/scan_text { octagon, text_of }
import ../main { refused, saved_bytes, with_shed_stock, with_stock, with_tool }

// Each ring is a distance, its middle's x and y, and its width.
fn log_of_octagons(heading: Str, rings: [[F64; 4]]) -> Text {
  "log {heading}\n"
    + rings
      .map(([distance, x, y, width]) => octagon(distance, width, x, y, face_percent: 50.0))
      .join("")
}

// An arch, a straight log with a neck that lay askew, an S bend, a log whose ends weren't scanned,
// and a crooked one that lay askew.
fn beam_yard() -> Text {
  [
    log_of_octagons("keyaki 1\nlength 4000\nstation 2000 梁の中央", [
      [0.0, 0.0, 0.0, 340.0],
      [1000.0, 0.0, 150.0, 330.0],
      [2000.0, 0.0, 200.0, 320.0],
      [3000.0, 0.0, 150.0, 310.0],
      [4000.0, 0.0, 0.0, 300.0],
    ]),
    log_of_octagons("sugi 2\nlength 6000", [
      [0.0, 0.0, 0.0, 400.0],
      [1000.0, 60.0, 0.0, 200.0],
      [2000.0, 120.0, 0.0, 380.0],
      [5000.0, 300.0, 0.0, 360.0],
      [6000.0, 360.0, 0.0, 280.0],
    ]),
    log_of_octagons("松 3\nlength 4000", [
      [0.0, 0.0, 0.0, 260.0],
      [1000.0, 0.0, 160.0, 260.0],
      [2000.0, 0.0, 0.0, 260.0],
      [3000.0, 0.0, -100.0, 260.0],
      [4000.0, 0.0, 0.0, 260.0],
    ]),
    log_of_octagons("hinoki 4\nlength 4500", [
      [105.5, 0.0, 0.0, 300.0],
      [2000.0, 0.0, 0.0, 300.0],
      [3900.0, 0.0, 0.0, 300.0],
    ]),
    log_of_octagons("kuri 5\nlength 4000", [
      [0.0, 0.0, 0.0, 300.0],
      [1000.0, 380.0, 30.0, 300.0],
      [2000.0, 700.0, 0.0, 300.0],
      [3000.0, 880.0, 0.0, 300.0],
      [4000.0, 1000.0, 0.0, 300.0],
    ]),
  ].join("")
}

fn with_beam_yard(scene: fn()) {
  with_tool(() => {
    write_file("yard", beam_yard())
    packing = run_command("pack yard -o stock")
    expect packing.exit_code == 0 and packing.stdout == ""
    write_file("yard", "")  // A search needs no scans.
    before = read_file_bytes("stock")
    scene()
    expect read_file_bytes("stock") == before
  })
}

fn found(lines: [Str]) -> CommandResult { CommandResult { stdout: lines.join("\n") + "\n" } }

test "a search offers one piece of each log, from the thinnest to the thickest" with scenarios {
  with_beam_yard(() => {
    expect run_command("find stock 4000 250") == found([
      "松 3\t0 to 4000\tdiameter 260\trise 160\twander 100",
      "sugi 2\t2000 to 6000\tdiameter 280\trise 0\twander 0",
      "keyaki 1\t0 to 4000\tdiameter 300\trise 200\twander 0",
      "kuri 5\t0 to 4000\tdiameter 300\trise 194\twander 30",
    ])

    expect run_command("find stock 2000 260") == found([
      "松 3\t0 to 2000\tdiameter 260\trise 160\twander 0",
      "sugi 2\t4000 to 6000\tdiameter 280\trise 0\twander 0",
      "hinoki 4\t105.5 to 2105.5\tdiameter 300\trise 0\twander 0",
      "kuri 5\t0 to 2000\tdiameter 300\trise 41\twander 0",
      "keyaki 1\t0 to 2000\tdiameter 320\trise 50\twander 0",
    ])
  })
}

test "a search keeps to its limits on rise and wander" with scenarios {
  with_beam_yard(() => {
    expect run_command("find stock 3000 300 --max-rise 0") == found([
      "hinoki 4\t105.5 to 3105.5\tdiameter 300\trise 0\twander 0",
      "sugi 2\t2000 to 5000\tdiameter 360\trise 0\twander 0",
    ])

    expect run_command("find stock 4000 0 --min-rise 160 --max-rise 194 --max-wander 30")
      == found(["kuri 5\t0 to 4000\tdiameter 300\trise 194\twander 30"])

    expect run_command("find stock 2500 300 --min-rise 100")
      == found(["kuri 5\t850 to 3350\tdiameter 300\trise 100\twander 9"])
  })
}

test "a straight log isn't offered as an arch, and an arch is offered with its own rise"
    with scenarios {
  split = Split { width: 50, depth_percent: 92 }
  hewn = Even { outline: :hewn(30) }
  split_open = Even { outline: :split(split), thickness: 500, point_count: 360, seed: 4 }
  arched = Even { outline: :hewn(20), rise: 60, rise_degrees: 90, ring_gap: 500 }
  yard = text_of("log hewn 1", hewn.scan())
    + text_of("背割り 7", split_open.scan())
    + text_of("taiko 2", arched.scan())
  with_tool(() => {
    write_file("yard.scan", yard)
    for _ in 0..2 {
      expect run_command("pack yard.scan -o yard.stock").exit_code == 0
    }

    for asked in ["1000 100 --min-rise 5", "2000 50 --min-rise 65", "2000 50 --max-rise 55"] {
      expect run_command("find yard.stock {asked}") == refused("no log has such a piece")
    }

    expect run_command("find yard.stock 2000 50").stdout.starts_with("taiko 2\t")
    expect run_command("check yard.stock yard.scan")
      == CommandResult { stdout: "log hewn 1\tok\n背割り 7\tok\ntaiko 2\tok\n" }
  })
}

test "a search that finds nothing says so, however much is asked" with scenarios {
  with_beam_yard(() => {
    most = "9223372036854775.807"
    for asked in ["4000 300.1", "{most} 0", "1 {most}", "1 0 --min-rise {most}"] {
      expect run_command("find stock {asked}") == refused("no log has such a piece")
    }
  })
}

test "a search's limit isn't rounded, though the rise is" with scenarios {
  with_beam_yard(() => {
    expect run_command("find stock 4000 0 --min-rise 193.999 --max-rise 199.999")
      == found(["kuri 5\t0 to 4000\tdiameter 300\trise 194\twander 30"])
    expect run_command("find stock 4000 0 --min-rise 194.001 --max-rise 199.999").exit_code == 1
  })
}

test "a search with a wrong number is a wrong option" with scenarios {
  with_beam_yard(() => {
    for asked in [
      "3000 250 --min-rise 120 --max-rise 100",
      "0 250",
      "-1 250",
      "3000 -0.001",
      "3000 250 --min-rise -1",
      "3000 250 --max-rise -1",
      "3000 250 --max-wander -1",
      "3000.0004 250",
      "3000 thick",
      "3000",
    ] {
      searching = run_command("find stock {asked}")
      expect searching.exit_code == 2 and searching.stdout == ""
    }
  })
}

test "a search treats a missing or damaged stock file as a listing does" with scenarios {
  with_stock(() => {
    write_file("part", saved_bytes("stock")[..50])
    for file in ["missing", "pine", "part"] {
      expect run_command("find {file} 100 0") == run_command("list {file}")
    }
  })
}

test "a rise of 10.5 counts as 11, so a limit of 10.9 refuses it" with scenarios {
  with_shed_stock(() => {
    expect run_command("find yard.stock 2000 250 --max-rise 10.9")
      == found(["-7 sugi\t100 to 2100\tdiameter 277.1\trise 0\twander 0"])
  })
}

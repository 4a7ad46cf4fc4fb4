// What `diameter` prints.
import server/scenarios { CommandResult, run_command, write_file }
import ../made_up/scan_text { text_of }
import ../made_up/trees { Knot, Tree }
import ../main { refused, with_shed_stock, with_stock, with_tool }
import ../plain_measure
import ../units { Millimeters }

// From the text of a scan to the printed number, against a measurement that shares no code with it.
test "printed diameters are cautious, and waste no more than twice the tolerance" (seed: u8)
    with scenarios {
  hollow = Knot { distance: 30.0, angle: F64(seed), size: 25.0, height: -40.0 }
  tree = Tree { ring_count: 8, point_count: 24, taper: 9.0, noise: 1.0, knots: [hollow] }
  scan = tree.scan(seed)
  measured = scan.rings.map(ring => (plain_measure.diameter(ring.points) / 100.0).floor() * 100.0)
  with_tool(() => {
    write_file("scan", text_of("a", scan))
    expect run_command("pack scan -o stock").exit_code == 0
    distances = List.filled_by(15, i => "{5 * i}").join(" ")
    lines = run_command("diameter stock a {distances}").stdout.lines()
    expect lines.size == 15
    for i, line in lines {
      told = F64((Millimeters.read(line.cut('\t').1 else "") else panic("it's a number")).units)
      expect told <= min(measured[i / 2], measured[(i + 1) / 2])
      if i % 2 == 0 { expect told >= measured[i / 2] - 4000.0 }
    }
  })
}

// The rings are narrowest across their slanted sides: 210, 196 and 182 times the square root of 2.
test "diameters are told at the landmarks, or at any distance that's asked for" with scenarios {
  with_stock(() => {
    expect run_command("diameter stock '欅 12'")
      == CommandResult { stdout: "100\t296.9\n900.5\t257.3\tほぞ  A\n1100\t257.3\n" }
    expect run_command("diameter stock '欅 12' 600 100.001 600.001").stdout
      == "600\t277.1\n100.001\t277.1\n600.001\t257.3\n"
  })
}

test "a diameter beyond the scanned rings says so" with scenarios {
  with_stock(() => {
    expect run_command("diameter stock '欅 12' 0 1200.125").stdout == """
      0\t296.9\t(not scanned; this is the ring at 100)
      1200.125\t257.3\t(not scanned; this is the ring at 1100)

      """
  })
}

test "there's no diameter off the log, or for a log that isn't there" with scenarios {
  with_stock(() => {
    distance = each("-1", "500.001")
    expect run_command("diameter stock pine 0 {distance}")
      == refused("{distance} isn't on log pine, which runs from 0 to 500")
    expect run_command("diameter stock oak") == refused("stock: no log is labeled oak")
  })
}

test "a distance that's finer than a micrometer is refused, and not rounded onto a ring"
    with scenarios {
  with_stock(() => {
    asking = run_command("diameter stock '欅 12' 100.0004")
    expect asking.exit_code == 2 and asking.stdout == ""
  })
}

test "diameters are told for a label with a dash, and none if one distance is off the log"
    with scenarios {
  with_shed_stock(() => {
    expect run_command("diameter yard.stock -- '-7 sugi'")
      == CommandResult { stdout: "100\t296.9\n450\t277.1\n2450.5\t277.1\tほぞ  A\n2900\t277.1\n" }
    expect run_command("diameter yard.stock 'bow 8' 0 2000.001")
      == refused("2000.001 isn't on log bow 8, which runs from 0 to 2000")
  })
}

// Logs with cracks, kerfs, steps and knots, from `pack` to `check`.
import server/scenarios { CommandResult, run_command, write_file }
import ../made_up/short_scans {
  bark_again, hinoki_8, matsu_2, matsu_5, sewari_3, sewari_9, sugi_4, sugi_5,
}
import ../main { with_tool }

// A log that's sawn on two sides. Each ring has a crack in its top, a little to one side.
fn cracked_hinoki() -> Text {
  outline = "100 0,100 39,100 75,100 106,75 130,39 145,-39 145,-75 130,-100 106,-100 75,-100 39,"
    + "-100 0,-100 -39,-100 -75,-100 -106,-75 -130,-39 -145,0 -150,39 -145,75 -130,100 -106,"
    + "100 -75,100 -39,"
  var text = "log hinoki 7\nlength 400\nstation 150 tenon\n"
  for i, x in ["-0.5", "-0.25", "0", "0.5", "0.25"] {
    text.add("ring {100 * i}\n{outline.replace(",", "\n")}{x} 150\n{x} 140\n")
  }

  text
}

test "a log with a wandering crack packs, and is still checked point by point" with scenarios {
  with_tool(() => {
    write_file("checked", cracked_hinoki())
    write_file("moved", cracked_hinoki().replace("ring 200\n100 0\n", "ring 200\n130 0\n"))
    packing = run_command("pack checked -o stock")
    expect packing.exit_code == 0 and packing.stdout == ""
    expect run_command("check stock checked") == CommandResult { stdout: "hinoki 7\tok\n" }
    expect run_command("diameter stock 'hinoki 7'")
      == CommandResult { stdout: "0\t200\n150\t200\ttenon\n400\t200\n" }
    expect run_command("check stock moved") == CommandResult {
      exit_code: 1,
      stdout: "hinoki 7\tthe point 130 0 of the ring at 200 is out of tolerance\n",
      stderr: "timber: 1 log failed the check\n",
    }
  })
}

// A round log. Each ring has a step in its bark, a little above or below the x axis.
fn stepped_keyaki() -> Text {
  outline = "193 52,173 100,141 141,100 173,52 193,0 200,-52 193,-100 173,-141 141,-173 100,"
    + "-193 52,-200 0,-193 -52,-173 -100,-141 -141,-100 -173,-52 -193,0 -200,52 -193,100 -173,"
    + "141 -141,173 -100,193 -52,"
  var text = "log 欅 12\nlength 200\n"
  for i, y in [1, -1, 2, -2, 0] {
    text.add("ring {50 * i}\n200 {y}\n{outline.replace(",", "\n")}180 {y}\n")
  }

  text
}

test "a log with a step in its bark packs with the rest of the yard" with scenarios {
  with_tool(() => {
    corners = "60 50\n-60 50\n-60 -50\n60 -50\n"
    write_file("pole", "log pole\nlength 1000\nring 0\n{corners}ring 1000\n{corners}")
    write_file("bark", stepped_keyaki())
    packing = run_command("pack pole bark -o stock -t 8")
    expect packing.exit_code == 0 and packing.stdout == ""
    expect run_command("check stock pole bark") == CommandResult { stdout: "pole\tok\n欅 12\tok\n" }
    expect run_command("diameter stock pole 500") == CommandResult { stdout: "500\t100\n" }
  })
}

test "logs with rough bark or a kerf pass the check, and keep their diameters" with scenarios {
  with_tool(() => {
    write_file("bark", sugi_4 + sugi_5)
    write_file("kerf", sewari_9)
    packing = run_command("pack bark kerf -o stock")
    expect packing.exit_code == 0 and packing.stdout == ""
    expect run_command("check stock bark kerf")
      == CommandResult { stdout: "sugi 4\tok\nsugi 5\tok\n背割り 9\tok\n" }
    expect run_command("diameter stock 'sugi 5' 29") == CommandResult { stdout: "29\t285.2\n" }
  })
}

test "a knot and a hollow of one point each are kept in the stock" with scenarios {
  with_tool(() => {
    write_file("knot", matsu_2(190, -120))
    packing = run_command("pack knot -o stock")
    expect packing.exit_code == 0 and packing.stdout == ""
    expect run_command("check stock knot") == CommandResult { stdout: "matsu 2\tok\n" }
    (smoothed, x) = each((matsu_2(150, -120), 150), (matsu_2(190, -150), -150))
    write_file("smoothed", smoothed)
    expect run_command("check stock smoothed") == CommandResult {
      exit_code: 1,
      stdout: "matsu 2\tthe point {x} 0 of the ring at 50 is out of tolerance\n",
      stderr: "timber: 1 log failed the check\n",
    }
  })
}

fn with_seasoned_stock(scene: fn()) {
  with_tool(() => {
    write_file("yard", sewari_3 + hinoki_8 + matsu_5(true))
    packing = run_command("pack yard -o stock")
    expect packing.exit_code == 0 and packing.stdout == ""
    scene()
  })
}

test "a kerf and a crack keep their points and diameters, and so does a knot beside them"
    with scenarios {
  with_seasoned_stock(() => {
    expect run_command("check stock yard")
      == CommandResult { stdout: "背割り 3\tok\nhinoki 8\tok\nmatsu 5\tok\n" }
    expect run_command("diameter stock '背割り 3' 0 25 50 100")
      == CommandResult { stdout: "0\t210\n25\t210\n50\t210\n100\t210\n" }
    expect run_command("draw stock 'matsu 5' 50").stdout.contains(`<polygon class="knot"`)
    write_file("no-knot", matsu_5(false))
    checking = run_command("check stock no-knot")
    expect checking.exit_code == 1
    expect checking.stdout
      == "matsu 5\tthe point 80.6 126.5 of the ring at 50 is out of tolerance\n"
  })
}

test "the bark beside a kerf or a crack has no knots, and passes a second scan" with scenarios {
  with_seasoned_stock(() => {
    write_file("kerfed", bark_again("背割り 3", "13.1 149.4,0 150,-13.1 149.4,"))
    write_file("cracked", bark_again("hinoki 8", "-144.9 -38.8,-141 -51.3,-135.9 -63.4,"))
    expect run_command("check stock kerfed cracked")
      == CommandResult { stdout: "背割り 3\tok\nhinoki 8\tok\n" }
    for label in ["背割り 3", "hinoki 8"] {
      expect not run_command("draw stock '{label}' 50").stdout.contains(`<polygon class="knot"`)
    }
  })
}

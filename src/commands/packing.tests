// `pack` and `list`: what comes back from a scan, and what's refused or warned of.
import shlex
import server/scenarios { CommandResult, read_file_bytes, run_command, write_file }
import ../made_up/scan_text { spelled }
import ../main { bow_8, keyaki, pine, refused, saved_bytes, with_shed_stock, with_stock, with_tool }
import ../record { Label, StationName }
import ../units

test "labels, lengths and stations are listed as they were written" with scenarios {
  with_tool(() => {
    packing = run_command("pack keyaki pine -o stock --tolerance 1.5")
    size = saved_bytes("stock").size
    expect packing == CommandResult { stderr: "packed 2 logs of 40 points in {size} bytes\n" }
    expect run_command("list stock").stdout == """
      log 欅 12
        length 1200.125
        station 900.5 ほぞ  A
        station 100
        # 2 sections and 0 patches, within 1.5 mm
      log pine
        length 500
        # 2 sections and 0 patches, within 1.5 mm

      """
  })
}

data Written {
  label: Label,
  length: units.Distance,
  stations: List<(units.Distance, StationName)> where it.size <= 5,
}

type Yard = List<Written> where 1 <= it.size <= 3

test "any labels, lengths and stations come back, and a label finds its own log" (
  yard: Yard,
  is_crlf: Bool,
) with scenarios {
  logs = Map.of(yard, log => (log.label, log)).values()
  var scan = "", listed = List<Text>()
  for i, log in logs {
    scan.add("log {log.label}\nlength {spelled(log.length)}\n")
    listed.append(["log {log.label}", "  length {spelled(log.length).without_trailing_zeros()}"])
    for (distance, name) in log.stations {
      at = spelled(distance % (log.length + 1))
      scan.add("station {at} {name}\n")
      listed.push(
        "  station {at.without_trailing_zeros()}" + if name.is_empty() { "" } else { " {name}" }
      )
    }

    scan.add("ring 0\n0 0\n0 100\n{i + 1} 0\n{i + 1} 100\n")
  }

  with_tool(() => {
    write_file("yard", if is_crlf { scan.replace("\n", "\r\n") } else { scan })
    expect run_command("pack yard -o stock").exit_code == 0
    listing = run_command("list stock").stdout
    expect listing.lines().filter(line => not line.starts_with("  #")).join("\n")
      == listed.join("\n")
    for i, log in logs {
      expect run_command(shlex.join(["diameter", "stock", "--", log.label, "0"])).stdout
        == "0\t{i + 1}\n"
    }
  })
}

test "a pack that's refused leaves the old stock file" with scenarios {
  with_stock(() => {
    before = read_file_bytes("stock")
    write_file("bad", "{pine}1 x\n")
    write_file("empty", "")
    expect run_command("pack keyaki bad -o stock")
      == refused("bad:21: expected millimeters with at most 3 decimals, within 100 m of zero")
    expect run_command("pack pine pine -o stock") == refused("pine: a second log is labeled pine")
    expect run_command("pack empty -o stock") == refused("empty: it has no logs")
    expect run_command("pack pine missing -o stock")
      == CommandResult { exit_code: 2, stderr: "timber: \"missing\": no such file or folder\n" }
    expect run_command("pack pine -o stock -t " + each("0", "0.0001", "100001")).exit_code == 2
    expect read_file_bytes("stock") == before
  })
}

fn cut_short(file: Str) -> Text {
  "timber: {file}: the last line has no line break, so the scan may be cut short\n"
}

test "a scan with no last line break is packed and checked, with a warning" with scenarios {
  with_tool(() => {
    corners = "60 50\n-60 50\n-60 -50\n60 -50"
    write_file("pole.scan", "log pole\nlength 3000\nring 0\n{corners}\nring 1000\n{corners}")
    packing = run_command("pack pole.scan -o pole.stock")
    expect packing.exit_code == 0 and packing.stdout == ""
    expect packing.stderr.starts_with(cut_short("pole.scan") + "packed 1 log ")
    expect run_command("check pole.stock pole.scan")
      == CommandResult { stdout: "pole\tok\n", stderr: cut_short("pole.scan") }
    expect run_command("diameter pole.stock pole 1000 3000").stdout
      == "1000\t100\n3000\t100\t(not scanned; this is the ring at 1000)\n"
  })
}

test "wherever a scan breaks off, it's warned of just when it packs and ends mid-line"
    with scenarios {
  whole = "{pine}# The end.\n".replace("\n", each("\n", "\r\n"))
  with_tool(() => {
    for size in whole.size - 50..=whole.size {
      write_file("part", whole[..size])
      packing = run_command("pack keyaki part -o stock")
      is_warned = packing.exit_code == 0 and whole[size - 1] != '\n'
      expect packing.stderr.count("cut short") == Int(is_warned)
      expect packing.stderr.starts_with(cut_short("part")) == is_warned
    }
  })
}

test "the check warns once for each file, even if it fails" with scenarios {
  with_stock(() => {
    write_file("both", (keyaki + pine).trim_end())
    write_file("oak", pine.replace("pine", "oak").trim_end())
    checking = run_command("check stock both pine ./both oak")
    expect checking.exit_code == 1 and checking.stdout.count("\tok\n") == 5
    expect checking.stderr
      == cut_short("both") + cut_short("oak") + "timber: 1 log failed the check\n"
  })
}

test "a repeated label or too fine a number refuses a pack, and the old stock is still listed"
    with scenarios {
  with_shed_stock(() => {
    write_file("again.scan", bow_8)
    write_file("fine.scan", "log oak 9\nlength 500\nring 0\n100 0\n-50 86.6025\n-50 -87\n")
    expect run_command("pack yard.scan again.scan -o yard.stock")
      == refused("again.scan: a second log is labeled bow 8")
    expect run_command("pack fine.scan -o yard.stock")
      == refused("fine.scan:5: expected millimeters with at most 3 decimals, within 100 m of zero")
    expect run_command("list yard.stock") == CommandResult {
      stdout: """
        log -7 sugi
          length 3000.5
          station 2450.5 ほぞ  A
          station 450
          # 2 sections and 0 patches, within 4 mm
        log bow 8
          length 2000
          # 3 sections and 0 patches, within 4 mm

        """,
    }
  })
}

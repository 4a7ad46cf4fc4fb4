// `draw`, printed or saved. drawing.tests in the folder above looks at what's drawn.
import shlex
import server/scenarios {
  CommandResult, check_concurrent, main_host, read_file, read_file_bytes, run_command, write_file,
}
import ../main { printed_drawing, refused, saved_bytes, with_stock, with_tool }

test "a drawing has a section for each landmark, or each distance asked for" with scenarios {
  with_stock(() => {
    sheet = run_command("draw stock '欅 12'").stdout
    expect sheet.starts_with("<svg ") and sheet.ends_with("</svg>\n")
    expect sheet.count("cautious diameter") == 3 and sheet.contains("900.5 ほぞ  A")
    expect run_command("draw stock '欅 12' 600").stdout.contains("cautious diameter 277.1 mm")
    expect run_command("draw stock pine 501")
      == refused("501 isn't on log pine, which runs from 0 to 500")
  })
}

fn every_file() -> Map<Text, List<u8>> { main_host().edit_disk(disk => copy disk.files) }

test "a drawing is saved and drawn again, and never over its stock file" with scenarios {
  with_tool(() => {
    var scan = "log keyaki 1\nlength 1000\nstation 500 tenon\n"
    for (distance, top, bottom) in [(0, 140, -140), (500, 160, -100), (1000, 120, -120)] {
      scan.add("ring {distance}\n150 {top}\n-150 {top}\n-150 {bottom}\n150 {bottom}\n")
    }

    write_file("yard.scan", scan)
    expect run_command("pack yard.scan -o yard.stock").exit_code == 0
    before = read_file_bytes("yard.stock")

    expect run_command("draw yard.stock 'keyaki 1' 200 800 -o beam.svg") == CommandResult {}
    expect read_file("beam.svg") == printed_drawing("yard.stock 'keyaki 1' 200 800")
    expect run_command("list beam.svg") == refused("beam.svg: it isn't a stock file")
    expect run_command("draw yard.stock --out beam.svg 'keyaki 1'") == CommandResult {}
    expect read_file("beam.svg") == printed_drawing("yard.stock 'keyaki 1'")

    expect run_command("draw yard.stock 'keyaki 9' -o other.svg")
      == refused("yard.stock: no log is labeled keyaki 9")
    expect run_command("list other.svg")
      == CommandResult { exit_code: 2, stderr: "timber: \"other.svg\": no such file or folder\n" }

    expect run_command("draw yard.stock 'keyaki 1' -o ./yard.stock")
      == refused("./yard.stock: the drawing would replace the stock file")
    expect run_command("diameter yard.stock 'keyaki 1'")
      == CommandResult { stdout: "0\t280\n500\t260\ttenon\n1000\t240\n" }
    expect read_file_bytes("yard.stock") == before
  })
}

test "a draw's -o may come anywhere, and just the file that it names is written" with scenarios {
  with_stock(() => {
    var expected = every_file()
    expected["梁 1"] = printed_drawing("stock '欅 12' 600 100").into_bytes()
    var words = "stock,欅 12,600,100".split(',').list()
    at = each(0..=4)
    words.insert(at, "梁 1")
    words.insert(at, each("-o", "--out"))
    expect run_command("draw {shlex.join(words)}") == CommandResult {}
    expect every_file() == expected
  })
}

test "a drawing replaces a file that's empty or longer, or another stock file" with scenarios {
  with_stock(() => {
    sheet = printed_drawing("stock pine")
    write_file("beam", each("", sheet + sheet, "logs to saw\n"))
    expect run_command("pack pine -o other").exit_code == 0
    for name in ["beam", "other"] {
      expect run_command("draw stock pine -o {name}") == CommandResult {}
      expect read_file(name) == sheet
    }
  })
}

test "a draw that's refused says the same with -o, and changes no file" with scenarios {
  with_stock(() => {
    write_file("beam", "the old drawing")
    write_file("part", saved_bytes("stock")[..50])
    before = every_file()
    for asked in [
      "missing pine",
      "pine pine",
      "part pine",
      "stock oak",
      "stock pine 0 500.001",
      "stock pine -1",
      "stock pine 1.0004",
    ] {
      printing = run_command("draw {asked}")
      expect printing.exit_code != 0
      for name in ["beam", "new", "stock", "keyaki", "shed/new"] {
        expect run_command("draw {asked} -o {name}") == printing
        expect every_file() == before
      }
    }
  })
}

test "a drawing that can't be written says why, and changes no file" with scenarios {
  with_stock(() => {
    write_file("beam", "the old drawing")
    write_file("locked", "the old drawing")
    main_host().edit_disk(disk => {
      disk.denied = ["locked"]
      disk.free_bytes = 100
    })

    before = every_file()
    for (name, why) in [
      ("shed/new", "no such file or folder"),
      ("locked", "access is denied"),
      ("beam", "the disk is full"),
      ("new", "the disk is full"),
    ] {
      expect run_command("draw stock pine -o {name}")
        == CommandResult { exit_code: 2, stderr: "timber: \"{name}\": {why}\n" }
      expect every_file() == before
    }

    expect not main_host().edit_disk(disk => disk.is_folder("shed"))
  })
}

test "of two drawings that are saved under one name at once, one is kept whole" with scenarios {
  with_stock(() => check_concurrent("draw stock pine 0 -o beam", "draw stock '欅 12' -o beam"))
}

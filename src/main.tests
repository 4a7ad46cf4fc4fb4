// These tests run the real main on a simulated machine.
import shlex
import server/scenarios { CommandResult, check_all_or_nothing, check_concurrent, power_loss }
import server/scenarios { main_host, read_file, read_file_bytes, run_command, write_file }
import ./made_up/even_logs { Even, Split }
import ./made_up/scan_text { octagon, spelled, text_of }
import ./made_up/short_scans {
  bark_again, hinoki_8, matsu_2, matsu_5, sewari_3, sewari_9, sugi_4, sugi_5,
}
import ./made_up/trees { Knot, Tree }
import ./plain_measure
import ./record { Label, StationName }

const keyaki = "log 欅 12\nlength 1200.125\nstation 900.5 ほぞ  A\nstation 100\n"
  + octagon(100.0, 300.0)
  + octagon(600.0, 280.0)
  + octagon(1100.0, 260.0)

const pine = "log pine\nlength 500\n" + octagon(0.0, 200.0) + octagon(500.0, 200.0)

fn with_tool(scene: fn()) {
  scenarios.run(main, autostart: false, files: [("keyaki", keyaki), ("pine", pine)], scene)
}

fn with_stock(scene: fn()) {
  with_tool(() => {
    expect run_command("pack keyaki pine -o stock").exit_code == 0
    scene()
  })
}

fn saved_bytes(name: Str) -> List<u8> { read_file_bytes(name) else panic("it was saved") }

fn refused(message: Str) -> CommandResult {
  CommandResult { exit_code: 1, stderr: "timber: {message}\n" }
}

test "labels, lengths and stations are listed as they were written" with scenarios {
  with_tool(() => {
    packing = run_command("pack keyaki pine -o stock --tolerance 1.5")
    size = saved_bytes("stock").size
    expect packing == CommandResult { stderr: "packed 2 logs of 40 points in {size} bytes\n" }
    expect run_command("list stock").stdout == """
      log 欅 12
        length 1200.125
        station 900.5 ほぞ  A
        station 100
        # 2 sections and 0 patches, within 1.5 mm
      log pine
        length 500
        # 2 sections and 0 patches, within 1.5 mm

      """
  })
}

data Written {
  label: Label,
  length: units.Distance,
  stations: List<(units.Distance, StationName)> where it.size <= 5,
}

type Yard = List<Written> where 1 <= it.size <= 3

test "any labels, lengths and stations come back, and a label finds its own log" (
  yard: Yard,
  is_crlf: Bool,
) with scenarios {
  logs = Map.of(yard, log => (log.label, log)).values()
  var scan = "", listed = List<Text>()
  for i, log in logs {
    scan.add("log {log.label}\nlength {spelled(log.length)}\n")
    listed.append(["log {log.label}", "  length {spelled(log.length).without_trailing_zeros()}"])
    for (distance, name) in log.stations {
      at = spelled(distance % (log.length + 1))
      scan.add("station {at} {name}\n")
      listed.push(
        "  station {at.without_trailing_zeros()}" + if name.is_empty() { "" } else { " {name}" }
      )
    }

    scan.add("ring 0\n0 0\n0 100\n{i + 1} 0\n{i + 1} 100\n")
  }

  with_tool(() => {
    write_file("yard", if is_crlf { scan.replace("\n", "\r\n") } else { scan })
    expect run_command("pack yard -o stock").exit_code == 0
    listing = run_command("list stock").stdout
    expect listing.lines().filter(line => not line.starts_with("  #")).join("\n")
      == listed.join("\n")
    for i, log in logs {
      expect run_command(shlex.join(["diameter", "stock", "--", log.label, "0"])).stdout
        == "0\t{i + 1}\n"
    }
  })
}

// From the text of a scan to the printed number, against a measurement that shares no code with it.
test "printed diameters are cautious, and waste no more than twice the tolerance" (seed: u8)
    with scenarios {
  hollow = Knot { distance: 30.0, angle: F64(seed), size: 25.0, height: -40.0 }
  tree = Tree { ring_count: 8, point_count: 24, taper: 9.0, noise: 1.0, knots: [hollow] }
  scan = tree.scan(seed)
  measured = scan.rings.map(ring => (plain_measure.diameter(ring.points) / 100.0).floor() * 100.0)
  with_tool(() => {
    write_file("scan", text_of("a", scan))
    expect run_command("pack scan -o stock").exit_code == 0
    distances = List.filled_by(15, i => "{5 * i}").join(" ")
    lines = run_command("diameter stock a {distances}").stdout.lines()
    expect lines.size == 15
    for i, line in lines {
      told = F64((Millimeters.read(line.cut('\t').1 else "") else panic("it's a number")).units)
      expect told <= min(measured[i / 2], measured[(i + 1) / 2])
      if i % 2 == 0 { expect told >= measured[i / 2] - 4000.0 }
    }
  })
}

test "a pack that's refused leaves the old stock file" with scenarios {
  with_stock(() => {
    before = read_file_bytes("stock")
    write_file("bad", "{pine}1 x\n")
    write_file("empty", "")
    expect run_command("pack keyaki bad -o stock")
      == refused("bad:21: expected millimeters with at most 3 decimals, within 100 m of zero")
    expect run_command("pack pine pine -o stock") == refused("pine: a second log is labeled pine")
    expect run_command("pack empty -o stock") == refused("empty: it has no logs")
    expect run_command("pack pine missing -o stock")
      == CommandResult { exit_code: 2, stderr: "timber: \"missing\": no such file or folder\n" }
    expect run_command("pack pine -o stock -t " + each("0", "0.0001", "100001")).exit_code == 2
    expect read_file_bytes("stock") == before
  })
}

fn cut_short(file: Str) -> Text {
  "timber: {file}: the last line has no line break, so the scan may be cut short\n"
}

test "a scan with no last line break is packed and checked, with a warning" with scenarios {
  with_tool(() => {
    corners = "60 50\n-60 50\n-60 -50\n60 -50"
    write_file("pole.scan", "log pole\nlength 3000\nring 0\n{corners}\nring 1000\n{corners}")
    packing = run_command("pack pole.scan -o pole.stock")
    expect packing.exit_code == 0 and packing.stdout == ""
    expect packing.stderr.starts_with(cut_short("pole.scan") + "packed 1 log ")
    expect run_command("check pole.stock pole.scan")
      == CommandResult { stdout: "pole\tok\n", stderr: cut_short("pole.scan") }
    expect run_command("diameter pole.stock pole 1000 3000").stdout
      == "1000\t100\n3000\t100\t(not scanned; this is the ring at 1000)\n"
  })
}

test "wherever a scan is cut, it's warned of just when it packs and ends mid-line" with scenarios {
  whole = "{pine}# The end.\n".replace("\n", each("\n", "\r\n"))
  with_tool(() => {
    for size in whole.size - 50..=whole.size {
      write_file("part", whole[..size])
      packing = run_command("pack keyaki part -o stock")
      is_warned = packing.exit_code == 0 and whole[size - 1] != '\n'
      expect packing.stderr.count("cut short") == Int(is_warned)
      expect packing.stderr.starts_with(cut_short("part")) == is_warned
    }
  })
}

test "the check warns once for each file, even if it fails" with scenarios {
  with_stock(() => {
    write_file("both", (keyaki + pine).trim_end())
    write_file("oak", pine.replace("pine", "oak").trim_end())
    checking = run_command("check stock both pine ./both oak")
    expect checking.exit_code == 1 and checking.stdout.count("\tok\n") == 5
    expect checking.stderr
      == cut_short("both") + cut_short("oak") + "timber: 1 log failed the check\n"
  })
}

test "a scan is never written over" with scenarios {
  with_tool(() => {
    expect run_command("pack keyaki pine -o ./pine")
      == refused("./pine: the stock file would replace a scan")
    expect read_file("pine") == pine
  })
}

// The shell makes this of `pack -o *.scan`, when the stock file's name is forgotten.
test "nor is a scan that isn't being packed" with scenarios {
  with_tool(() => {
    expect run_command("pack -o keyaki pine")
      == refused("keyaki: the stock file would replace a scan")
    expect read_file("keyaki") == keyaki
  })
}

// What a scan may have before its first log.
table Opening | text: Str {
  blank       | " \t\n"
  comment     | "# From the north shed.\n"
  indented    | "  #TMBR\n"
}

test "no pack or drawing changes a scan, however that begins and whatever is packed" (
  openings: List<Opening>,
  label: Label,
  has_byte_order_mark: Bool,
  is_crlf: Bool,
) with scenarios {
  lines = openings.map(opening => opening.text).join("") + pine.replace("pine", label)
  scan = (if has_byte_order_mark { "\u{feff}" } else { "" })
    + lines.replace("\n", if is_crlf { "\r\n" } else { "\n" })
  with_tool(() => {
    write_file("scan", scan)
    expect run_command("pack scan -o stock").exit_code == 0
    expect run_command(shlex.join(["draw", "stock", "-o", "scan", "--", label]))
      == refused("scan: the drawing would replace a scan")
    for inputs in ["keyaki", "scan", "keyaki scan"] {
      expect run_command("pack {inputs} -o scan")
        == refused("scan: the stock file would replace a scan")
      expect read_file("scan") == scan
    }
  })
}

// With a byte-order mark.
fn utf16(text: Str, is_big_endian: Bool) -> List<u8> {
  var code_units = List<u16>(), bytes = List<u8>()
  code_units.extend_utf16("\u{feff}{text}")
  for unit in code_units {
    if is_big_endian { bytes.put_be16(unit) } else { bytes.put_le16(unit) }
  }

  bytes
}

fn expect_kept_as_scan(bytes: [u8]) {
  write_file("scan", bytes)
  expect run_command("pack keyaki -o scan") == refused("scan: the stock file would replace a scan")
  expect run_command("draw stock pine -o scan") == refused("scan: the drawing would replace a scan")
  expect read_file_bytes("scan") == bytes
}

test "a scan that needs mending isn't written over, and still isn't packed" with scenarios {
  pole = "pole\nlength 100\nring 0\n50 50\n-50 50\n-50 -50\n50 -50\n"
  scan = each(
    concat(["scanner v2\nlog {pole}"]),
    concat(["log\t{pole}"]),
    concat(["log\u{3000}{pole}"]),
    utf16("log {pole}", false),
    utf16("log {pole}", true),
  )

  with_stock(() => {
    expect_kept_as_scan(scan)
    expect run_command("pack scan -o stock")
      == refused("scan:1: expected a line such as `log LABEL` first")
  })
}

// In UTF-16, one byte of 上 is a line feed's, and so are two bytes across ਊ一ਊ.
table Line   | text: Str        | names_log: Bool {
  spaced     | "log pine"       | true
  tabbed     | "log\tpine"      | true
  full_width | "log\u{3000}松"  | true
  unlabeled  | "log "           | true
  bare       | "log"            | false
  plural     | "logs to saw"    | false
  comma      | "log、松"        | false
  capital    | "Log pine"       | false
  indented   | " log pine"      | false
  inside     | "上log ਊ一ਊlog " | false
  empty      | ""               | false
}

type Strays = Int where 0 <= it <= 22
type Encoded = utf8 | marked_utf8 | little_endian | big_endian

fn Encoded.bytes(self, text: Str) -> List<u8> {
  match self {
    :utf8 => concat([text])
    :marked_utf8 => concat(["\u{feff}", text])
    :little_endian => utf16(text, false)
    :big_endian => utf16(text, true)
  }
}

test "a file is kept just when one of its first 20 lines names a log, in any encoding" (
  strays: Strays,
  rest: List<Line>,
  encoded: Encoded,
  is_crlf: Bool,
) with scenarios {
  // A file that opens with a bare or an indented `log` is a scan by the rule of the test above.
  if strays == 0 and not (rest.first() is some(first) and first.names_log) { return }
  lines = List.filled(strays, Text("TMBR 上")) + rest.map(line => Text(line.text))
  bytes = encoded.bytes(lines.join(if is_crlf { "\r\n" } else { "\n" }))
  with_stock(() => {
    if rest.first_items(max(20 - strays, 0)).any(line => line.names_log) {
      return expect_kept_as_scan(bytes)
    }

    for command in ["pack keyaki", "draw stock pine"] {
      write_file("notes", bytes)
      expect run_command("{command} -o notes").exit_code == 0
    }
  })
}

test "the 20th line counts and the 21st doesn't, however long the others are" with scenarios {
  strays = each(19, 20)
  bytes = each(Encoded.all).bytes(("上".repeat(each(1, 3000)) + "\n").repeat(strays) + pine)
  with_stock(() => {
    write_file("scan", bytes)
    expect run_command("pack keyaki -o scan").exit_code == Int(strays == 19)
  })
}

// A stock file has a text's size before it, and the sizes 10 and 1,280 end in a line feed's byte.
test "a stock file or a drawing is never taken for a scan, whatever its names" (rest: StationName)
    with scenarios {
  size = each(0, 10, 1280)
  name = "log {rest}".first_bytes(if size > 0 { size } else { 5000 })
  label = name + "x".repeat(max(size - name.size, 0))
  with_tool(() => {
    write_file("scan", pine.replace("pine\nlength 500", "{label}\nlength 500\nstation 9 {label}"))
    for _ in 0..2 {
      expect run_command("pack scan -o stock").exit_code == 0
      expect run_command(shlex.join(["draw", "stock", label, "-o", "beam"])).exit_code == 0
    }

    expect run_command("pack scan -o beam").exit_code == 0
    expect run_command(shlex.join(["draw", "stock", label, "-o", "beam"])).exit_code == 0
  })
}

test "a stock file is replaced, even if it's damaged or empty" with scenarios {
  with_stock(() => {
    sound = saved_bytes("stock")
    write_file("stock", each(sound[..], sound[..50], sound[1..], sound[..0]))
    expect run_command("pack pine -o stock").exit_code == 0
    expect run_command("check stock pine") == CommandResult { stdout: "pine\tok\n" }
  })
}

// The two commands that save a file, as they're run here to save one that's named out.
table Saver | command: Str               | what: Str {
  packing   | "pack pine -o out"         | "stock"
  drawing   | "draw stock pine 0 -o out" | "drawing"
}

// `before` is the old file, if there is one. `whole` and `summary` are what a sound disk gets the
// command to save and to say.
data Save { saver: Saver, before: List<u8>?, whole: List<u8>, summary: Text }

// Tries both commands, with and without an old file.
fn with_each_save(scene: fn(Save)) {
  with_stock(() => {
    saver = each(Saver.all)
    if each(true, false) {
      write_file(
        "out",
        if saver is :packing { saved_bytes("stock") } else { concat(["the old drawing"]) },
      )
    }

    (whole, summary) = match saver {
      :packing => {
        packing = run_command("pack pine -o new")
        expect packing.exit_code == 0
        (saved_bytes("new"), packing.stderr)
      }
      :drawing => (printed_drawing("stock pine 0").into_bytes(), Text(""))
    }

    scene(Save { saver, before: read_file_bytes("out"), whole, summary })
  })
}

// This takes any exit code of 0 to outlast a power cut, even with a warning that it may not. So the
// disk's errors are left to the tests below.
test "after a kill or a power cut, a stock file or a drawing is the old one or the new one"
    with scenarios {
  with_each_save(tried => {
    reads: List<Text> = if tried.saver is :packing { ["list out"] } else { [] }
    check_all_or_nothing(tried.saver.command, reads: reads, except: [:error])
  })
}

test "whatever fails, a stock file or a drawing is whole, and lasts if it was saved with no warning"
    with scenarios {
  with_each_save(tried => {
    outcome = simulate(() => run_command(tried.saver.command))
    power_loss()
    is_promised = outcome.exit_code == 0 and not outcome.stderr.contains("may not outlast")
    after = read_file_bytes("out")
    expect after == tried.whole or (after == tried.before and not is_promised)
  })
}

test "wherever the disk fails, a pack or a draw saves its whole file or fails and changes nothing"
    with scenarios {
  with_each_save(tried => {
    failing: List<Int> = [each(0..10), each(0..10)]
    main_host().edit_disk(disk => { disk.failing_changes = failing })
    outcome = run_command(tried.saver.command)
    if outcome.exit_code == 0 {
      expect read_file_bytes("out") == tried.whole
    } else {
      expect outcome.exit_code == 2 and read_file_bytes("out") == tried.before
    }
  })
}

// The first sync is the file's, and the second its folder's.
test "a disk that stops syncing fails a pack or a draw, or is warned of if the file is in place"
    with scenarios {
  with_each_save(tried => {
    trouble = "timber: \"out\": the system reported an error"
    warning = "{trouble}; the {tried.saver.what} is saved, but may not outlast a power cut\n"
    (syncs, expected) = each(
      (0, CommandResult { exit_code: 2, stderr: "{trouble}\n" }),
      (1, CommandResult { stderr: warning + tried.summary }),
      (2, CommandResult { stderr: tried.summary }),
    )

    main_host().edit_disk(disk => { disk.syncs_before_failure = syncs })
    expect run_command(tried.saver.command) == expected
    expect read_file_bytes("out") == if syncs == 0 { tried.before } else { tried.whole }
  })
}

test "a file that isn't sound stock is refused" with scenarios {
  with_stock(() => {
    expect run_command("list pine") == refused("pine: it isn't a stock file")
    write_file("stock", saved_bytes("stock")[..50])
    expect run_command("list stock") == refused("stock: it's damaged or incomplete")
  })
}

// Writes the logs of several scans to one stock file, as another program might join them.
fn write_joined_stock(scans: [Text]) {
  logs = scans.flat_map(scan => {
    write_file("part", scan)
    expect run_command("pack part -o stock").exit_code == 0
    stock.decode(saved_bytes("stock"))
  })

  write_file("stock", stock.encode(logs))
}

test "the check doesn't pass a stock in which a thicker log has the same label" with scenarios {
  with_tool(() => {
    write_joined_stock([keyaki.replace("欅 12", "pine"), pine])
    expect run_command("check stock pine") == refused("stock: a second log is labeled pine")
  })
}

test "every command refuses a stock just when a label is repeated" with scenarios {
  labels = [each("pine", "oak"), "pine", each("pine", "oak", "Pine")]
  with_tool(() => {
    write_joined_stock(labels.map(label => pine.replace("pine", label)))
    for command in [
      "list stock",
      "diameter stock pine",
      "draw stock pine",
      "check stock pine",
      "find stock 100 0",
    ] {
      expect run_command(command).exit_code == if Set.of(labels).size == 3 { 0 } else { 1 }
    }
  })
}

// The rings are narrowest across their slanted sides: 210, 196 and 182 times the square root of 2.
test "diameters at the landmarks, and at any distance" with scenarios {
  with_stock(() => {
    expect run_command("diameter stock '欅 12'")
      == CommandResult { stdout: "100\t296.9\n900.5\t257.3\tほぞ  A\n1100\t257.3\n" }
    expect run_command("diameter stock '欅 12' 600 100.001 600.001").stdout
      == "600\t277.1\n100.001\t277.1\n600.001\t257.3\n"
  })
}

test "a diameter beyond the scanned rings says so" with scenarios {
  with_stock(() => {
    expect run_command("diameter stock '欅 12' 0 1200.125").stdout == """
      0\t296.9\t(not scanned; this is the ring at 100)
      1200.125\t257.3\t(not scanned; this is the ring at 1100)

      """
  })
}

test "there's no diameter off the log, or for a log that isn't there" with scenarios {
  with_stock(() => {
    distance = each("-1", "500.001")
    expect run_command("diameter stock pine 0 {distance}")
      == refused("{distance} isn't on log pine, which runs from 0 to 500")
    expect run_command("diameter stock oak") == refused("stock: no log is labeled oak")
  })
}

test "a distance that's finer than a micrometer is refused, and not rounded onto a ring"
    with scenarios {
  with_stock(() => {
    asking = run_command("diameter stock '欅 12' 100.0004")
    expect asking.exit_code == 2 and asking.stdout == ""
  })
}

test "a stock file passes the check against its own scans" with scenarios {
  with_stock(() => {
    expect run_command("check stock pine keyaki")
      == CommandResult { stdout: "pine\tok\n欅 12\tok\n" }
  })
}

test "the check finds each way that a scan can differ" with scenarios {
  with_stock(() => {
    write_file(
      "others",
      [
        pine.replace("log pine", "log oak"),
        pine.replace("length 500", "length 501"),
        pine + "110 44\n",
        "log pine\nlength 500\nring 0\n100 40\n-100 40\n-40 -100\n",
      ].join(""),
    )

    expect run_command("check stock others") == CommandResult {
      exit_code: 1,
      stdout: """
        oak\tit isn't in the stock file
        pine\tits length or stations differ
        pine\tthe point 110 44 of the ring at 500 is out of tolerance
        pine\tthe ring at 0 is thinner than reported

        """,
      stderr: "timber: 4 logs failed the check\n",
    }
  })
}

test "a drawing has a section for each landmark, or each distance asked for" with scenarios {
  with_stock(() => {
    sheet = run_command("draw stock '欅 12'").stdout
    expect sheet.starts_with("<svg ") and sheet.ends_with("</svg>\n")
    expect sheet.count("cautious diameter") == 3 and sheet.contains("900.5 ほぞ  A")
    expect run_command("draw stock '欅 12' 600").stdout.contains("cautious diameter 277.1 mm")
    expect run_command("draw stock pine 501")
      == refused("501 isn't on log pine, which runs from 0 to 500")
  })
}

fn printed_drawing(arguments: Str) -> Text {
  printing = run_command("draw {arguments}")
  expect printing.exit_code == 0 and printing.stdout.ends_with("</svg>\n")
  printing.stdout
}

fn every_file() -> Map<Text, List<u8>> { main_host().edit_disk(disk => copy disk.files) }

test "a drawing is saved and drawn again, and never over its stock file" with scenarios {
  with_tool(() => {
    var scan = "log keyaki 1\nlength 1000\nstation 500 tenon\n"
    for (distance, top, bottom) in [(0, 140, -140), (500, 160, -100), (1000, 120, -120)] {
      scan.add("ring {distance}\n150 {top}\n-150 {top}\n-150 {bottom}\n150 {bottom}\n")
    }

    write_file("yard.scan", scan)
    expect run_command("pack yard.scan -o yard.stock").exit_code == 0
    before = read_file_bytes("yard.stock")

    expect run_command("draw yard.stock 'keyaki 1' 200 800 -o beam.svg") == CommandResult {}
    expect read_file("beam.svg") == printed_drawing("yard.stock 'keyaki 1' 200 800")
    expect run_command("list beam.svg") == refused("beam.svg: it isn't a stock file")
    expect run_command("draw yard.stock --out beam.svg 'keyaki 1'") == CommandResult {}
    expect read_file("beam.svg") == printed_drawing("yard.stock 'keyaki 1'")

    expect run_command("draw yard.stock 'keyaki 9' -o other.svg")
      == refused("yard.stock: no log is labeled keyaki 9")
    expect run_command("list other.svg")
      == CommandResult { exit_code: 2, stderr: "timber: \"other.svg\": no such file or folder\n" }

    expect run_command("draw yard.stock 'keyaki 1' -o ./yard.stock")
      == refused("./yard.stock: the drawing would replace the stock file")
    expect run_command("diameter yard.stock 'keyaki 1'")
      == CommandResult { stdout: "0\t280\n500\t260\ttenon\n1000\t240\n" }
    expect read_file_bytes("yard.stock") == before
  })
}

test "the option may come anywhere, and just the file that it names is written" with scenarios {
  with_stock(() => {
    var expected = every_file()
    expected["梁 1"] = printed_drawing("stock '欅 12' 600 100").into_bytes()
    var words = "stock,欅 12,600,100".split(',').list()
    at = each(0..=4)
    words.insert(at, "梁 1")
    words.insert(at, each("-o", "--out"))
    expect run_command("draw {shlex.join(words)}") == CommandResult {}
    expect every_file() == expected
  })
}

test "a drawing replaces a file that's empty or longer, or another stock file" with scenarios {
  with_stock(() => {
    sheet = printed_drawing("stock pine")
    write_file("beam", each("", sheet + sheet, "logs to saw\n"))
    expect run_command("pack pine -o other").exit_code == 0
    for name in ["beam", "other"] {
      expect run_command("draw stock pine -o {name}") == CommandResult {}
      expect read_file(name) == sheet
    }
  })
}

test "a draw that's refused says the same with the option, and changes no file" with scenarios {
  with_stock(() => {
    write_file("beam", "the old drawing")
    write_file("part", saved_bytes("stock")[..50])
    before = every_file()
    for asked in [
      "missing pine",
      "pine pine",
      "part pine",
      "stock oak",
      "stock pine 0 500.001",
      "stock pine -1",
      "stock pine 1.0004",
    ] {
      printing = run_command("draw {asked}")
      expect printing.exit_code != 0
      for name in ["beam", "new", "stock", "keyaki", "shed/new"] {
        expect run_command("draw {asked} -o {name}") == printing
        expect every_file() == before
      }
    }
  })
}

test "a drawing that can't be written says why, and changes no file" with scenarios {
  with_stock(() => {
    write_file("beam", "the old drawing")
    write_file("locked", "the old drawing")
    main_host().edit_disk(disk => {
      disk.denied = ["locked"]
      disk.free_bytes = 100
    })

    before = every_file()
    for (name, why) in [
      ("shed/new", "no such file or folder"),
      ("locked", "access is denied"),
      ("beam", "the disk is full"),
      ("new", "the disk is full"),
    ] {
      expect run_command("draw stock pine -o {name}")
        == CommandResult { exit_code: 2, stderr: "timber: \"{name}\": {why}\n" }
      expect every_file() == before
    }

    expect not main_host().edit_disk(disk => disk.is_folder("shed"))
  })
}

test "of two drawings that are saved under one name at once, one is kept whole" with scenarios {
  with_stock(() => check_concurrent("draw stock pine 0 -o beam", "draw stock '欅 12' -o beam"))
}

// A log that's sawn on two sides. Each ring has a crack in its top, a little to one side.
fn cracked_hinoki() -> Text {
  outline = "100 0,100 39,100 75,100 106,75 130,39 145,-39 145,-75 130,-100 106,-100 75,-100 39,"
    + "-100 0,-100 -39,-100 -75,-100 -106,-75 -130,-39 -145,0 -150,39 -145,75 -130,100 -106,"
    + "100 -75,100 -39,"
  var text = "log hinoki 7\nlength 400\nstation 150 tenon\n"
  for i, x in ["-0.5", "-0.25", "0", "0.5", "0.25"] {
    text.add("ring {100 * i}\n{outline.replace(",", "\n")}{x} 150\n{x} 140\n")
  }

  text
}

test "a log with a wandering crack packs, and is still checked point by point" with scenarios {
  with_tool(() => {
    write_file("checked", cracked_hinoki())
    write_file("moved", cracked_hinoki().replace("ring 200\n100 0\n", "ring 200\n130 0\n"))
    packing = run_command("pack checked -o stock")
    expect packing.exit_code == 0 and packing.stdout == ""
    expect run_command("check stock checked") == CommandResult { stdout: "hinoki 7\tok\n" }
    expect run_command("diameter stock 'hinoki 7'")
      == CommandResult { stdout: "0\t200\n150\t200\ttenon\n400\t200\n" }
    expect run_command("check stock moved") == CommandResult {
      exit_code: 1,
      stdout: "hinoki 7\tthe point 130 0 of the ring at 200 is out of tolerance\n",
      stderr: "timber: 1 log failed the check\n",
    }
  })
}

// A round log. Each ring has a step in its bark, a little above or below the x axis.
fn stepped_keyaki() -> Text {
  outline = "193 52,173 100,141 141,100 173,52 193,0 200,-52 193,-100 173,-141 141,-173 100,"
    + "-193 52,-200 0,-193 -52,-173 -100,-141 -141,-100 -173,-52 -193,0 -200,52 -193,100 -173,"
    + "141 -141,173 -100,193 -52,"
  var text = "log 欅 12\nlength 200\n"
  for i, y in [1, -1, 2, -2, 0] {
    text.add("ring {50 * i}\n200 {y}\n{outline.replace(",", "\n")}180 {y}\n")
  }

  text
}

test "a log with a step in its bark packs with the rest of the yard" with scenarios {
  with_tool(() => {
    corners = "60 50\n-60 50\n-60 -50\n60 -50\n"
    write_file("pole", "log pole\nlength 1000\nring 0\n{corners}ring 1000\n{corners}")
    write_file("bark", stepped_keyaki())
    packing = run_command("pack pole bark -o stock -t 8")
    expect packing.exit_code == 0 and packing.stdout == ""
    expect run_command("check stock pole bark") == CommandResult { stdout: "pole\tok\n欅 12\tok\n" }
    expect run_command("diameter stock pole 500") == CommandResult { stdout: "500\t100\n" }
  })
}

test "logs with rough bark or a kerf pass the check, and keep their diameters" with scenarios {
  with_tool(() => {
    write_file("bark", sugi_4 + sugi_5)
    write_file("kerf", sewari_9)
    packing = run_command("pack bark kerf -o stock")
    expect packing.exit_code == 0 and packing.stdout == ""
    expect run_command("check stock bark kerf")
      == CommandResult { stdout: "sugi 4\tok\nsugi 5\tok\n背割り 9\tok\n" }
    expect run_command("diameter stock 'sugi 5' 29") == CommandResult { stdout: "29\t285.2\n" }
  })
}

test "a knot and a hollow of one point each are kept in the stock" with scenarios {
  with_tool(() => {
    write_file("knot", matsu_2(190, -120))
    packing = run_command("pack knot -o stock")
    expect packing.exit_code == 0 and packing.stdout == ""
    expect run_command("check stock knot") == CommandResult { stdout: "matsu 2\tok\n" }
    (smoothed, x) = each((matsu_2(150, -120), 150), (matsu_2(190, -150), -150))
    write_file("smoothed", smoothed)
    expect run_command("check stock smoothed") == CommandResult {
      exit_code: 1,
      stdout: "matsu 2\tthe point {x} 0 of the ring at 50 is out of tolerance\n",
      stderr: "timber: 1 log failed the check\n",
    }
  })
}

fn with_seasoned_stock(scene: fn()) {
  with_tool(() => {
    write_file("yard", sewari_3 + hinoki_8 + matsu_5(true))
    packing = run_command("pack yard -o stock")
    expect packing.exit_code == 0 and packing.stdout == ""
    scene()
  })
}

test "a kerf and a crack keep their points and diameters, and so does a knot beside them"
    with scenarios {
  with_seasoned_stock(() => {
    expect run_command("check stock yard")
      == CommandResult { stdout: "背割り 3\tok\nhinoki 8\tok\nmatsu 5\tok\n" }
    expect run_command("diameter stock '背割り 3' 0 25 50 100")
      == CommandResult { stdout: "0\t210\n25\t210\n50\t210\n100\t210\n" }
    expect run_command("draw stock 'matsu 5' 50").stdout.contains(`<polygon class="knot"`)
    write_file("no-knot", matsu_5(false))
    checking = run_command("check stock no-knot")
    expect checking.exit_code == 1
    expect checking.stdout
      == "matsu 5\tthe point 80.6 126.5 of the ring at 50 is out of tolerance\n"
  })
}

test "the bark beside a kerf or a crack has no knots, and passes a second scan" with scenarios {
  with_seasoned_stock(() => {
    write_file("kerfed", bark_again("背割り 3", "13.1 149.4,0 150,-13.1 149.4,"))
    write_file("cracked", bark_again("hinoki 8", "-144.9 -38.8,-141 -51.3,-135.9 -63.4,"))
    expect run_command("check stock kerfed cracked")
      == CommandResult { stdout: "背割り 3\tok\nhinoki 8\tok\n" }
    for label in ["背割り 3", "hinoki 8"] {
      expect not run_command("draw stock '{label}' 50").stdout.contains(`<polygon class="knot"`)
    }
  })
}

// Each ring is a distance, its middle's x and y, and its width.
fn log_of_octagons(heading: Str, rings: [[F64; 4]]) -> Text {
  "log {heading}\n"
    + rings
      .map(([distance, x, y, width]) => octagon(distance, width, x, y, face_percent: 50.0))
      .join("")
}

// An arch, a straight log with a neck that lay askew, an S bend, a log whose ends weren't scanned,
// and a crooked one that lay askew.
fn beam_yard() -> Text {
  [
    log_of_octagons("keyaki 1\nlength 4000\nstation 2000 梁の中央", [
      [0.0, 0.0, 0.0, 340.0],
      [1000.0, 0.0, 150.0, 330.0],
      [2000.0, 0.0, 200.0, 320.0],
      [3000.0, 0.0, 150.0, 310.0],
      [4000.0, 0.0, 0.0, 300.0],
    ]),
    log_of_octagons("sugi 2\nlength 6000", [
      [0.0, 0.0, 0.0, 400.0],
      [1000.0, 60.0, 0.0, 200.0],
      [2000.0, 120.0, 0.0, 380.0],
      [5000.0, 300.0, 0.0, 360.0],
      [6000.0, 360.0, 0.0, 280.0],
    ]),
    log_of_octagons("松 3\nlength 4000", [
      [0.0, 0.0, 0.0, 260.0],
      [1000.0, 0.0, 160.0, 260.0],
      [2000.0, 0.0, 0.0, 260.0],
      [3000.0, 0.0, -100.0, 260.0],
      [4000.0, 0.0, 0.0, 260.0],
    ]),
    log_of_octagons("hinoki 4\nlength 4500", [
      [105.5, 0.0, 0.0, 300.0],
      [2000.0, 0.0, 0.0, 300.0],
      [3900.0, 0.0, 0.0, 300.0],
    ]),
    log_of_octagons("kuri 5\nlength 4000", [
      [0.0, 0.0, 0.0, 300.0],
      [1000.0, 380.0, 30.0, 300.0],
      [2000.0, 700.0, 0.0, 300.0],
      [3000.0, 880.0, 0.0, 300.0],
      [4000.0, 1000.0, 0.0, 300.0],
    ]),
  ].join("")
}

fn with_beam_yard(scene: fn()) {
  with_tool(() => {
    write_file("yard", beam_yard())
    packing = run_command("pack yard -o stock")
    expect packing.exit_code == 0 and packing.stdout == ""
    write_file("yard", "")  // A search needs no scans.
    before = read_file_bytes("stock")
    scene()
    expect read_file_bytes("stock") == before
  })
}

fn found(lines: [Str]) -> CommandResult { CommandResult { stdout: lines.join("\n") + "\n" } }

test "a search offers one piece of each log, from the thinnest to the thickest" with scenarios {
  with_beam_yard(() => {
    expect run_command("find stock 4000 250") == found([
      "松 3\t0 to 4000\tdiameter 260\trise 160\twander 100",
      "sugi 2\t2000 to 6000\tdiameter 280\trise 0\twander 0",
      "keyaki 1\t0 to 4000\tdiameter 300\trise 200\twander 0",
      "kuri 5\t0 to 4000\tdiameter 300\trise 194\twander 30",
    ])

    expect run_command("find stock 2000 260") == found([
      "松 3\t0 to 2000\tdiameter 260\trise 160\twander 0",
      "sugi 2\t4000 to 6000\tdiameter 280\trise 0\twander 0",
      "hinoki 4\t105.5 to 2105.5\tdiameter 300\trise 0\twander 0",
      "kuri 5\t0 to 2000\tdiameter 300\trise 41\twander 0",
      "keyaki 1\t0 to 2000\tdiameter 320\trise 50\twander 0",
    ])
  })
}

test "a search keeps to its limits on rise and wander" with scenarios {
  with_beam_yard(() => {
    expect run_command("find stock 3000 300 --max-rise 0") == found([
      "hinoki 4\t105.5 to 3105.5\tdiameter 300\trise 0\twander 0",
      "sugi 2\t2000 to 5000\tdiameter 360\trise 0\twander 0",
    ])

    expect run_command("find stock 4000 0 --min-rise 160 --max-rise 194 --max-wander 30")
      == found(["kuri 5\t0 to 4000\tdiameter 300\trise 194\twander 30"])

    expect run_command("find stock 2500 300 --min-rise 100")
      == found(["kuri 5\t850 to 3350\tdiameter 300\trise 100\twander 9"])
  })
}

test "a straight log isn't offered as an arch, and an arch is offered with its own rise"
    with scenarios {
  split = Split { width: 50, depth_percent: 92 }
  hewn = Even { outline: :hewn(30) }
  split_open = Even { outline: :split(split), thickness: 500, point_count: 360, seed: 4 }
  arched = Even { outline: :hewn(20), rise: 60, rise_degrees: 90, ring_gap: 500 }
  yard = text_of("log hewn 1", hewn.scan())
    + text_of("背割り 7", split_open.scan())
    + text_of("taiko 2", arched.scan())
  with_tool(() => {
    write_file("yard.scan", yard)
    for _ in 0..2 {
      expect run_command("pack yard.scan -o yard.stock").exit_code == 0
    }

    for asked in ["1000 100 --min-rise 5", "2000 50 --min-rise 65", "2000 50 --max-rise 55"] {
      expect run_command("find yard.stock {asked}") == refused("no log has such a piece")
    }

    expect run_command("find yard.stock 2000 50").stdout.starts_with("taiko 2\t")
    expect run_command("check yard.stock yard.scan")
      == CommandResult { stdout: "log hewn 1\tok\n背割り 7\tok\ntaiko 2\tok\n" }
  })
}

test "a search that finds nothing says so, however much is asked" with scenarios {
  with_beam_yard(() => {
    most = "9223372036854775.807"
    for asked in ["4000 300.1", "{most} 0", "1 {most}", "1 0 --min-rise {most}"] {
      expect run_command("find stock {asked}") == refused("no log has such a piece")
    }
  })
}

test "a limit isn't rounded, though the rise is" with scenarios {
  with_beam_yard(() => {
    expect run_command("find stock 4000 0 --min-rise 193.999 --max-rise 199.999")
      == found(["kuri 5\t0 to 4000\tdiameter 300\trise 194\twander 30"])
    expect run_command("find stock 4000 0 --min-rise 194.001 --max-rise 199.999").exit_code == 1
  })
}

test "a search with a wrong number is a wrong option" with scenarios {
  with_beam_yard(() => {
    for asked in [
      "3000 250 --min-rise 120 --max-rise 100",
      "0 250",
      "-1 250",
      "3000 -0.001",
      "3000 250 --min-rise -1",
      "3000 250 --max-rise -1",
      "3000 250 --max-wander -1",
      "3000.0004 250",
      "3000 thick",
      "3000",
    ] {
      searching = run_command("find stock {asked}")
      expect searching.exit_code == 2 and searching.stdout == ""
    }
  })
}

test "a search treats a missing or damaged stock file as a listing does" with scenarios {
  with_stock(() => {
    write_file("part", saved_bytes("stock")[..50])
    for file in ["missing", "pine", "part"] {
      expect run_command("find {file} 100 0") == run_command("list {file}")
    }
  })
}

const sugi_7 = "log -7 sugi\nlength 3000.50\nstation 2450.500 ほぞ  A\nstation 450\n"
  + octagon(100.0, 300.0)
  + octagon(2900.0, 280.0)

// Its middle ring is 10.5 mm above the others.
const bow_8 = "log bow 8\nlength 2000\n"
  + octagon(0.0, 300.0)
  + octagon(1000.0, 300.0, y: 10.5)
  + octagon(2000.0, 300.0)

// The scan has a byte-order mark, a comment and a blank line, and its lines end in CR LF.
fn with_shed_stock(scene: fn()) {
  with_tool(() => {
    text = "\u{feff}# From the north shed.\n\n{sugi_7}{bow_8}"
    write_file("yard.scan", text.replace("\n", "\r\n"))
    packing = run_command("pack yard.scan -o yard.stock --tolerance 4")
    expect packing.exit_code == 0 and packing.stdout == ""
    scene()
  })
}

test "a repeated label or too fine a number refuses a pack, and the old stock is still listed"
    with scenarios {
  with_shed_stock(() => {
    write_file("again.scan", bow_8)
    write_file("fine.scan", "log oak 9\nlength 500\nring 0\n100 0\n-50 86.6025\n-50 -87\n")
    expect run_command("pack yard.scan again.scan -o yard.stock")
      == refused("again.scan: a second log is labeled bow 8")
    expect run_command("pack fine.scan -o yard.stock")
      == refused("fine.scan:5: expected millimeters with at most 3 decimals, within 100 m of zero")
    expect run_command("list yard.stock") == CommandResult {
      stdout: """
        log -7 sugi
          length 3000.5
          station 2450.5 ほぞ  A
          station 450
          # 2 sections and 0 patches, within 4 mm
        log bow 8
          length 2000
          # 3 sections and 0 patches, within 4 mm

        """,
    }
  })
}

test "diameters are told for a label with a dash, and none if one distance is off the log"
    with scenarios {
  with_shed_stock(() => {
    expect run_command("diameter yard.stock -- '-7 sugi'")
      == CommandResult { stdout: "100\t296.9\n450\t277.1\n2450.5\t277.1\tほぞ  A\n2900\t277.1\n" }
    expect run_command("diameter yard.stock 'bow 8' 0 2000.001")
      == refused("2000.001 isn't on log bow 8, which runs from 0 to 2000")
  })
}

test "the check minds a label's capitals, and a micrometer of length" with scenarios {
  with_shed_stock(() => {
    longer = bow_8.replace("length 2000", "length 2000.001")
    write_file("others.scan", bow_8.replace("bow", "Bow") + longer + sugi_7)
    expect run_command("check yard.stock others.scan") == CommandResult {
      exit_code: 1,
      stdout: "Bow 8\tit isn't in the stock file\nbow 8\tits length or stations differ\n-7 sugi\tok\n",
      stderr: "timber: 2 logs failed the check\n",
    }
  })
}

test "a rise of 10.5 counts as 11, so a limit of 10.9 refuses it" with scenarios {
  with_shed_stock(() => {
    expect run_command("find yard.stock 2000 250 --max-rise 10.9")
      == found(["-7 sugi\t100 to 2100\tdiameter 277.1\trise 0\twander 0"])
  })
}

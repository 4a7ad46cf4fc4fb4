// Which files count as scans, and that neither `pack` nor `draw -o` writes over one.
import shlex
import server/scenarios { CommandResult, read_file, read_file_bytes, run_command, write_file }
import ../main { keyaki, pine, refused, saved_bytes, with_stock, with_tool }
import ../record { Label, StationName }

test "a pack doesn't write over one of its own scans" with scenarios {
  with_tool(() => {
    expect run_command("pack keyaki pine -o ./pine")
      == refused("./pine: the stock file would replace a scan")
    expect read_file("pine") == pine
  })
}

// The shell makes this of `pack -o *.scan`, when the stock file's name is forgotten.
test "a pack doesn't write over a scan that it isn't packing" with scenarios {
  with_tool(() => {
    expect run_command("pack -o keyaki pine")
      == refused("keyaki: the stock file would replace a scan")
    expect read_file("keyaki") == keyaki
  })
}

// What a scan may have before its first log.
table Opening | text: Str {
  blank       | " \t\n"
  comment     | "# From the north shed.\n"
  indented    | "  #TMBR\n"
}

test "no pack or drawing changes a scan, however that begins and whatever is packed" (
  openings: List<Opening>,
  label: Label,
  has_byte_order_mark: Bool,
  is_crlf: Bool,
) with scenarios {
  lines = openings.map(opening => opening.text).join("") + pine.replace("pine", label)
  scan = (if has_byte_order_mark { "\u{feff}" } else { "" })
    + lines.replace("\n", if is_crlf { "\r\n" } else { "\n" })
  with_tool(() => {
    write_file("scan", scan)
    expect run_command("pack scan -o stock").exit_code == 0
    expect run_command(shlex.join(["draw", "stock", "-o", "scan", "--", label]))
      == refused("scan: the drawing would replace a scan")
    for inputs in ["keyaki", "scan", "keyaki scan"] {
      expect run_command("pack {inputs} -o scan")
        == refused("scan: the stock file would replace a scan")
      expect read_file("scan") == scan
    }
  })
}

// With a byte-order mark.
fn utf16(text: Str, is_big_endian: Bool) -> List<u8> {
  var code_units = List<u16>(), bytes = List<u8>()
  code_units.extend_utf16("\u{feff}{text}")
  for unit in code_units {
    if is_big_endian { bytes.put_be16(unit) } else { bytes.put_le16(unit) }
  }

  bytes
}

fn expect_kept_as_scan(bytes: [u8]) {
  write_file("scan", bytes)
  expect run_command("pack keyaki -o scan") == refused("scan: the stock file would replace a scan")
  expect run_command("draw stock pine -o scan") == refused("scan: the drawing would replace a scan")
  expect read_file_bytes("scan") == bytes
}

test "a scan that needs mending isn't written over, and still isn't packed" with scenarios {
  pole = "pole\nlength 100\nring 0\n50 50\n-50 50\n-50 -50\n50 -50\n"
  scan = each(
    concat(["scanner v2\nlog {pole}"]),
    concat(["log\t{pole}"]),
    concat(["log\u{3000}{pole}"]),
    utf16("log {pole}", false),
    utf16("log {pole}", true),
  )

  with_stock(() => {
    expect_kept_as_scan(scan)
    expect run_command("pack scan -o stock")
      == refused("scan:1: expected a line such as `log LABEL` first")
  })
}

// In UTF-16, one byte of 上 is a line feed's, and so are two bytes across ਊ一ਊ.
table Line   | text: Str        | names_log: Bool {
  spaced     | "log pine"       | true
  tabbed     | "log\tpine"      | true
  full_width | "log\u{3000}松"  | true
  unlabeled  | "log "           | true
  bare       | "log"            | false
  plural     | "logs to saw"    | false
  comma      | "log、松"        | false
  capital    | "Log pine"       | false
  indented   | " log pine"      | false
  inside     | "上log ਊ一ਊlog " | false
  empty      | ""               | false
}

type Strays = Int where 0 <= it <= 22
type Encoded = utf8 | marked_utf8 | little_endian | big_endian

fn Encoded.bytes(self, text: Str) -> List<u8> {
  match self {
    :utf8 => concat([text])
    :marked_utf8 => concat(["\u{feff}", text])
    :little_endian => utf16(text, false)
    :big_endian => utf16(text, true)
  }
}

test "a file counts as a scan just when one of its first 20 lines names a log, in any encoding" (
  strays: Strays,
  rest: List<Line>,
  encoded: Encoded,
  is_crlf: Bool,
) with scenarios {
  // A file that opens with a bare or an indented `log` is a scan by the other half of the rule.
  if strays == 0 and not (rest.first() is some(first) and first.names_log) { return }
  lines = List.filled(strays, Text("TMBR 上")) + rest.map(line => Text(line.text))
  bytes = encoded.bytes(lines.join(if is_crlf { "\r\n" } else { "\n" }))
  with_stock(() => {
    if rest.first_items(max(20 - strays, 0)).any(line => line.names_log) {
      return expect_kept_as_scan(bytes)
    }

    for command in ["pack keyaki", "draw stock pine"] {
      write_file("notes", bytes)
      expect run_command("{command} -o notes").exit_code == 0
    }
  })
}

test "a log line makes a scan as the 20th line and not the 21st, however long the others are"
    with scenarios {
  strays = each(19, 20)
  bytes = each(Encoded.all).bytes(("上".repeat(each(1, 3000)) + "\n").repeat(strays) + pine)
  with_stock(() => {
    write_file("scan", bytes)
    expect run_command("pack keyaki -o scan").exit_code == Int(strays == 19)
  })
}

// A stock file has a text's size before it, and the sizes 10 and 1,280 end in a line feed's byte.
test "a stock file or a drawing is never taken for a scan, whatever its names" (rest: StationName)
    with scenarios {
  size = each(0, 10, 1280)
  name = "log {rest}".first_bytes(if size > 0 { size } else { 5000 })
  label = name + "x".repeat(max(size - name.size, 0))
  with_tool(() => {
    write_file("scan", pine.replace("pine\nlength 500", "{label}\nlength 500\nstation 9 {label}"))
    for _ in 0..2 {
      expect run_command("pack scan -o stock").exit_code == 0
      expect run_command(shlex.join(["draw", "stock", label, "-o", "beam"])).exit_code == 0
    }

    expect run_command("pack scan -o beam").exit_code == 0
    expect run_command(shlex.join(["draw", "stock", label, "-o", "beam"])).exit_code == 0
  })
}

test "a pack replaces a stock file, even if it's damaged or empty" with scenarios {
  with_stock(() => {
    sound = saved_bytes("stock")
    write_file("stock", each(sound[..], sound[..50], sound[1..], sound[..0]))
    expect run_command("pack pine -o stock").exit_code == 0
    expect run_command("check stock pine") == CommandResult { stdout: "pine\tok\n" }
  })
}

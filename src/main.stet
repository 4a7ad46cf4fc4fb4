// The timber command. Only this module reads or writes anything.
import cli
import io
import parallel
import streams
import system
import ./audit
import ./coder
import ./drawing
import ./encoding { Encoding }
import ./overhangs { Overhang }
import ./packed { Log }
import ./record { Station }
import ./reports
import ./scan { Scan }
import ./search { Beam }
import ./stock
import ./units { Millimeters, Tolerance }

// Logs are packed side by side in batches of about this many points, so that the scans needn't fit
// in memory.
const batch_points = 1_500_000

const byte_order_mark = "\u{feff}"

// A file counts as a scan if one of this many lines at its top begins in one of these ways.
const top_lines = 20
const log_openings: List<Text> = ["log ", "log\t", "log\u{3000}"]

// Packs scans of curved logs, and reads sections and diameters back. Lengths are in millimeters.
type Command =
  | pack(scans: Files, PackOptions)  // pack the logs of some scan files into one stock file
  | list(stock: cli.File)  // list each log with its length and stations
  | diameter(stock: cli.File, label: Text, distance: List<Millimeters>)  // print cautious diameters
  // print sections as SVG, or save them
  | draw(stock: cli.File, label: Text, distance: List<Millimeters>, DrawOptions)
  | check(stock: cli.File, scans: Files)  // check a stock file against its scans
  | find(stock: cli.File, length: Length, diameter: Limit, FindOptions)  // find logs for a beam

data PackOptions {
  out: cli.File,                        // the stock file to write
  tolerance: ToleranceMillimeters = 2,  // how far the surface may be from a scanned point
}

data DrawOptions {
  out: cli.File?,  // save the drawing under this name, and print nothing
}

data FindOptions {
  min_rise: Limit?,    // the least that the beam may arch
  max_rise: Limit?,    // the most that it may arch
  max_wander: Limit?,  // the most that it may stray from a flat arch
}
  where not (min_rise is some(least) and max_rise is some(most) and least > most),
    "--min-rise is above --max-rise"

type Length = Millimeters where it > 0, "must be above 0"
type Limit = Millimeters where it >= 0, "can't be below 0"
type Files = List<cli.File> where it.size > 0
type ToleranceMillimeters = Millimeters where 0.001 <= it <= 100_000, "must be 0.001 to 100000"

Command is cli.Cli
PackOptions is cli.Cli { out as "-o --out STOCK", tolerance as "-t --tolerance MM" }
DrawOptions is cli.Cli { out as "-o --out FILE" }

FindOptions is cli.Cli {
  min_rise as "--min-rise MM", max_rise as "--max-rise MM", max_wander as "--max-wander MM"
}

// What was read or asked for is wrong. Trouble with a file itself is an io.Error.
data Refusal { message: Text }

// Where a scan file ends. A copy that broke off is likely to end in the middle of a line.
type Ending = line_break | mid_line

// The one way that a file is changed is by a save, which writes all or nothing.
claim never uses files except [files.read, io.save_or_print]

// And every save is one that copes with a disk that fails once the old file is gone.
claim never uses files except [files.read, save]

fn main() -> u8 {
  command = cli.read<Command>("timber") catch e { return cli.report(e) }
  run(command) catch e {
    return match e {
      Refusal(refusal) => io.report(1, "timber: {system.unquoted_line(refusal.message)}")
      io.Error(error) => io.report(2, "timber: {error}")
    }
  }

  0
}

fn run(command: Command) {
  claim if command is not (:pack(..) | :draw(_, _, _, DrawOptions { out: some(_) })) {
    io.save_or_print never called
  }

  // Output only goes by calls that fail when it is lost.
  claim never uses Console except [io.save_or_print, io.with_stdout]

  match command {
    :pack(scans, options) => pack(scans, options.out, options.tolerance.units)
    :list(file) => print(reports.listing(read_stock(file).values()))
    :diameter(file, label, asked) => {
      log = read_log(file, label)
      print(reports.diameters(log, places(log, asked)))
    }
    :draw(file, label, asked, options) => draw(file, label, asked, options.out)
    :check(file, scans) => check(file, scans)
    :find(file, length, diameter, options) => find(file, Beam {
      length: length.units,
      diameter: diameter.units,
      min_rise: options.min_rise?.units,
      max_rise: options.max_rise?.units,
      max_wander: options.max_wander?.units,
    })
  }
}

fn pack(scans: [cli.File], out: cli.File, tolerance: Tolerance) {
  // The old stock is only replaced once, after every step that could refuse the pack has passed.
  claim save.calls.size <= 1
  claim if fails Refusal(_) { io.save_or_print never called }
  claim before io.save_or_print(_, _) { each_scan never failed and stock.encode returned _ }
  claim before save(file, _, _) { file == out and holds_scan(out) returned false }

  // Nothing fails the pack once the stock is saved.
  claim if save returned _ { succeeds }

  if scans.any(file => io.is_same_file(file.path(), out.path())) or holds_scan(out) {
    fail Refusal { message: "{out.text()}: the stock file would replace a scan" }
  }

  var logs = List<Log>(), labels = Set<Text>(), batch = List<Scan>()
  var points_read = 0, points_packed = 0, cut_short = List<cli.File>()
  for file in scans {
    ending = each_scan(file, (take scanned) => {
      label = scanned.record.label
      if labels.has(label) { fail second_log(file, label) }
      labels.add(label)
      points_read += scanned.rings.sum(ring => ring.points.size)
      batch.push(scanned)
      if points_read - points_packed >= batch_points {
        logs.append(pack_batch(batch, tolerance))
        batch.clear()
        points_packed = points_read
      }
    })

    if ending is :mid_line { cut_short.push(file) }
  }

  logs.append(pack_batch(batch, tolerance))
  bytes = stock.encode(logs)
  save(out, bytes, "stock")
  for file in cut_short { warn_cut_short(file) }
  io.print_error(reports.pack_summary(logs.size, points_read, bytes.size))
}

// A pipe or a device isn't read, since that could wait forever.
fn holds_scan(file: cli.File) -> Bool {
  stat = io.stat(file.path()) else return false
  if stat.kind is not :file or stat.size == 0 { return false }

  // A stock file's bytes can spell any line. A drawing's can't, since its names follow a tag.
  if holds_stock(file) { return false }
  opens_with_log(file) or Encoding.all.any(encoded => has_log_line_at_top(file, encoded))
}

fn holds_stock(file: cli.File) -> Bool {
  var reader = io.reader(file.path())
  stock.headers.any(header => is_next(edit reader, header))
}

fn opens_with_log(file: cli.File) -> Bool {
  var reader = io.reader(file.path())
  while reader.read_line() is some(line) {
    if scan.opens_scan(line) is some(is_scan) { return is_scan }
  }

  false
}

fn has_log_line_at_top(file: cli.File, encoded: Encoding) -> Bool {
  (mark, line_feed) = (encoded.bytes(byte_order_mark), encoded.bytes("\n"))
  var reader = io.reader(file.path())
  if is_next(edit reader, mark) {
    reader.skip(mark.size)
  } else if encoded is not :utf8 {
    return false
  }

  for _ in 0..top_lines {
    if log_openings.any(opening => is_next(edit reader, encoded.bytes(opening))) { return true }

    // This goes a whole code unit at a time, since half of one can look like a line feed.
    while not is_next(edit reader, line_feed) {
      if reader.buffered().size < line_feed.size { return false }
      reader.skip(line_feed.size)
    }

    reader.skip(line_feed.size)
  }

  false
}

fn is_next(edit reader: io.Reader, bytes: [u8]) -> Bool {
  reader.fill(bytes.size) >= bytes.size and reader.buffered().starts_with(bytes)
}

fn pack_batch(batch: [Scan], tolerance: Tolerance) -> List<Log> {
  parallel.map(batch, scanned => {
    log = coder.pack(scanned, tolerance) catch Overhang { distance } {
      fail Refusal { message: reports.overhang(scanned.record.label, distance) }
    }

    // `coder.pack` proves that there's none. This is kept out of it so that its proof can't lean on
    // a crash, and kept at all since the scans may be thrown away once they're packed.
    if audit.stray_point(log, scanned) is not none { panic("a point is out of tolerance") }
    log
  })
}

fn draw(stock_file: cli.File, label: Str, asked: [Millimeters], out: cli.File?) {
  claim if out is none { io.save_or_print never called }
  claim if fails Refusal(_) { io.save_or_print never called }
  claim if succeeds and out is not none { save returned _ and print never called }

  // What's printed or saved is the sheet, and it's only saved once the name has been found safe.
  claim before print(text) { drawing.sheet returned text }
  claim before save(file, bytes, _) {
    out == file
      and last drawing.sheet returned text
      and bytes == text.bytes
      and io.is_same_file(stock_file.path(), file.path()) returned false
      and holds_scan(file) returned false
  }

  claim never uses files except [files.read, save]

  log = read_log(stock_file, label)
  sheet = drawing.sheet(log, places(log, asked))
  file = out else return print(sheet)
  if io.is_same_file(stock_file.path(), file.path()) {
    fail Refusal { message: "{file.text()}: the drawing would replace the stock file" }
  }

  if holds_scan(file) {
    fail Refusal { message: "{file.text()}: the drawing would replace a scan" }
  }

  save(file, sheet, "drawing")
}

// A save ends by syncing the folder, so a disk can fail it when the old file is already gone. It's
// too late for the command to fail then, so it saves again, and warns if that doesn't work either.
fn save(file: cli.File, bytes: [u8], what: Str) {
  claim before io.save_or_print(path, _) { path == file.path() }

  io.save_or_print(file.path(), add => add(bytes)) catch e {
    if e.reason is not :other or not holds(file, bytes) { fail e }
    io.save_or_print(file.path(), add => add(bytes)) catch again {
      io.print_error("timber: {again}; the {what} is saved, but may not outlast a power cut")
    }
  }
}

fn holds(file: cli.File, bytes: [u8]) -> Bool {
  stat = io.stat(file.path()) else return false
  stat.kind is :file and stat.size == bytes.size and io.read(file.path()) == bytes
}

fn check(stock_file: cli.File, scans: [cli.File]) {
  logs = read_stock(stock_file)
  var failures = 0, cut_short = List<cli.File>()
  for file in scans {
    ending = each_scan(file, scanned => {
      label = scanned.record.label
      breach = if logs.get(label) is some(log) {
        audit.first_breach(log, scanned)
      } else {
        :missing
      }

      if breach is not none { failures += 1 }
      print("{label}\t{reports.verdict(breach)}\n")
    })

    if ending is :mid_line
        and not cut_short.any(seen => io.is_same_file(seen.path(), file.path())) {
      warn_cut_short(file)
      cut_short.push(file)
    }
  }

  if failures > 0 {
    fail Refusal { message: "{failures.with_noun("log")} failed the check" }
  }
}

fn find(file: cli.File, beam: Beam) {
  offers = search.offers(read_stock(file).values(), beam)
  if offers.is_empty() { fail Refusal { message: "no log has such a piece" } }
  print(reports.offers(offers))
}

fn each_scan(file: cli.File, visit: fn(take Scan) fails Refusal | io.Error) -> Ending {
  var reader = scan.Reader.new()
  {
    ending = each_line(file, line => { visit(reader.add_line(line) else return) })

    visit(reader.finish() else fail Refusal { message: "{file.text()}: it has no logs" })
    ending
  } catch scan.Error { line, problem } {
    fail Refusal { message: "{file.text()}:{line}: {problem.message}" }
  }
}

// Gives the same lines as `io.Reader.each_line`, which doesn't tell how the last one ends.
fn each_line<E>(file: cli.File, visit: fn([u8]) fails E | io.Error) -> Ending {
  var input = io.reader(file.path()), lines = streams.LineReader.new(system.no_limit)
  var is_whole = true
  while (lines.next(() => input.next()) catch streams.LineTooLong(_) {
    panic("there's no limit")
  }) {
    line = lines.line()
    is_whole = line.size < lines.line_with_ending().size
    visit(if lines.number == 1 { line.strip_prefix(byte_order_mark) else line } else { line })
  }

  if is_whole { :line_break } else { :mid_line }
}

fn warn_cut_short(file: cli.File) {
  io.print_error("timber: {system.unquoted_line(reports.cut_short(file.text()))}")
}

// Returns the logs by their labels, in the file's order.
fn read_stock(file: cli.File) -> Map<Text, Log> {
  bytes = io.reader(file.path()).read_all()
  decoded = stock.decode(bytes) catch problem {
    fail Refusal { message: "{file.text()}: {problem.message}" }
  }

  var logs = Map<Text, Log>()
  for log in take decoded {
    label = Text(log.record.label)
    if logs.has(label) { fail second_log(file, label) }
    logs[label] = log
  }

  logs
}

fn second_log(file: cli.File, label: Str) -> Refusal {
  Refusal { message: "{file.text()}: a second log is labeled {label}" }
}

fn read_log(file: cli.File, label: Str) -> Log {
  read_stock(file).get(label)
    else fail Refusal { message: "{file.text()}: no log is labeled {label}" }
}

// The distances that were asked for, or else the log's landmarks.
fn places(log: Log, asked: [Millimeters]) -> List<Station> {
  if asked.is_empty() { return log.landmarks() }
  asked.map(distance => {
    if not (0 <= distance.units <= log.record.length) {
      fail Refusal { message: reports.off_the_log(log, distance.units) }
    }

    Station { distance: distance.units, name: "" }
  })
}

fn print(text: Str) { io.with_stdout(add => add(text)) }

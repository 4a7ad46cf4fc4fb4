// The timber command. Apart from this module, only lines.stet, recognizing.stet and saving.stet
// touch a file.
import cli
import io
import parallel
import system
import ./audit
import ./coder
import ./drawing
import ./lines { Ending }
import ./overhangs { Overhang }
import ./packed { Log }
import ./recognizing
import ./record { Station }
import ./reports
import ./saving { save }
import ./scan { Scan }
import ./search { Beam }
import ./stock
import ./units { Millimeters, Tolerance }

// Logs are packed side by side in batches of about this many points, so that the scans needn't fit
// in memory.
const batch_points = 1_500_000

// Packs scans of curved logs, and reads sections and diameters back. Lengths are in millimeters.
type Command =
  | pack(scans: Files, PackOptions)  // pack the logs of some scan files into one stock file
  | list(stock: cli.File)  // list each log with its length and stations
  | diameter(stock: cli.File, label: Text, distance: List<Millimeters>)  // print cautious diameters
  // print sections as SVG, or save them
  | draw(stock: cli.File, label: Text, distance: List<Millimeters>, DrawOptions)
  | check(stock: cli.File, scans: Files)  // check a stock file against its scans
  | find(stock: cli.File, length: Length, diameter: Limit, FindOptions)  // find logs for a beam

data PackOptions {
  out: cli.File,                        // the stock file to write
  tolerance: ToleranceMillimeters = 2,  // how far the surface may be from a scanned point
}

data DrawOptions {
  out: cli.File?,  // save the drawing under this name, and print nothing
}

data FindOptions {
  min_rise: Limit?,    // the least that the beam may arch
  max_rise: Limit?,    // the most that it may arch
  max_wander: Limit?,  // the most that it may stray from a flat arch
}
  where not (min_rise is some(least) and max_rise is some(most) and least > most),
    "--min-rise is above --max-rise"

type Length = Millimeters where it > 0, "must be above 0"
type Limit = Millimeters where it >= 0, "can't be below 0"
type Files = List<cli.File> where it.size > 0
type ToleranceMillimeters = Millimeters where 0.001 <= it <= 100_000, "must be 0.001 to 100000"

Command is cli.Cli
PackOptions is cli.Cli { out as "-o --out STOCK", tolerance as "-t --tolerance MM" }
DrawOptions is cli.Cli { out as "-o --out FILE" }

FindOptions is cli.Cli {
  min_rise as "--min-rise MM", max_rise as "--max-rise MM", max_wander as "--max-wander MM"
}

// What was read or asked for is wrong. Trouble with a file itself is an io.Error.
data Refusal { message: Text }

// These two claims cover every module, but only while they're in this file.
//
// The one way that a file is changed is by a save, which writes all or nothing.
claim never uses files except [files.read, io.save_or_print]

// And every save is one that copes with a disk that fails once the old file is gone.
claim never uses files except [files.read, save]

fn main() -> u8 {
  command = cli.read<Command>("timber") catch e { return cli.report(e) }
  run(command) catch e {
    return match e {
      Refusal(refusal) => io.report(1, "timber: {system.unquoted_line(refusal.message)}")
      io.Error(error) => io.report(2, "timber: {error}")
    }
  }

  0
}

fn run(command: Command) {
  claim if command is not (:pack(..) | :draw(_, _, _, DrawOptions { out: some(_) })) {
    io.save_or_print never called
  }

  // Output only goes by calls that fail when it is lost.
  claim never uses Console except [io.save_or_print, io.with_stdout]

  match command {
    :pack(scans, options) => pack(scans, options.out, options.tolerance.units)
    :list(file) => print(reports.listing(read_stock(file).values()))
    :diameter(file, label, asked) => {
      log = read_log(file, label)
      print(reports.diameters(log, places(log, asked)))
    }
    :draw(file, label, asked, options) => draw(file, label, asked, options.out)
    :check(file, scans) => check(file, scans)
    :find(file, length, diameter, options) => find(file, Beam {
      length: length.units,
      diameter: diameter.units,
      min_rise: options.min_rise?.units,
      max_rise: options.max_rise?.units,
      max_wander: options.max_wander?.units,
    })
  }
}

fn pack(scans: [cli.File], out: cli.File, tolerance: Tolerance) {
  // The old stock is only replaced once, after every step that could refuse the pack has passed.
  claim save.calls.size <= 1
  claim if fails Refusal(_) { io.save_or_print never called }
  claim before io.save_or_print(_, _) { each_scan never failed and stock.encode returned _ }
  claim before save(file, _, _) { file == out and recognizing.is_scan(out) returned false }

  // Nothing fails the pack once the stock is saved.
  claim if save returned _ { succeeds }

  if scans.any(file => io.is_same_file(file.path(), out.path())) or recognizing.is_scan(out) {
    fail Refusal { message: "{out.text()}: the stock file would replace a scan" }
  }

  var logs = List<Log>(), labels = Set<Text>(), batch = List<Scan>()
  var points_read = 0, points_packed = 0, cut_short = List<cli.File>()
  for file in scans {
    ending = each_scan(file, (take scanned) => {
      label = scanned.record.label
      if labels.has(label) { fail second_log(file, label) }
      labels.add(label)
      points_read += scanned.rings.sum(ring => ring.points.size)
      batch.push(scanned)
      if points_read - points_packed >= batch_points {
        logs.append(pack_batch(batch, tolerance))
        batch.clear()
        points_packed = points_read
      }
    })

    if ending is :mid_line { cut_short.push(file) }
  }

  logs.append(pack_batch(batch, tolerance))
  bytes = stock.encode(logs)
  save(out, bytes, "stock")
  for file in cut_short { warn_cut_short(file) }
  io.print_error(reports.pack_summary(logs.size, points_read, bytes.size))
}

fn pack_batch(batch: [Scan], tolerance: Tolerance) -> List<Log> {
  parallel.map(batch, scanned => {
    log = coder.pack(scanned, tolerance) catch Overhang { distance } {
      fail Refusal { message: reports.overhang(scanned.record.label, distance) }
    }

    // `coder.pack` proves that there's none. This is kept out of it so that its proof can't lean on
    // a crash, and kept at all since the scans may be thrown away once they're packed.
    if audit.stray_point(log, scanned) is not none { panic("a point is out of tolerance") }
    log
  })
}

fn draw(stock_file: cli.File, label: Str, asked: [Millimeters], out: cli.File?) {
  claim if out is none { io.save_or_print never called }
  claim if fails Refusal(_) { io.save_or_print never called }
  claim if succeeds and out is not none { save returned _ and print never called }

  // What's printed or saved is the sheet, and it's only saved once the name has been found safe.
  claim before print(text) { drawing.sheet returned text }
  claim before save(file, bytes, _) {
    out == file
      and last drawing.sheet returned text
      and bytes == text.bytes
      and io.is_same_file(stock_file.path(), file.path()) returned false
      and recognizing.is_scan(file) returned false
  }

  claim never uses files except [files.read, save]

  log = read_log(stock_file, label)
  sheet = drawing.sheet(log, places(log, asked))
  file = out else return print(sheet)
  if io.is_same_file(stock_file.path(), file.path()) {
    fail Refusal { message: "{file.text()}: the drawing would replace the stock file" }
  }

  if recognizing.is_scan(file) {
    fail Refusal { message: "{file.text()}: the drawing would replace a scan" }
  }

  save(file, sheet, "drawing")
}

fn check(stock_file: cli.File, scans: [cli.File]) {
  logs = read_stock(stock_file)
  var failures = 0, cut_short = List<cli.File>()
  for file in scans {
    ending = each_scan(file, scanned => {
      label = scanned.record.label
      breach = if logs.get(label) is some(log) {
        audit.first_breach(log, scanned)
      } else {
        :missing
      }

      if breach is not none { failures += 1 }
      print("{label}\t{reports.verdict(breach)}\n")
    })

    if ending is :mid_line
        and not cut_short.any(seen => io.is_same_file(seen.path(), file.path())) {
      warn_cut_short(file)
      cut_short.push(file)
    }
  }

  if failures > 0 {
    fail Refusal { message: "{failures.with_noun("log")} failed the check" }
  }
}

fn find(file: cli.File, beam: Beam) {
  offers = search.offers(read_stock(file).values(), beam)
  if offers.is_empty() { fail Refusal { message: "no log has such a piece" } }
  print(reports.offers(offers))
}

fn each_scan(file: cli.File, visit: fn(take Scan) fails Refusal | io.Error) -> Ending {
  var reader = scan.Reader.new()
  {
    ending = lines.each_line(file, line => { visit(reader.add_line(line) else return) })

    visit(reader.finish() else fail Refusal { message: "{file.text()}: it has no logs" })
    ending
  } catch scan.Error { line, problem } {
    fail Refusal { message: "{file.text()}:{line}: {problem.message}" }
  }
}

fn warn_cut_short(file: cli.File) {
  io.print_error("timber: {system.unquoted_line(reports.cut_short(file.text()))}")
}

// Returns the logs by their labels, in the file's order.
fn read_stock(file: cli.File) -> Map<Text, Log> {
  bytes = io.reader(file.path()).read_all()
  decoded = stock.decode(bytes) catch problem {
    fail Refusal { message: "{file.text()}: {problem.message}" }
  }

  var logs = Map<Text, Log>()
  for log in take decoded {
    label = Text(log.record.label)
    if logs.has(label) { fail second_log(file, label) }
    logs[label] = log
  }

  logs
}

fn second_log(file: cli.File, label: Str) -> Refusal {
  Refusal { message: "{file.text()}: a second log is labeled {label}" }
}

fn read_log(file: cli.File, label: Str) -> Log {
  read_stock(file).get(label)
    else fail Refusal { message: "{file.text()}: no log is labeled {label}" }
}

// The distances that were asked for, or else the log's landmarks.
fn places(log: Log, asked: [Millimeters]) -> List<Station> {
  if asked.is_empty() { return log.landmarks() }
  asked.map(distance => {
    if not (0 <= distance.units <= log.record.length) {
      fail Refusal { message: reports.off_the_log(log, distance.units) }
    }

    Station { distance: distance.units, name: "" }
  })
}

fn print(text: Str) { io.with_stdout(add => add(text)) }

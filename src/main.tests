// Runs the real main on a simulated machine, for the tests in commands/.
import server/scenarios { CommandResult, read_file_bytes, run_command, write_file }
import ./made_up/scan_text { octagon }

pub const keyaki = "log 欅 12\nlength 1200.125\nstation 900.5 ほぞ  A\nstation 100\n"
  + octagon(100.0, 300.0)
  + octagon(600.0, 280.0)
  + octagon(1100.0, 260.0)

pub const pine = "log pine\nlength 500\n" + octagon(0.0, 200.0) + octagon(500.0, 200.0)

pub fn with_tool(scene: fn()) {
  scenarios.run(main, autostart: false, files: [("keyaki", keyaki), ("pine", pine)], scene)
}

pub fn with_stock(scene: fn()) {
  with_tool(() => {
    expect run_command("pack keyaki pine -o stock").exit_code == 0
    scene()
  })
}

pub fn saved_bytes(name: Str) -> List<u8> { read_file_bytes(name) else panic("it was saved") }

pub fn refused(message: Str) -> CommandResult {
  CommandResult { exit_code: 1, stderr: "timber: {message}\n" }
}

pub fn printed_drawing(arguments: Str) -> Text {
  printing = run_command("draw {arguments}")
  expect printing.exit_code == 0 and printing.stdout.ends_with("</svg>\n")
  printing.stdout
}

pub const sugi_7 = "log -7 sugi\nlength 3000.50\nstation 2450.500 ほぞ  A\nstation 450\n"
  + octagon(100.0, 300.0)
  + octagon(2900.0, 280.0)

// Its middle ring is 10.5 mm above the others.
pub const bow_8 = "log bow 8\nlength 2000\n"
  + octagon(0.0, 300.0)
  + octagon(1000.0, 300.0, y: 10.5)
  + octagon(2000.0, 300.0)

// The scan has a byte-order mark, a comment and a blank line, and its lines end in CR LF.
pub fn with_shed_stock(scene: fn()) {
  with_tool(() => {
    text = "\u{feff}# From the north shed.\n\n{sugi_7}{bow_8}"
    write_file("yard.scan", text.replace("\n", "\r\n"))
    packing = run_command("pack yard.scan -o yard.stock --tolerance 4")
    expect packing.exit_code == 0 and packing.stdout == ""
    scene()
  })
}

// Saves a file whole or not at all. The claims in main.stet say that nothing else changes one, and
// what has to be checked first.
import cli
import io

// A save ends by syncing the folder, so a disk can fail it when the old file is already gone. It's
// too late for the command to fail then, so it saves again, and warns if that doesn't work either.
pub fn save(file: cli.File, bytes: [u8], what: Str) {
  claim before io.save_or_print(path, _) { path == file.path() }

  io.save_or_print(file.path(), add => add(bytes)) catch e {
    if e.reason is not :other or not has_contents(file, bytes) { fail e }
    io.save_or_print(file.path(), add => add(bytes)) catch again {
      io.print_error("timber: {again}; the {what} is saved, but may not outlast a power cut")
    }
  }
}

fn has_contents(file: cli.File, bytes: [u8]) -> Bool {
  stat = io.stat(file.path()) else return false
  stat.kind is :file and stat.size == bytes.size and io.read(file.path()) == bytes
}

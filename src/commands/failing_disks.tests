// Rule 6, when the disk fails, the power is cut or the command is killed.
import server/scenarios {
  CommandResult, check_all_or_nothing, main_host, power_loss, read_file_bytes, run_command,
  write_file,
}
import ../main { printed_drawing, saved_bytes, with_stock }

// The two commands that save a file, as they're run here to save one that's named out.
table Saver | command: Str               | what: Str {
  packing   | "pack pine -o out"         | "stock"
  drawing   | "draw stock pine 0 -o out" | "drawing"
}

// `before` is the old file, if there is one. `whole` and `summary` are what a sound disk gets the
// command to save and to say.
data Save { saver: Saver, before: List<u8>?, whole: List<u8>, summary: Text }

// Tries both commands, with and without an old file.
fn with_each_save(scene: fn(Save)) {
  with_stock(() => {
    saver = each(Saver.all)
    if each(true, false) {
      write_file(
        "out",
        if saver is :packing { saved_bytes("stock") } else { concat(["the old drawing"]) },
      )
    }

    (whole, summary) = match saver {
      :packing => {
        packing = run_command("pack pine -o new")
        expect packing.exit_code == 0
        (saved_bytes("new"), packing.stderr)
      }
      :drawing => (printed_drawing("stock pine 0").into_bytes(), Text(""))
    }

    scene(Save { saver, before: read_file_bytes("out"), whole, summary })
  })
}

// This takes any exit code of 0 to outlast a power cut, even with a warning that it may not. So the
// disk's errors are left to the tests below.
test "after a kill or a power cut, a stock file or a drawing is the old one or the new one"
    with scenarios {
  with_each_save(tried => {
    reads: List<Text> = if tried.saver is :packing { ["list out"] } else { [] }
    check_all_or_nothing(tried.saver.command, reads: reads, except: [:error])
  })
}

test "whatever fails, a stock file or a drawing is whole, and lasts if it was saved with no warning"
    with scenarios {
  with_each_save(tried => {
    outcome = simulate(() => run_command(tried.saver.command))
    power_loss()
    is_promised = outcome.exit_code == 0 and not outcome.stderr.contains("may not outlast")
    after = read_file_bytes("out")
    expect after == tried.whole or (after == tried.before and not is_promised)
  })
}

test "wherever the disk fails, a pack or a draw saves its whole file or fails and changes nothing"
    with scenarios {
  with_each_save(tried => {
    failing: List<Int> = [each(0..10), each(0..10)]
    main_host().edit_disk(disk => { disk.failing_changes = failing })
    outcome = run_command(tried.saver.command)
    if outcome.exit_code == 0 {
      expect read_file_bytes("out") == tried.whole
    } else {
      expect outcome.exit_code == 2 and read_file_bytes("out") == tried.before
    }
  })
}

// The first sync is the file's, and the second its folder's.
test "a disk that stops syncing fails a pack or a draw, or is warned of if the file is in place"
    with scenarios {
  with_each_save(tried => {
    trouble = "timber: \"out\": the system reported an error"
    warning = "{trouble}; the {tried.saver.what} is saved, but may not outlast a power cut\n"
    (syncs, expected) = each(
      (0, CommandResult { exit_code: 2, stderr: "{trouble}\n" }),
      (1, CommandResult { stderr: warning + tried.summary }),
      (2, CommandResult { stderr: tried.summary }),
    )

    main_host().edit_disk(disk => { disk.syncs_before_failure = syncs })
    expect run_command(tried.saver.command) == expected
    expect read_file_bytes("out") == if syncs == 0 { tried.before } else { tried.whole }
  })
}

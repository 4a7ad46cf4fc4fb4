// `check`, and stock files that every command has to refuse.
import server/scenarios { CommandResult, run_command, write_file }
import ../main {
  bow_8, keyaki, pine, refused, saved_bytes, sugi_7, with_shed_stock, with_stock, with_tool,
}
import ../stock

test "a file that isn't sound stock is refused" with scenarios {
  with_stock(() => {
    expect run_command("list pine") == refused("pine: it isn't a stock file")
    write_file("stock", saved_bytes("stock")[..50])
    expect run_command("list stock") == refused("stock: it's damaged or incomplete")
  })
}

// Writes the logs of several scans to one stock file, as another program might join them.
fn write_joined_stock(scans: [Text]) {
  logs = scans.flat_map(scan => {
    write_file("part", scan)
    expect run_command("pack part -o stock").exit_code == 0
    stock.decode(saved_bytes("stock"))
  })

  write_file("stock", stock.encode(logs))
}

test "the check doesn't pass a stock in which a thicker log has the same label" with scenarios {
  with_tool(() => {
    write_joined_stock([keyaki.replace("欅 12", "pine"), pine])
    expect run_command("check stock pine") == refused("stock: a second log is labeled pine")
  })
}

test "every command refuses a stock just when a label is repeated" with scenarios {
  labels = [each("pine", "oak"), "pine", each("pine", "oak", "Pine")]
  with_tool(() => {
    write_joined_stock(labels.map(label => pine.replace("pine", label)))
    for command in [
      "list stock",
      "diameter stock pine",
      "draw stock pine",
      "check stock pine",
      "find stock 100 0",
    ] {
      expect run_command(command).exit_code == if Set.of(labels).size == 3 { 0 } else { 1 }
    }
  })
}

test "a stock file passes the check against its own scans" with scenarios {
  with_stock(() => {
    expect run_command("check stock pine keyaki")
      == CommandResult { stdout: "pine\tok\n欅 12\tok\n" }
  })
}

test "the check finds each way that a scan can differ" with scenarios {
  with_stock(() => {
    write_file(
      "others",
      [
        pine.replace("log pine", "log oak"),
        pine.replace("length 500", "length 501"),
        pine + "110 44\n",
        "log pine\nlength 500\nring 0\n100 40\n-100 40\n-40 -100\n",
      ].join(""),
    )

    expect run_command("check stock others") == CommandResult {
      exit_code: 1,
      stdout: """
        oak\tit isn't in the stock file
        pine\tits length or stations differ
        pine\tthe point 110 44 of the ring at 500 is out of tolerance
        pine\tthe ring at 0 is thinner than reported

        """,
      stderr: "timber: 4 logs failed the check\n",
    }
  })
}

test "the check minds a label's capitals, and a micrometer of length" with scenarios {
  with_shed_stock(() => {
    longer = bow_8.replace("length 2000", "length 2000.001")
    write_file("others.scan", bow_8.replace("bow", "Bow") + longer + sugi_7)
    expect run_command("check yard.stock others.scan") == CommandResult {
      exit_code: 1,
      stdout: "Bow 8\tit isn't in the stock file\nbow 8\tits length or stations differ\n-7 sugi\tok\n",
      stderr: "timber: 2 logs failed the check\n",
    }
  })
}

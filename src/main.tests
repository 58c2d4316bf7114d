// These tests run the real main on a simulated machine.
import server/scenarios { CommandResult, run_command, write_file }
import ./samples { village_csv }

const expected_map: Str = embed "../test/expected/map.txt"
const expected_statement: Str = embed "../test/expected/statement.txt"

fn with_tool(scene: fn()) {
  scenarios.run(main, autostart: false, files: [("village.csv", village_csv)], scene)
}

fn refused(exit_code: u8, message: Str) -> CommandResult {
  CommandResult { exit_code, stderr: "exit-costs: {message}\n" }
}

test "statement prints every contract's working" with scenarios {
  with_tool(() => {
    expect run_command("statement village.csv --month 35 --price 720,000")
      == CommandResult { stdout: expected_statement }
  })
}

test "help lists a command's options" with scenarios {
  with_tool(() => {
    help = """
      usage: exit-costs statement [options] FILE
      print each contract's worked statement at one point
        --month N       leave at the end of month N of the stay (1 to 720) (required)
        --price AMOUNT  the resale price (required)
        -h, --help

      """
    expect run_command("statement --help") == CommandResult { stdout: help }
  })
}

test "a file that can't be used ends with 1" with scenarios {
  with_tool(() => {
    expect run_command("statement x.csv --month 1 --price 1")
      == refused(1, "x.csv: no such file or folder")

    write_file("x.csv", village_csv.replace("Wattle Fixed", "banksia classic"))
    expect run_command("statement x.csv --month 1 --price 1")
      == refused(1, "x.csv: line 3: an earlier contract has the same name")
  })
}

test "a point that's out of range ends with 2" with scenarios {
  with_tool(() => {
    expect run_command("statement village.csv --month {each(0, 721)} --price 1")
      == refused(2, "--month must be 1 to 720 (see --help)")
    expect run_command("statement village.csv --month 1 --price -1").exit_code == 2
  })
}

test "map draws the usual months and prices, and gives the scores" with scenarios {
  with_tool(() => {
    expect run_command("map village.csv --step 50,000") == CommandResult { stdout: expected_map }
  })
}

test "the verdict speaks of the grid that was asked for" with scenarios {
  with_tool(() => {
    bounds = "--from-month 6 --to-month 24 --from-price 800000 --to-price 810000.99 --step 2500"
    output = run_command("map village.csv {bounds}").stdout
    expect output.contains("from 6 to 24\nResold at $800,000 to $810,000, in steps of $2,500\n")
    expect output.ends_with(
      "\nJarrah Freehold is always cheaper on this grid: it wins at every point.\n"
        + "Note: every home got the same resale price. If their values differ, compare by growth.\n"
    )
  })
}

test "an empty grid ends with 2" with scenarios {
  with_tool(() => {
    expect run_command("map village.csv --from-month 9 --to-month 8")
      == refused(2, "--from-month is after --to-month (see --help)")
    expect run_command("map village.csv --step 0")
      == refused(2, "--step must be at least 0.01 (see --help)")
    expect run_command("map village.csv --to-price 1000")
      == refused(2, "--from-price ($300,000) is above --to-price ($1,000)")
  })
}

test "a lone contract isn't called always cheaper" with scenarios {
  with_tool(() => {
    write_file("one.csv", village_csv.lines()[..2].join("\n"))
    expect run_command("map one.csv")
      == refused(1, "one.csv: a map needs at least two contracts to compare")
  })
}

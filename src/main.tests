// These tests run the real main on a simulated machine.
import server/scenarios { CommandResult, run_command, write_file }
import ./samples { village_csv }

const expected_statement: Str = embed "../test/expected/statement.txt"

fn with_tool(scene: fn()) {
  scenarios.run(main, autostart: false, files: [("village.csv", village_csv)], scene)
}

fn refused(exit_code: u8, message: Str) -> CommandResult {
  CommandResult { exit_code, stderr: "exit-costs: {message}\n" }
}

test "statement prints every contract's working" with scenarios {
  with_tool(() => {
    expect run_command("statement village.csv --month 35 --price 720,000")
      == CommandResult { stdout: expected_statement }
  })
}

test "a file that can't be used ends with 1" with scenarios {
  with_tool(() => {
    expect run_command("statement x.csv --month 1 --price 1")
      == refused(1, "x.csv: no such file or folder")

    write_file("x.csv", village_csv.replace("Wattle Fixed", "banksia classic"))
    expect run_command("statement x.csv --month 1 --price 1")
      == refused(1, "x.csv: line 3: an earlier contract has the same name")
  })
}

test "a point that's out of range ends with 2" with scenarios {
  with_tool(() => {
    expect run_command("statement village.csv --month {each(0, 721)} --price 1")
      == refused(2, "--month must be 1 to 720 (see --help)")
    expect run_command("statement village.csv --month 1 --price -1").exit_code == 2
  })
}

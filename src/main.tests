// Runs the real main on a simulated machine. The tests in end_to_end/ share these helpers.
import server/scenarios { CommandResult, run_command, write_file }
import ./samples { homes_csv, sheet_of, village_csv }

const expected_files = embed "../test/expected/"

pub fn with_tool(scene: fn()) {
  scenarios.run(
    main,
    autostart: false,
    files: [("village.csv", village_csv), ("homes.csv", homes_csv)],
    scene,
  )
}

// Writes x.csv.
pub fn write_sheet(rows: [Text], extra: [Str] = []) { write_file("x.csv", sheet_of(rows, extra)) }

// A run that succeeds, and prints just what one of the files in test/expected holds.
pub fn prints(name: Str) -> CommandResult {
  (_, output) = expected_files.first_where(file => file.0 == name) else panic("the file is there")
  CommandResult { stdout: output.utf8_lossy() }
}

pub fn refused(exit_code: u8, message: Str) -> CommandResult {
  CommandResult { exit_code, stderr: "exit-costs: {message}\n" }
}

test "help lists a command's options" with scenarios {
  with_tool(() => {
    help = """
      usage: exit-costs statement [options] FILE
      print each contract's worked statement at one point
        --month N       leave at the end of month N of the stay (1 to 720) (required)
        --price AMOUNT  the resale price of every home
        --growth RATE   or else the yearly change in each home's value, such as 4%
        -h, --help

      """
    expect run_command("statement --help") == CommandResult { stdout: help }
  })
}

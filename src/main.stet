// The command line. Only this module reads files or prints.
import cli
import io
import system
import ./contract { Month }
import ./money { Dollars }
import ./sheet { Contracts }
import ./statement_text

// Compares what it costs to leave a retirement village under each contract in a CSV file.
type Command =
  | statement(file: cli.File, Point)  // print each contract's worked statement at one point

data Point {
  month: Month,    // leave at the end of month N of the stay
  price: Dollars,  // the resale price
}

Command is cli.Cli
Point is cli.Cli { month as "--month N", price as "--price AMOUNT" }

type Refusal { message: Text }

fn read_contracts(file: cli.File) -> Contracts {
  text = io.read_text(file.path()) catch e { fail Refusal { message: e.unquoted() } }
  sheet.read(text) catch e { fail Refusal { message: "{file.text()}: {e}" } }
}

fn run(command: Command) -> Text {
  match command {
    :statement(file, point) =>
      statement_text.report(read_contracts(file), point.month, point.price.cents)
  }
}

fn main() -> u8 {
  command = cli.read<Command>("exit-costs") catch e { return cli.report(e) }
  output = run(command) catch refusal {
    return io.report(1, "exit-costs: {system.unquoted_line(refusal.message)}")
  }

  io.with_stdout(add => add(output)) catch e {
    return io.report(3, "exit-costs: the output is incomplete: {e}")
  }

  0
}

// The command line. Only this module reads files or prints.
import cli
import io
import system
import terminal
import ./contract { Contracts, Month }
import ./grid { Grid, GrowthRates, Months, Prices }
import ./growth { Growth, GrowthPercent, StepPercent }
import ./map_report
import ./market { Market, NoResale }
import ./money { Dollars, dollars_text }
import ./sheet
import ./statement_text

// Compares what it costs to leave a retirement village under each contract in a CSV file.
type Command =
  // draw which contract costs least, by leaving month and resale price or growth rate
  | map(file: cli.File, Bounds)
  | statement(file: cli.File, Point)  // print each contract's worked statement at one point

data Bounds {
  from_month: Month = 1,                      // the first leaving month
  to_month: Month = grid.default_last_month,  // the last leaving month
  // the lowest resale price (default: half the lowest entry price or home value)
  from_price: Dollars?,
  to_price: Dollars?,  // the highest (default: three times the highest entry price or home value)
  step: Dollars?,  // the gap between resale prices (default: $100)
  by_growth: Bool,  // compare by the yearly change in each home's value, and not by price
  from_growth: GrowthPercent?,  // the lowest rate (default: -2%)
  to_growth: GrowthPercent?,  // the highest (default: 8%)
  growth_step: StepPercent?,  // the gap between rates (default: 0.01%)
}
  where from_month <= to_month, "--from-month is after --to-month",
    by_growth or from_growth is none, "--from-growth needs --by-growth",
    by_growth or to_growth is none, "--to-growth needs --by-growth",
    by_growth or growth_step is none, "--growth-step needs --by-growth",
    not by_growth or from_price is none, "--from-price can't be used with --by-growth",
    not by_growth or to_price is none, "--to-price can't be used with --by-growth",
    not by_growth or step is none, "--step can't be used with --by-growth",
    step?.cents != 0, "--step must be at least 0.01",
    first_growth(from_growth) <= growth_limit(to_growth), "--from-growth is above --to-growth"

fn first_growth(given: GrowthPercent?) -> Growth {
  given?.basis_points else grid.default_growth_rates.first
}

fn growth_limit(given: GrowthPercent?) -> Growth {
  given?.basis_points else grid.default_growth_rates.limit
}

data Point {
  month: Month,            // leave at the end of month N of the stay
  price: Dollars?,         // the resale price of every home
  growth: GrowthPercent?,  // or else the yearly change in each home's value, such as 4%
} where (price is none) != (growth is none), "exactly one of --price and --growth is needed"

Command is cli.Cli

Bounds is cli.Cli {
  from_price as "--from-price AMOUNT"
  to_price as "--to-price AMOUNT"
  step as "--step AMOUNT"
  from_growth as "--from-growth RATE"
  to_growth as "--to-growth RATE"
  growth_step as "--growth-step RATE"
}

Point is cli.Cli {
  month as "--month N", price as "--price AMOUNT", growth as "--growth RATE"
}

type Refusal { exit_code: u8 = 1, message: Text }

fn read_contracts(file: cli.File) -> Contracts {
  text = io.read_text(file.path()) catch e { fail Refusal { message: e.unquoted() } }
  sheet.read(text) catch e { fail Refusal { message: "{file.text()}: {e}" } }
}

fn prices_for(contracts: Contracts, bounds: Bounds) -> Prices {
  // An end that the user didn't give leaves out no home's value, to within a step.
  claim if succeeds {
    every contract in contracts {
      if contract.home_value is some(value) {
        (bounds.from_price is not none or result.first <= value)
          and (bounds.to_price is not none or value < result.last() + result.step)
      }
    }
  }

  // The defaults always make a grid.
  claim if bounds.from_price is none and bounds.to_price is none { succeeds }

  step = bounds.step?.cents else grid.default_step
  first = bounds.from_price?.cents else grid.default_first_price(contracts, step)
  limit = bounds.to_price?.cents else grid.default_price_limit(contracts)
  if first > limit {
    fail Refusal {
      exit_code: 2,
      message: "--from-price ({dollars_text(first)}) is above --to-price ({dollars_text(limit)})",
    }
  }

  Prices { first, limit, step }
}

fn growth_rates_for(bounds: Bounds) -> GrowthRates {
  GrowthRates {
    first: first_growth(bounds.from_growth),
    limit: growth_limit(bounds.to_growth),
    step: bounds.growth_step?.basis_points else grid.default_growth_rates.step,
  }
}

fn grid_for(contracts: Contracts, bounds: Bounds) -> Grid {
  Grid {
    months: Months { first: bounds.from_month, last: bounds.to_month },
    side: if bounds.by_growth {
      :rates(growth_rates_for(bounds))
    } else {
      :prices(prices_for(contracts, bounds))
    },
  }
}

fn market_at(point: Point) -> Market {
  if point.price is some(price) { return :price(price.cents) }
  :growth(point.growth?.basis_points else panic("there's a rate if there's no price"))
}

fn refusal_for(problem: NoResale, file: cli.File) -> Refusal {
  match problem {
    :no_home_value => Refusal { message: "{file.text()}: {problem}" }
    :too_large(_) => Refusal { exit_code: 2, message: "{problem}" }
  }
}

fn run(command: Command) -> Text {
  match command {
    :map(file, bounds) => {
      contracts = read_contracts(file)
      if contracts.size < 2 {
        fail Refusal { message: "{file.text()}: a map needs at least two contracts to compare" }
      }

      in_color = terminal.palette(:output) is :ansi256 | :true_color
      map_report.report(contracts, grid_for(contracts, bounds), in_color) catch NoResale(e) {
        fail refusal_for(e, file)
      }
    }
    :statement(file, point) => {
      contracts = read_contracts(file)
      statement_text.report(contracts, point.month, market_at(point)) catch e {
        fail refusal_for(e, file)
      }
    }
  }
}

// Returns the exit code. Help comes through here too, so that all lost output has the same one.
fn print(output: Str) -> u8 {
  io.with_stdout(add => add(output)) catch e {
    return io.report(3, "exit-costs: the output is incomplete: {e}")
  }

  0
}

fn main() -> u8 {
  command = cli.read<Command>("exit-costs", prints_help: false) catch e {
    if e.reason is not :help { return cli.report(e) }
    return print(e.help.map(line => line.unquoted() + "\n").join(""))
  }

  output = run(command) catch refusal {
    return io.report(refusal.exit_code, "exit-costs: {system.unquoted_line(refusal.message)}")
  }

  print(output)
}

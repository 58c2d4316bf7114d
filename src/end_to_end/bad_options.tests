// Options that are wrong, or that ask for more than the file can give.
import server/scenarios { run_command }
import ../main { refused, with_tool, write_sheet }
import ../samples { large, small }

test "a point that's out of range ends with 2" with scenarios {
  with_tool(() => {
    expect run_command("statement village.csv --month {each(0, 721)} --price 1")
      == refused(2, "--month must be 1 to 720 (see --help)")
    expect run_command("statement village.csv --month 1 --price -1").exit_code == 2
  })
}

test "a statement needs a price or a rate, and not both" with scenarios {
  with_tool(() => {
    expect run_command("statement homes.csv --month 1{each("", " --price 1 --growth 1%")}")
      == refused(2, "exactly one of --price and --growth is needed (see --help)")
  })
}

test "a statement by growth needs a rate in range, home values and prices that fit" with scenarios {
  with_tool(() => {
    bad_rate = run_command("statement homes.csv --month 1 --growth {each("4", "-20.01%")}")
    expect bad_rate.exit_code == 2 and bad_rate.stdout.is_empty()
    expect bad_rate.stderr.starts_with("exit-costs: --growth must be a percentage from -20% to 20%")

    expect run_command("statement village.csv --month 30 --growth 4%")
      == refused(1, "village.csv: comparing by growth needs the column home_value")

    // Small still fits, and Discount doesn't, but comes later in the file.
    expect run_command("statement homes.csv --month 492 --growth 20%")
      == refused(2, "the home under Large would resell for over $1,000,000,000")
  })
}

test "an empty grid ends with 2" with scenarios {
  with_tool(() => {
    expect run_command("map village.csv --from-month {each("9 --to-month 8", "500")}")
      == refused(2, "--from-month is after --to-month (see --help)")
    expect run_command("map village.csv --step 0")
      == refused(2, "--step must be at least 0.01 (see --help)")
    expect run_command("map village.csv --to-price 1000")
      == refused(2, "--from-price ($300,000) is above --to-price ($1,000)")
  })
}

test "an option for the other kind of map is refused by name" with scenarios {
  with_tool(() => {
    for option in ["--from-growth", "--to-growth", "--growth-step"] {
      expect run_command("map homes.csv {option} 9%")
        == refused(2, "{option} needs --by-growth (see --help)")
    }

    for option in ["--from-price", "--to-price", "--step"] {
      expect run_command("map homes.csv --by-growth {option} 100")
        == refused(2, "{option} can't be used with --by-growth (see --help)")
    }
  })
}

test "rates that make no grid end with 2, before the file is read" with scenarios {
  with_tool(() => {
    for rates in ["--from-growth 8.01%", "--to-growth -2.01%", "--from-growth 1% --to-growth 0%"] {
      expect run_command("map x.csv --by-growth {rates}")
        == refused(2, "--from-growth is above --to-growth (see --help)")
    }

    for step in ["0%", "-1%", "20.01%", "0.015%", "1"] {
      result = run_command("map x.csv --by-growth --growth-step {step}")
      expect result.exit_code == 2 and result.stdout.is_empty()
      expect result.stderr.starts_with(
        "exit-costs: --growth-step must be a percentage from 0.01% to 20%"
      )
    }
  })
}

test "a map by growth needs home values, and prices that fit at every grid point" with scenarios {
  with_tool(() => {
    expect run_command("map village.csv --by-growth")
      == refused(1, "village.csv: comparing by growth needs the column home_value")

    write_sheet(["{small},450000", "{large},800000"], ["home_value"])
    expect run_command("map x.csv --by-growth --to-growth 20%")
      == refused(2, "the home under Large would resell for over $1,000,000,000")

    // Large is the first to pass the limit, but Small comes first in the file.
    expect run_command("map x.csv --by-growth --to-growth 20% --to-month 720")
      == refused(2, "the home under Small would resell for over $1,000,000,000")

    // No step lands on 20%.
    rates = "--from-growth -1% --to-growth 20% --growth-step 11%"
    expect run_command("map x.csv --by-growth --from-month 480 {rates}").exit_code == 0
  })
}

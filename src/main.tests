// These tests run the real main on a simulated machine.
import server/scenarios { CommandResult, run_command, write_file }
import ./samples { homes_csv, sheet_of, village_csv }

const expected_map: Str = embed "../test/expected/map.txt"
const expected_statement: Str = embed "../test/expected/statement.txt"
const expected_rising: Str = embed "../test/expected/statement_rising.txt"
const expected_falling: Str = embed "../test/expected/statement_falling.txt"
const expected_twins: Str = embed "../test/expected/map_twins.txt"
const expected_note: Str = embed "../test/expected/map_note.txt"
const expected_minimum: Str = embed "../test/expected/statement_minimum.txt"
const expected_minimum_edge: Str = embed "../test/expected/statement_minimum_edge.txt"
const expected_minimum_capped: Str = embed "../test/expected/statement_minimum_capped.txt"
const expected_minimum_growth: Str = embed "../test/expected/statement_minimum_growth.txt"
const expected_minimum_map: Str = embed "../test/expected/map_minimum.txt"
const expected_minimum_growth_map: Str = embed "../test/expected/map_minimum_growth.txt"
const expected_high_values: Str = embed "../test/expected/map_high_values.txt"
const expected_low_values: Str = embed "../test/expected/map_low_values.txt"
const expected_ties: Str = embed "../test/expected/map_ties.txt"
const expected_spaces: Str = embed "../test/expected/statement_spaces.txt"

fn with_tool(scene: fn()) {
  scenarios.run(
    main,
    autostart: false,
    files: [("village.csv", village_csv), ("homes.csv", homes_csv)],
    scene,
  )
}

fn write_sheet(rows: [Text], extra: [Str] = []) { write_file("x.csv", sheet_of(rows, extra)) }

// These rows have just the required columns.
const banksia = "Banksia,600000,520,3%,entry,0%,4%,30%,50%,50%,25000"
const wattle = "Wattle,600000,520,3%,entry,0%,6%,30%,50%,50%,25000"
const acacia = "Acacia,640000,700,3%,entry,1%,2.5%,10%,25%,0%,10000"
const jarrah = "Jarrah,500000,600,3%,resale,3%,6%,35%,100%,100%,20000"
const small = "Small,450000,520,3%,entry,0%,6%,30%,50%,50%,25000"
const large = "Large,800000,520,3%,entry,0%,2%,10%,50%,50%,25000"
const discount = "Discount,500000,600,3%,resale,3%,6%,35%,100%,100%,20000"

fn refused(exit_code: u8, message: Str) -> CommandResult {
  CommandResult { exit_code, stderr: "exit-costs: {message}\n" }
}

test "statement prints every contract's working" with scenarios {
  with_tool(() => {
    expect run_command("statement village.csv --month 35 --price 720,000")
      == CommandResult { stdout: expected_statement }
  })
}

test "help lists a command's options" with scenarios {
  with_tool(() => {
    help = """
      usage: exit-costs statement [options] FILE
      print each contract's worked statement at one point
        --month N       leave at the end of month N of the stay (1 to 720) (required)
        --price AMOUNT  the resale price of every home
        --growth RATE   or else the yearly change in each home's value, such as 4%
        -h, --help

      """
    expect run_command("statement --help") == CommandResult { stdout: help }
  })
}

test "a file that can't be used ends with 1" with scenarios {
  with_tool(() => {
    expect run_command("statement x.csv --month 1 --price 1")
      == refused(1, "x.csv: no such file or folder")

    write_sheet([banksia, wattle.replace("Wattle", "banksia")])
    expect run_command("statement x.csv --month 1 --price 1")
      == refused(1, "x.csv: line 3: an earlier contract has the same name")
  })
}

test "a point that's out of range ends with 2" with scenarios {
  with_tool(() => {
    expect run_command("statement village.csv --month {each(0, 721)} --price 1")
      == refused(2, "--month must be 1 to 720 (see --help)")
    expect run_command("statement village.csv --month 1 --price -1").exit_code == 2
  })
}

test "map draws the usual months and prices, and gives the scores" with scenarios {
  with_tool(() => {
    expect run_command("map village.csv --step 50,000") == CommandResult { stdout: expected_map }
  })
}

test "the verdict speaks of the grid that was asked for" with scenarios {
  with_tool(() => {
    bounds = "--from-month 6 --to-month 24 --from-price 800000 --to-price 810000.99 --step 2500"
    output = run_command("map village.csv {bounds}").stdout
    expect output.contains("from 6 to 24\nResold at $800,000 to $810,000, in steps of $2,500\n")
    expect output.ends_with(
      "\nJarrah Freehold is always cheaper on this grid: it wins at every point.\n"
        + "Note: every home got the same resale price. If their values differ, compare by growth.\n"
    )
  })
}

test "an empty grid ends with 2" with scenarios {
  with_tool(() => {
    expect run_command("map village.csv --from-month 9 --to-month 8")
      == refused(2, "--from-month is after --to-month (see --help)")
    expect run_command("map village.csv --step 0")
      == refused(2, "--step must be at least 0.01 (see --help)")
    expect run_command("map village.csv --to-price 1000")
      == refused(2, "--from-price ($300,000) is above --to-price ($1,000)")
  })
}

test "a lone contract isn't called always cheaper" with scenarios {
  with_tool(() => {
    write_sheet([banksia])
    expect run_command("map x.csv")
      == refused(1, "x.csv: a map needs at least two contracts to compare")
  })
}

test "a statement by growth resells each home for its own price" with scenarios {
  with_tool(() => {
    write_sheet(["{small},450000", "{large},800000"], ["home_value"])
    expect run_command("statement x.csv --month 30 --growth 4%")
      == CommandResult { stdout: expected_rising }

    upfront = "Upfront,700000,600,3%,entry,0%,1%,5%,50%,25%,0"
    write_sheet(["{discount},612345.67", "{upfront},612345.67"], ["home_value"])
    expect run_command("statement x.csv --month 19 --growth -1.75%")
      == CommandResult { stdout: expected_falling }
  })
}

test "a statement needs a price or a rate, and not both" with scenarios {
  with_tool(() => {
    expect run_command("statement homes.csv --month 1{each("", " --price 1 --growth 1%")}")
      == refused(2, "exactly one of --price and --growth is needed (see --help)")
  })
}

test "a statement by growth needs a rate in range, home values and prices that fit" with scenarios {
  with_tool(() => {
    bad_rate = run_command("statement homes.csv --month 1 --growth {each("4", "-20.01%")}")
    expect bad_rate.exit_code == 2 and bad_rate.stdout.is_empty()
    expect bad_rate.stderr.starts_with("exit-costs: --growth must be a percentage from -20% to 20%")

    expect run_command("statement village.csv --month 30 --growth 4%")
      == refused(1, "village.csv: comparing by growth needs the column home_value")

    // Small still fits, and Discount doesn't, but comes later in the file.
    expect run_command("statement homes.csv --month 492 --growth 20%")
      == refused(2, "the home under Large would resell for over $1,000,000,000")
  })
}

test "a map by growth stops at the last step that doesn't pass --to-growth" with scenarios {
  with_tool(() => {
    twin = "Twin,450000,520,3%,entry,0%,6%,30%,100%,100%,25000"
    write_sheet(["{small},450000", "{twin},450000"], ["home_value"])
    rates = "--from-growth -3% --to-growth 4% --growth-step 1.5%"
    expect run_command("map x.csv --by-growth --from-month 10 --to-month 14 {rates}")
      == CommandResult { stdout: expected_twins }
  })
}

test "a map by price warns that the entry prices differ" with scenarios {
  with_tool(() => {
    write_sheet([small, large])
    expect run_command(
      "map x.csv --to-month 24 --from-price 400000 --to-price 900000 --step 100000"
    ) == CommandResult { stdout: expected_note }
  })
}

test "an option for the other kind of map is refused by name" with scenarios {
  with_tool(() => {
    for option in ["--from-growth", "--to-growth", "--growth-step"] {
      expect run_command("map homes.csv {option} 9%")
        == refused(2, "{option} needs --by-growth (see --help)")
    }

    for option in ["--from-price", "--to-price", "--step"] {
      expect run_command("map homes.csv --by-growth {option} 100")
        == refused(2, "{option} can't be used with --by-growth (see --help)")
    }
  })
}

test "rates that make no grid end with 2, before the file is read" with scenarios {
  with_tool(() => {
    for rates in ["--from-growth 8.01%", "--to-growth -2.01%", "--from-growth 1% --to-growth 0%"] {
      expect run_command("map x.csv --by-growth {rates}")
        == refused(2, "--from-growth is above --to-growth (see --help)")
    }

    for step in ["0%", "-1%", "20.01%", "0.015%", "1"] {
      result = run_command("map x.csv --by-growth --growth-step {step}")
      expect result.exit_code == 2 and result.stdout.is_empty()
      expect result.stderr.starts_with(
        "exit-costs: --growth-step must be a percentage from 0.01% to 20%"
      )
    }
  })
}

test "a map by growth needs home values, and prices that fit at every grid point" with scenarios {
  with_tool(() => {
    expect run_command("map village.csv --by-growth")
      == refused(1, "village.csv: comparing by growth needs the column home_value")

    write_sheet(["{small},450000", "{large},800000"], ["home_value"])
    expect run_command("map x.csv --by-growth --to-growth 20%")
      == refused(2, "the home under Large would resell for over $1,000,000,000")

    // Large is the first to pass the limit, but Small comes first in the file.
    expect run_command("map x.csv --by-growth --to-growth 20% --to-month 720")
      == refused(2, "the home under Small would resell for over $1,000,000,000")

    // No step lands on 20%.
    rates = "--from-growth -1% --to-growth 20% --growth-step 11%"
    expect run_command("map x.csv --by-growth --from-month 480 {rates}").exit_code == 0
  })
}

test "a minimum makes a short stay dearer, in a statement and on a map" with scenarios {
  with_tool(() => {
    write_sheet(["{banksia},30000", "{wattle},0"], ["departure_minimum"])
    expect run_command("statement x.csv --month 6 --price 620000")
      == CommandResult { stdout: expected_minimum }
    expect run_command(
      "map x.csv --to-month 20 --from-price 500000 --to-price 800000 --step 100000"
    ) == CommandResult { stdout: expected_minimum_map }
  })
}

test "a cent decides whether the minimum is charged" with scenarios {
  with_tool(() => {
    terms = banksia.trim_prefix("Banksia,")
    write_sheet(
      ["Equal,{terms},30000", "Cent over,{terms},\"$30,000.01\"", "Cent under,{terms},29999.99"],
      ["departure_minimum"],
    )
    expect run_command("statement x.csv --month 15 --price 590000")
      == CommandResult { stdout: expected_minimum_edge }
  })
}

test "a minimum is counted by growth too" with scenarios {
  with_tool(() => {
    rows: List<Text> = ["{banksia},30000,600000", "{acacia},42500.50,655000", "{jarrah},0,500000"]
    write_sheet(rows, ["departure_minimum", "home_value"])
    expect run_command("statement x.csv --month 19 --growth 4%")
      == CommandResult { stdout: expected_minimum_growth }
    expect run_command("map x.csv --by-growth --to-month 60 --growth-step 1%")
      == CommandResult { stdout: expected_minimum_growth_map }
  })
}

test "a minimum that's blank, or for a fee on the resale price, ends with 1" with scenarios {
  with_tool(() => {
    write_sheet(["{banksia},30000", "{wattle},"], ["departure_minimum"])
    expect run_command("statement x.csv --month 6 --price 620000") == refused(
      1,
      "x.csv: line 3: departure_minimum is blank, but every row must fill it if the column is there",
    )

    rows: List<Text> = [
      "{banksia},30000,600000",
      "{acacia},42500.50,655000",
      "{jarrah},15000,500000",
    ]
    write_sheet(rows, ["departure_minimum", "home_value"])
    expect run_command("map x.csv")
      == refused(1, "x.csv: line 4: departure_minimum must be 0 if departure_base is resale")
  })
}

test "minimums of 0 change no answer" with scenarios {
  with_tool(() => {
    write_sheet(village_csv.lines()[1..].map(row => "{row},0"), ["departure_minimum"])
    expect run_command("statement x.csv --month 35 --price 720,000")
      == CommandResult { stdout: expected_statement }
    expect run_command("map x.csv --step 50,000") == CommandResult { stdout: expected_map }
  })
}

test "a cap of 0% that would wipe out a departure fee ends with 1" with scenarios {
  with_tool(() => {
    refusal = refused(
      1,
      "x.csv: line 2: departure_cap is 0%, but the contract has a departure fee (write 100% for no cap)",
    )

    write_sheet(
      [
        "Oak,600000,500,3%,entry,0%,4%,0%,50%,50%,20000,30000",
        "Elm,600000,500,3%,entry,0%,2%,10%,50%,50%,20000,0",
      ],
      ["departure_minimum"],
    )
    expect run_command("map x.csv") == refusal

    write_sheet(["Oak,600000,500,3%,resale,0%,0% 4%,0%,50%,50%,20000"])
    expect run_command("statement x.csv --month 6 --price 600000") == refusal
  })
}

test "a statement mentions a minimum that's above the cap" with scenarios {
  with_tool(() => {
    write_sheet(
      [
        "Above,90000,500,3%,entry,0%,2%,10%,50%,50%,2000,15000",
        "Equal,90000,500,3%,entry,0%,2%,10%,50%,50%,2000,9000",
        "No fee,90000,900,3%,entry,0%,0%,0%,0%,0%,2000,0",
      ],
      ["departure_minimum"],
    )
    expect run_command("statement x.csv --month 6 --price 92000")
      == CommandResult { stdout: expected_minimum_capped }
  })
}

test "a home value of 0 ends with 1, in every command" with scenarios {
  with_tool(() => {
    write_sheet(
      [
        "Oak,600000,500,3%,resale,0%,6%,30%,0%,0%,20000,0",
        "Elm,600000,500,3%,entry,0%,2%,10%,0%,0%,20000,600000",
      ],
      ["home_value"],
    )
    for command in [
      "map x.csv --by-growth",
      "map x.csv",
      "statement x.csv --month 6 --growth 4%",
      "statement x.csv --month 6 --price 600000",
    ] {
      expect run_command(command) == refused(
        1,
        "x.csv: line 2: home_value is 0, but must be what the home would resell for on moving in",
      )
    }
  })
}

test "the usual prices reach homes that are worth more, or less, than they cost" with scenarios {
  with_tool(() => {
    write_sheet(
      [
        "Oak,200000,500,0%,entry,0%,4%,30%,0%,0%,0,800000",
        "Elm,200000,500,0%,entry,0%,4%,30%,50%,0%,210000,800000",
      ],
      ["home_value"],
    )
    expect run_command("map x.csv --to-month 60 --step 50000")
      == CommandResult { stdout: expected_high_values }

    write_sheet(
      [
        "Oak,600000,500,3%,entry,0%,4%,30%,50%,100%,20000,250000",
        "Elm,600000,500,3%,entry,0%,6%,30%,50%,0%,20000,250000",
      ],
      ["home_value"],
    )
    expect run_command("map x.csv --to-month 12 --step 100000")
      == CommandResult { stdout: expected_low_values }
  })
}

test "home values move only the ends that aren't given, and the help says how" with scenarios {
  with_tool(() => {
    write_sheet(["{banksia},250150", "{wattle},400000000"], ["home_value"])
    for (options, prices) in [
      ("", "$125,000 to $1,000,000,000"),
      (" --from-price 500000", "$500,000 to $1,000,000,000"),
      (" --to-price 200000", "$125,000 to $200,000"),
    ] {
      expect run_command("map x.csv --to-month 1{options}").stdout.contains("Resold at {prices}, ")
    }

    help = run_command("map --help").stdout
    expect help.contains("price (default: half the lowest entry price or home value)\n")
    expect help.contains("(default: three times the highest entry price or home value)\n")
  })
}

test "a map with a tied cell says which contracts tie" with scenarios {
  with_tool(() => {
    write_sheet(
      [
        "Oak,600000,500,3%,entry,0%,6%,30%,50%,50%,20000,0",
        "Ash,600000,500,3%,entry,0%,6%,30%,50%,50%,20000,30000",
        "Elm,600000,900,3%,entry,0%,4%,35%,50%,50%,20000,0",
      ],
      ["departure_minimum"],
    )
    expect run_command("map x.csv --to-month 480 --step 100000")
      == CommandResult { stdout: expected_ties }
  })
}

test "no-break spaces from a web page are forgiven" with scenarios {
  with_tool(() => {
    row =
      "Banksia\u{a0},600000\u{a0},\u{a0}520,3%\u{202f},entry\u{a0},0%,12%\u{a0}8% 5%,30%,50%,50%,"
        + "\"\u{a0}$25,000\""
    write_file("x.csv", sheet_of([row]).replace("entry_price", "entry_price\u{a0}"))
    expect run_command("statement x.csv --month 18 --price 650000")
      == CommandResult { stdout: expected_spaces }
  })
}

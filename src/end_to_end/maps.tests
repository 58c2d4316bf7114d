// What the map command prints.
import server/scenarios { run_command }
import ../main { prints, with_tool, write_sheet }
import ../samples { banksia, large, small, wattle }

test "map draws the default months and prices, and gives the scores" with scenarios {
  with_tool(() => {
    expect run_command("map village.csv --step 50,000") == prints("map.txt")
  })
}

test "the verdict speaks of the grid that was asked for" with scenarios {
  with_tool(() => {
    bounds = "--from-month 6 --to-month 24 --from-price 800000 --to-price 810000.99 --step 2500"
    output = run_command("map village.csv {bounds}").stdout
    expect output.contains("from 6 to 24\nResold at $800,000 to $810,000, in steps of $2,500\n")
    expect output.ends_with(
      "\nJarrah Freehold is always cheaper on this grid: it wins at every point.\n"
        + "Note: every home got the same resale price. If their values differ, compare by growth.\n"
    )
  })
}

test "a map by price warns that the entry prices differ" with scenarios {
  with_tool(() => {
    write_sheet([small, large])
    expect run_command(
      "map x.csv --to-month 24 --from-price 400000 --to-price 900000 --step 100000"
    ) == prints("map_note.txt")
  })
}

test "the default prices reach homes that are worth more, or less, than they cost" with scenarios {
  with_tool(() => {
    write_sheet(
      [
        "Oak,200000,500,0%,entry,0%,4%,30%,0%,0%,0,800000",
        "Elm,200000,500,0%,entry,0%,4%,30%,50%,0%,210000,800000",
      ],
      ["home_value"],
    )
    expect run_command("map x.csv --to-month 60 --step 50000") == prints("map_high_values.txt")

    write_sheet(
      [
        "Oak,600000,500,3%,entry,0%,4%,30%,50%,100%,20000,250000",
        "Elm,600000,500,3%,entry,0%,6%,30%,50%,0%,20000,250000",
      ],
      ["home_value"],
    )
    expect run_command("map x.csv --to-month 12 --step 100000") == prints("map_low_values.txt")
  })
}

test "home values move only the ends that aren't given, and the help says how" with scenarios {
  with_tool(() => {
    write_sheet(["{banksia},250150", "{wattle},400000000"], ["home_value"])
    for (options, prices) in [
      ("", "$125,000 to $1,000,000,000"),
      (" --from-price 500000", "$500,000 to $1,000,000,000"),
      (" --to-price 200000", "$125,000 to $200,000"),
    ] {
      expect run_command("map x.csv --to-month 1{options}").stdout.contains("Resold at {prices}, ")
    }

    help = run_command("map --help").stdout
    expect help.contains("price (default: half the lowest entry price or home value)\n")
    expect help.contains("(default: three times the highest entry price or home value)\n")
  })
}

test "a map by growth stops at the last step that doesn't pass --to-growth" with scenarios {
  with_tool(() => {
    twin = "Twin,450000,520,3%,entry,0%,6%,30%,100%,100%,25000"
    write_sheet(["{small},450000", "{twin},450000"], ["home_value"])
    rates = "--from-growth -3% --to-growth 4% --growth-step 1.5%"
    expect run_command("map x.csv --by-growth --from-month 10 --to-month 14 {rates}")
      == prints("map_twins.txt")
  })
}

test "a map with a tied cell says which contracts tie" with scenarios {
  with_tool(() => {
    write_sheet(
      [
        "Oak,600000,500,3%,entry,0%,6%,30%,50%,50%,20000,0",
        "Ash,600000,500,3%,entry,0%,6%,30%,50%,50%,20000,30000",
        "Elm,600000,900,3%,entry,0%,4%,35%,50%,50%,20000,0",
      ],
      ["departure_minimum"],
    )
    expect run_command("map x.csv --to-month 480 --step 100000") == prints("map_ties.txt")
  })
}

test "a few ties spoil the verdict, and no share is rounded to all or none" with scenarios {
  with_tool(() => {
    write_sheet([
      "Oak,600000,500,3%,entry,0%,6%,30%,50%,50%,20000",
      "Elm,600000,500,3%,entry,0%,6%,30%,100%,50%,20000",
    ])
    expect run_command("map x.csv --to-month 6 --from-price 600000 --to-price 899900")
      == prints("map_few_ties.txt")
  })
}

test "ties that rounding decides are counted at every cent" with scenarios {
  with_tool(() => {
    write_sheet([
      "Oak,600000,500,0%,entry,6%,0%,6%,25%,50%,20000",
      "Ash,600000.01,500,0%,entry,6%,0%,6%,25%,50%,20000",
      "Elm,600000,500,0%,entry,6%,0%,6%,25%,25%,20000",
    ])
    expect run_command(
      "map x.csv --to-month 3 --from-price 599990 --to-price 600009.99 --step 0.01"
    ) == prints("map_cent_ties.txt")
  })
}

test "a map by growth says which contracts tie" with scenarios {
  with_tool(() => {
    write_sheet(
      [
        "Oak,600000,500,3%,entry,0%,6%,30%,50%,50%,20000,600000",
        "Ash,600000,500,3%,entry,0%,6%,30%,50%,0%,20000,600000",
        "Elm,600000,500,3%,entry,0%,6%,30%,0%,0%,20000,600000",
        "Fir,450000,500,3%,entry,0%,4%,30%,0%,100%,32000,450000",
      ],
      ["home_value"],
    )
    expect run_command("map x.csv --by-growth --to-month 30") == prints("map_growth_ties.txt")
  })
}

test "a month may have a +" with scenarios {
  with_tool(() => {
    expect run_command("map village.csv --to-month=+5").stdout.contains("each month from 1 to 5\n")
  })
}

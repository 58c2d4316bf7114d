// What a sheet's optional columns and spelling do to the answers of both commands.
import server/scenarios { run_command, write_file }
import ../main { prints, with_tool, write_sheet }
import ../samples { acacia, banksia, jarrah, sheet_of, village_csv, wattle }

test "a minimum makes a short stay dearer, in a statement and on a map" with scenarios {
  with_tool(() => {
    write_sheet(["{banksia},30000", "{wattle},0"], ["departure_minimum"])
    expect run_command("statement x.csv --month 6 --price 620000")
      == prints("statement_minimum.txt")
    expect run_command(
      "map x.csv --to-month 20 --from-price 500000 --to-price 800000 --step 100000"
    ) == prints("map_minimum.txt")
  })
}

test "a minimum is counted by growth too" with scenarios {
  with_tool(() => {
    rows: List<Text> = ["{banksia},30000,600000", "{acacia},42500.50,655000", "{jarrah},0,500000"]
    write_sheet(rows, ["departure_minimum", "home_value"])
    expect run_command("statement x.csv --month 19 --growth 4%")
      == prints("statement_minimum_growth.txt")
    expect run_command("map x.csv --by-growth --to-month 60 --growth-step 1%")
      == prints("map_minimum_growth.txt")
  })
}

test "minimums of 0 change no answer" with scenarios {
  with_tool(() => {
    write_sheet(village_csv.lines()[1..].map(row => "{row},0"), ["departure_minimum"])
    expect run_command("statement x.csv --month 35 --price 720,000") == prints("statement.txt")
    expect run_command("map x.csv --step 50,000") == prints("map.txt")
  })
}

test "no-break spaces from a web page are forgiven" with scenarios {
  with_tool(() => {
    row =
      "Banksia\u{a0},600000\u{a0},\u{a0}520,3%\u{202f},entry\u{a0},0%,12%\u{a0}8% 5%,30%,50%,50%,"
        + "\"\u{a0}$25,000\""
    write_file("x.csv", sheet_of([row]).replace("entry_price", "entry_price\u{a0}"))
    expect run_command("statement x.csv --month 18 --price 650000")
      == prints("statement_spaces.txt")
  })
}

test "a sheet may have its columns in any order, quotes and empty rows" with scenarios {
  with_tool(() => {
    lines = [
      "\u{feff},,,,,,,,,,",
      "Refurbishment,Name,Entry_Price,MONTHLY_FEE,monthly_fee_rise,departure_base,departure_cap,departure_start,departure_yearly,loss_share,gain_share",
      "",
      `"$25,000","Oak, Stage ""2""","$600,000.00",$520.50, 3.00% ,entry,30%,0%,12% 8% 5%,100%,50%`,
      ",,,",
    ]
    write_file("x.csv", lines.join("\r\n") + "\r\n")
    expect run_command("statement x.csv --month 31 --price 650000")
      == prints("statement_spreadsheet.txt")
  })
}

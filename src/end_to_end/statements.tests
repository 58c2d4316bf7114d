// What the statement command prints.
import server/scenarios { run_command }
import ../main { prints, with_tool, write_sheet }
import ../samples { banksia, discount, large, small }

test "statement prints every contract's working" with scenarios {
  with_tool(() => {
    expect run_command("statement village.csv --month 35 --price 720,000")
      == prints("statement.txt")
  })
}

test "a statement by growth resells each home for its own price" with scenarios {
  with_tool(() => {
    write_sheet(["{small},450000", "{large},800000"], ["home_value"])
    expect run_command("statement x.csv --month 30 --growth 4%") == prints("statement_rising.txt")

    upfront = "Upfront,700000,600,3%,entry,0%,1%,5%,50%,25%,0"
    write_sheet(["{discount},612345.67", "{upfront},612345.67"], ["home_value"])
    expect run_command("statement x.csv --month 19 --growth -1.75%")
      == prints("statement_falling.txt")
  })
}

test "a cent decides whether the minimum is charged" with scenarios {
  with_tool(() => {
    terms = banksia.trim_prefix("Banksia,")
    write_sheet(
      ["Equal,{terms},30000", "Cent over,{terms},\"$30,000.01\"", "Cent under,{terms},29999.99"],
      ["departure_minimum"],
    )
    expect run_command("statement x.csv --month 15 --price 590000")
      == prints("statement_minimum_edge.txt")
  })
}

test "a statement mentions a minimum that's above the cap" with scenarios {
  with_tool(() => {
    write_sheet(
      [
        "Above,90000,500,3%,entry,0%,2%,10%,50%,50%,2000,15000",
        "Equal,90000,500,3%,entry,0%,2%,10%,50%,50%,2000,9000",
        "No fee,90000,900,3%,entry,0%,0%,0%,0%,0%,2000,0",
      ],
      ["departure_minimum"],
    )
    expect run_command("statement x.csv --month 6 --price 92000")
      == prints("statement_minimum_capped.txt")
  })
}

test "a resident who bears a large loss owes money on leaving" with scenarios {
  with_tool(() => {
    write_sheet([
      "Oak,600000,500,3%,entry,0%,6%,30%,50%,100%,20000",
      "Elm,600000,650,2.5%,resale,3%,12% 8% 5%,25%,100%,0%,0",
    ])
    expect run_command("statement x.csv --month 61 --price 100000") == prints("statement_owed.txt")
  })
}

test "residents who come out ahead are ranked too, and a cent breaks a tie" with scenarios {
  with_tool(() => {
    write_sheet([
      "Oak,600000,500,3%,entry,0%,6%,30%,50%,50%,20000.01",
      "Ash,600000,500,3%,entry,0%,6%,30%,50%,50%,20000",
      "Elm,600000,1500,3%,entry,0%,6%,30%,50%,0%,19000",
    ])
    expect run_command("statement x.csv --month 1 --price 900000") == prints("statement_ahead.txt")
  })
}

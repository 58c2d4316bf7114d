// Files that are refused, with exit code 1.
import server/scenarios { run_command }
import ../main { refused, with_tool, write_sheet }
import ../samples { acacia, banksia, jarrah, wattle }

test "a file that can't be used ends with 1" with scenarios {
  with_tool(() => {
    expect run_command("statement x.csv --month 1 --price 1")
      == refused(1, "x.csv: no such file or folder")

    write_sheet([banksia, wattle.replace("Wattle", "banksia")])
    expect run_command("statement x.csv --month 1 --price 1")
      == refused(1, "x.csv: line 3: an earlier contract has the same name")
  })
}

test "a lone contract isn't called always cheaper" with scenarios {
  with_tool(() => {
    write_sheet(["Oak,600000,500,3%,entry,0%,6%,30%,50%,50%,20000"])
    expect run_command("map x.csv")
      == refused(1, "x.csv: a map needs at least two contracts to compare")
  })
}

test "a minimum that's blank, or for a fee on the resale price, ends with 1" with scenarios {
  with_tool(() => {
    write_sheet(["{banksia},30000", "{wattle},"], ["departure_minimum"])
    expect run_command("statement x.csv --month 6 --price 620000") == refused(
      1,
      "x.csv: line 3: departure_minimum is blank, but every row must fill it if the column is there",
    )

    rows: List<Text> = [
      "{banksia},30000,600000",
      "{acacia},42500.50,655000",
      "{jarrah},15000,500000",
    ]
    write_sheet(rows, ["departure_minimum", "home_value"])
    expect run_command("map x.csv")
      == refused(1, "x.csv: line 4: departure_minimum must be 0 if departure_base is resale")
  })
}

test "a cap of 0% that would wipe out a departure fee ends with 1" with scenarios {
  with_tool(() => {
    refusal = refused(
      1,
      "x.csv: line 2: departure_cap is 0%, but the contract has a departure fee (write 100% for no cap)",
    )

    write_sheet(
      [
        "Oak,600000,500,3%,entry,0%,4%,0%,50%,50%,20000,30000",
        "Elm,600000,500,3%,entry,0%,2%,10%,50%,50%,20000,0",
      ],
      ["departure_minimum"],
    )
    expect run_command("map x.csv") == refusal

    write_sheet(["Oak,600000,500,3%,resale,0%,0% 4%,0%,50%,50%,20000"])
    expect run_command("statement x.csv --month 6 --price 600000") == refusal
  })
}

test "a home value of 0 ends with 1, in every command" with scenarios {
  with_tool(() => {
    write_sheet(
      [
        "Oak,600000,500,3%,resale,0%,6%,30%,0%,0%,20000,0",
        "Elm,600000,500,3%,entry,0%,2%,10%,0%,0%,20000,600000",
      ],
      ["home_value"],
    )
    for command in [
      "map x.csv --by-growth",
      "map x.csv",
      "statement x.csv --month 6 --growth 4%",
      "statement x.csv --month 6 --price 600000",
    ] {
      expect run_command(command) == refused(
        1,
        "x.csv: line 2: home_value is 0, but must be what the home would resell for on moving in",
      )
    }
  })
}

test "a refusal's line counts the empty rows above it" with scenarios {
  with_tool(() => {
    write_sheet([
      "Oak Court,600000,500,3%,entry,0%,6%,30%,50%,50%,20000",
      ",,,,,,,,,,",
      "",
      "Elm,600000,500,3%,entry,0%,6%,30%,50%,50%,20000",
      "OAK  court,600000,500,3%,entry,0%,6%,30%,50%,50%,20000",
    ])
    expect run_command("map x.csv")
      == refused(1, "x.csv: line 6: an earlier contract has the same name")
  })
}

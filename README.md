# Retirement Village Exit Costs

`exit-costs` compares retirement village contracts at every leaving month and resale price, or
growth rate, on a fine grid. It draws a map of which contract costs least, and prints a worked
statement for any point.

    stet build -o tmp/exit-costs

    tmp/exit-costs map examples/village.csv
    tmp/exit-costs map examples/village.csv --to-month 96 --from-price 450000 --to-price 900000 --step 1
    tmp/exit-costs statement examples/village.csv --month 35 --price 720000

The map has a letter for each contract, and colors on a terminal that shows 256. Below it come each
contract's share of the grid, and whether one is always cheaper. Here are a few rows of the first
example:

     $1,000,000 |CCCCCCCCCCCCCCaAAAAAAAAAAAAAAAAAAAAAAAAAAAAAAAAAAAAAAAAAaaaa
       $900,000 |CCCCCCCCCCCCCcaAAAAAAAAAAAAAAAAAAAAAAAAAAAAAAAAAAAaaaabbbBBB
       $800,000 |CCCCCCCCCCCCcaAAAAAAAAAAAAAAAAAAAAAAAAAAAaaaaabbbbbBBBBBBBBB
       $700,000 |CCCCCCCCccddddaaaAAAAAAAAAAAAAaaaaaaabbbbbBBBBBBBBBBBBBBBBBB
       $600,000 |cddddddddDDDDDDDddaabbbbbbbbbbBBBBBBBBBBBBBBBBBBBBBBBBBBBBBB
       $500,000 |dDDDDDDDDDDDDDDDDDbBBBBBBBBBBBBBBBBBBBBBBBBBBBBBBBBBBBBBBBBB
                +-------+------+-------+------+-------+------+-------+------+
           Year         5     10      15     20      25     30      35     40

A capital wins every grid point in its cell, a small letter only leads there, and `=` is a cell where
ties lead. By default the grid has months 1 to 480, and prices $100 apart from half the lowest entry
price or home value to three times the highest. `map --help` lists the options that change it.

A tie is no win. So if the map has a `=` cell, the table also says at how many grid points each contract
shares the lowest cost:

       Contract           Cheapest at  Share  Tied cheapest at
    A  Oak                          0   0.0%             6,512
    B  Ash                          0   0.0%             6,512
    C  Elm                      1,168  15.2%                 0
    =  (tied)                   6,512  84.8%
       (all grid points)        7,680

## Homes of different value

Comparing by price gives every home the same resale price, so a cheaper home gets credit for a gain
that it wouldn't make. The output ends with a note if the homes seem to differ. Give each one's
`home_value`, as [examples/homes.csv](examples/homes.csv) does, and compare by growth instead:

    tmp/exit-costs map examples/homes.csv --by-growth
    tmp/exit-costs map examples/homes.csv --by-growth --from-growth -5% --to-growth 5% --growth-step 0.5%
    tmp/exit-costs statement examples/homes.csv --month 120 --growth 4%

Each home starts at its own value, which changes by the rate on each anniversary, and by a twelfth of
it for each month left over. Gain and loss are still measured from the entry price. A rate is from -20%
to 20%, and by default a map has those from -2% to 8%, 0.01% apart. If a home would resell for more than
$1,000,000,000, the command is refused, so ask for a lower rate or fewer months.

## Entering contracts

Copy [examples/village.csv](examples/village.csv), whose contracts are made up, and give each
contract a row. Every column but `departure_minimum` and `home_value` is required. Write `0` or `0%`
for a fee, a rise or a share that doesn't apply, but `100%` for a contract that has no cap.

| Column | Example | Meaning |
|-|-|-|
| `name` | Banksia Classic | |
| `entry_price` | 600000 | Paid on moving in. Amounts may also be written as `"$600,000.00"`. |
| `monthly_fee` | 520 | In the first year |
| `monthly_fee_rise` | 3% | Added to the monthly fee on each anniversary |
| `departure_base` | entry | The price that the departure fee and its cap are percentages of: `entry` or `resale` |
| `departure_start` | 0% | The departure fee on the first day |
| `departure_yearly` | 12% 8% 5% | What it adds in each year, a twelfth each month. The last figure repeats. |
| `departure_cap` | 33% | The most that it can be, or `100%` for no cap. A cap of `0%` is refused if there's a departure fee. |
| `departure_minimum` | 30000 | The least that it can be, in dollars, for a fee on the entry price. If the column is there, every row must fill it, with `0` for no minimum. |
| `gain_share` | 50% | The resident's share of a resale above the entry price |
| `loss_share` | 50% | The resident's share of a resale below it |
| `refurbishment` | 25000 | Charged on leaving |
| `home_value` | 620000 | What the home would resell for on moving in. It's needed to compare by growth. If the column is there, every row must fill it, and `0` is refused. If you don't know a value, give an estimate, or leave the column out and compare by price. |

    paid back  = entry price + share of gain - share of loss - departure fee - refurbishment
    total cost = entry price + monthly fees - paid back

While the percentage comes to less than the minimum, the resident pays the minimum, and the statement
says so:

    Departure fee: the minimum (more than 2% of the entry price)   -30,000.00

A fee never passes its cap. If the minimum is more than the cap, the resident pays the cap from the
first month, and the statement says that too:

    Departure fee: 10% of the entry price (the cap, which is below the minimum)   -9,000.00

These terms can't be entered, so a contract that has one can't be compared exactly:

- A cap in dollars, or a cap on one price when the departure fee is on the other.
- A minimum for a departure fee that's on the resale price. A row that has one is refused.
- A departure fee for each year "or part of a year", or one that grows by the day.
- Monthly fees that go on after leaving, or whose rise differs from year to year.
- A refurbishment charge, or a share of gain or loss, that depends on the length of the stay.
- Any other charge, such as a commission on the resale. Add a fixed one to `refurbishment`.

There are other limits:

- Interest on the entry price isn't counted. A contract that ties up more of your money can be called
  always cheaper, though that money could have earned more than it saves you.
- A file that's cut short can go unnoticed, if it ends after a row or inside a row's last amount.
- An unquoted comma can go unnoticed. If a row also leaves out a cell, `25,000` is read as `25` and `000`.
  Write `25000` or `"25,000"`, and check a statement against the contract.

There can be up to 26 contracts, 720 months and $1,000,000,000 in any amount. The exit code is 1 for a
file that can't be used, 2 for a wrong option or too large a resale price, and 3 if output was lost.
[NOTES.md](NOTES.md) has the assumptions, and the rules for rounding.

## What's proved, and what's tested

The proofs cover the working out of amounts and winners. Reading the file and the options, and printing
the answers, are only tested, except where a line below says otherwise.

Proved of the amounts, for every contract, month and price:

- A departure fee never passes its contract's cap, in a map or in a statement.
- A fee on the entry price is never less than its minimum. But if the minimum is above the cap, the fee
  is the cap.
- A minimum is never added to the percentage: it only replaces a smaller fee. A minimum of 0 changes
  nothing.
- At one resale price, staying longer never lowers the departure fee or the total cost.
- Each month adds one monthly fee. It also adds a twelfth of that year's departure percentage, until the
  cap is reached.
- On each anniversary the monthly fee goes up by its rise, rounded down to a cent.
- The total cost follows the two sums under "Entering contracts". A resident's share of a gain or a loss
  is never more than the whole of it.
- Each total in a statement is the sum of its lines, to the cent, and its total cost is the one that the
  map compares.
- Each line of a statement has the contract's own figures, and they work out to that line's amount. A
  line for the minimum has the month's percentage, which comes to less. A fee that's below the minimum
  always gets the line for a cap that's below it.
- The map's fast (SIMD) arithmetic gives exactly the same amounts as the statement's plain arithmetic.
- Once a row's cells have been read, each becomes the right term of its contract. A minimum is never
  accepted for a fee on the resale price, nor a cap of 0% for a contract that has a departure fee, nor a
  home value of 0.

Proved of growth, for every home, month and rate:

- A resale price follows the rule under "Homes of different value", with the size of each rise or fall
  rounded down to a cent.
- A higher rate never gives a lower resale price, and at 0% a home resells for exactly its value.
- A statement at a rate has the same lines and totals as a statement at the resale price that it shows.
- A map by growth compares exactly the total costs that the statements give.
- Once the file and the options are accepted, a statement or a map by growth is refused if, and only
  if, a home has no value, or would resell for over $1,000,000,000 at a point that was asked for.

Proved of the map, for every set of contracts and every grid of prices or rates. A contract wins a grid
point if it costs less there than each of the others, so a tie isn't a win
([src/wins.stet](src/wins.stet)):

- The verdict's sentence calls a contract always cheaper if, and only if, it wins every grid point.
- The counts of each contract's wins, of ties and of grid points are exact.
- A contract's count under "Tied cheapest at" is exactly the number of grid points where no other's total
  cost is lower, and another's is the same. That a statement prints "tied cheapest" at just those points,
  and that the column is shown just when there's a `=` cell, are only tested.
- A contract gets its capital letter in a cell if, and only if, it wins every point there. This is proved
  as far as the letters in a row without color. That a map in color, as on most terminals, has the same
  letters is only tested.
- Any other cell goes to the contract with the most wins there, or the first in the file if several have
  as many. It counts as tied if no contract has more wins than there are ties. Drawing these as small
  letters and `=` is only tested.
- The comparison always comes to an end.
- The default prices cover every home's value, to within a step.

Checked at run time: that no sum overflows and no index is out of range, where the compiler can't tell.
A failed check would stop the program before it printed anything. The proofs cover the runs that don't
stop, and tests try the largest amounts and the finest grid.

Only tested:

- Reading the file's text and the options: that a good file is accepted with all of its rows, and that a
  mistake is refused, such as two contracts with one name, or a blank minimum.
- Which contract a refusal names, its exit code, and when the note about one resale price is printed.
- Choosing the default grid's exact ends and the size of the map's cells, and passing them on to the
  proved code.
- Printing the statements' words and figures, and ranking them from the cheapest.
- Putting the map together: its rows, columns, colors and labels, the table of scores, and the verdict
  below them.

A separate model in Python checks the built program on random contracts. It checks a statement's resale
prices, working, total costs and ranking, and a price map's default grid. For either map, without color,
it checks the counts of wins and ties, the verdict, the month axis and every cell.

Speed and memory aren't proved or tested. The figures below were measured by hand.

## Speed

Before rounding, a month's cost is a straight line in the resale price, with one bend at the entry
price. So a contract that leads by three cents at both ends of a stretch, and at each bend inside it,
wins all of it. SIMD finds those stretches for eight months at once. Where contracts are closer than
that, their exact amounts are compared, with a price in each lane. If they run parallel, their
rounding repeats, so one period is counted for each row of the map.

    tmp/exit-costs map examples/district.csv --from-price 300000 --to-price 2100000 --step 1

That's 20 contracts at 864 million points. On one core with AVX-512 it takes about 1.2 ms and under
1 MB, and over half of that time goes to starting up and reading the file. With only AVX2 it takes
about 1.5 ms. A finer grid takes no more memory, and takes longer only where contracts are close. The
slowest case that's been timed is 26 contracts that were made to differ only in their rounding, at every
cent up to $1,000,000,000 for 720 months, which takes about 20 s.

A growth map works out every point, with a rate in each lane. The default one for three homes takes
about 9 ms. The largest has 26 contracts at 2.9 million points, and takes about 0.2 s and 2 MB, or
0.4 s with only AVX2.

A map that has a `=` cell goes over its grid a second time, to count each contract's ties, and so takes
longer: four times as long at most, in the cases that were timed. Other maps skip that.

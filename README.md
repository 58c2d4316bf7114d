# Retirement Village Exit Costs

`exit-costs` is for residents' associations, and for anyone who is choosing between retirement village
contracts. It shows which contract will have cost you least by the time you leave.

You pay a large entry price to move into a village, and usually get only part of it back. The village
keeps a departure fee, which grows the longer you stay, and may charge for refurbishing the home. When
the home is resold, you may get a share of the gain, or bear a share of the loss. You also pay a fee
every month. So the best contract depends on two things that you can't know yet: when you'll leave, and
what the home will resell for.

The program compares the contracts for many leaving months and resale prices. It draws a map of where
each one costs least, and prints a worked statement for any month and price that you choose.

## An example

Build the program with the Stet toolchain, from this folder:

    stet build -o tmp/exit-costs

[examples/pair.csv](examples/pair.csv) has two made-up contracts, each with an entry price of $600,000.
Banksia shares any gain or loss equally with the resident. Wattle shares neither, and its departure fee
grows faster at first. This command maps the first ten years, at prices from $500,000 to $900,000:

```console
$ tmp/exit-costs map examples/pair.csv --to-month 120 --from-price 500000 --to-price 900000 --step 50000
Which contract costs least
Leaving in each month from 1 to 120
Resold at $500,000 to $900,000, in steps of $50,000

Resale from
   $900,000 |AAAAAAAAAAAAAAAAAAAAAAAAAAAAAAAAAAAAAAAAAAAAAAAAAAAAAAAAAAAA
   $850,000 |AAAAAAAAAAAAAAAAAAAAAAAAAAAAAAAAAAAAAAAAAAAAAAAAAAAAAAAAAAAA
   $800,000 |AAAAAAAAAAAAAAAAAAAAAAAAAAAAAAAAAAAAAAAAAAAAAAAAAAAAAAAAAAAA
   $750,000 |AAAAAAAAAAAAAAAAAAAAAAAAAAAAAAAAAAAAAAAAAAAAAAAAAAAAAAAAAAAA
   $700,000 |AAAAAAAAAAAAAAAAAAAAAAAAAAAAAAAAAAAAAAAAAAAAAAAAAAAAAAAAAAAA
   $650,000 |AAAAAAAAAAAAAAAAAAAAAAAAAAAAAAAAAAAAAAAAAAAAAAAAAAAAAAAAAAAA
   $600,000 |BBBBAAAAAAAAAAAAAAAAAAAAAAAAaBBBBBBBBBBBBBBBBBBBBBBBBBBBBBBB
   $550,000 |BBBBBBBBBBBBBBBBBBBBBBBBBBBBBBBBBBBBBBBBBBBBBBBBBBBBBBBBBBBB
   $500,000 |BBBBBBBBBBBBBBBBBBBBBBBBBBBBBBBBBBBBBBBBBBBBBBBBBBBBBBBBBBBB
            +-----+-----+-----+-----+-----+-----+-----+-----+-----+-----+
      Month      12    24    36    48    60    72    84    96    108   120
       Year       1     2     3     4     5     6     7     8     9    10

A capital letter wins every grid point in its cell. A small letter leads there
without winning them all, and = marks a cell where ties lead.

   Contract           Cheapest at  Share
A  Banksia                    769  71.2%
B  Wattle                     311  28.8%
=  (tied)                       0   0.0%
   (all grid points)        1,080

No contract is always cheaper on this grid.
```

Find your leaving month along the bottom, and the resale price up the side. The letter there is the
cheaper contract. In this example, Banksia is cheaper if the price has risen to $650,000 or more, and
Wattle if it has fallen to $550,000 or less.

Each pair of a month and a price is called a grid point, and one cell of the map may hold many. A contract
wins a point if it costs less there than each of the others, so a tie isn't a win. It's called always
cheaper only if it wins every point, and that says nothing about months or prices outside the grid.

By default, a map covers months 1 to 480, and prices $100 apart from half the lowest entry price or home
value to three times the highest. `map --help` lists the options that change this. The map is in color
on a terminal that shows 256 colors.

A statement shows the working behind one point. This one is for leaving after two years, with the home
resold for $650,000:

```console
$ tmp/exit-costs statement examples/pair.csv --month 24 --price 650000
Leaving after 2 years (month 24), with the home resold for $650,000

A  Banksia
    Entry price                              600,000.00
    Share of gain: 50% of $50,000             25,000.00
    Departure fee: 12% of the entry price    -72,000.00
    Refurbishment                            -25,000.00
  = Paid back on leaving                     528,000.00

    Entry price                              600,000.00
    Fees for months 1 to 12: 12 x $520         6,240.00
    Fees for months 13 to 24: 12 x $535.60     6,427.20
    Less what's paid back                   -528,000.00
  = Total cost                                84,667.20

B  Wattle
    Entry price                             600,000.00
    Share of gain: 0% of $50,000                  0.00
    Departure fee: 20% of the entry price  -120,000.00
    Refurbishment                                 0.00
  = Paid back on leaving                    480,000.00

    Entry price                             600,000.00
    Fees for months 1 to 12: 12 x $520        6,240.00
    Fees for months 13 to 24: 12 x $520       6,240.00
    Less what's paid back                  -480,000.00
  = Total cost                              132,480.00

   Contract   Paid back  Total cost  Costs more by
A  Banksia   528,000.00   84,667.20       cheapest
B  Wattle    480,000.00  132,480.00      47,812.80
```

Contracts are compared by their total cost, which is all that you pay, less all that you get back:

    paid back  = entry price + share of gain - share of loss - departure fee - refurbishment
    total cost = entry price + monthly fees - paid back

## When contracts tie

Two contracts that have the same lowest cost both go without a win, so a dearer one can look like the
best. For that reason, a map that has a `=` cell also says at how many grid points each contract ties for
cheapest. In [examples/ties.csv](examples/ties.csv), Oak and Ash cost the same in all but the first few
months:

```console
$ tmp/exit-costs map examples/ties.csv --step 100000 | tail -n 8
   Contract           Cheapest at  Share  Tied cheapest at
A  Oak                          0   0.0%             6,512
B  Ash                          0   0.0%             6,512
C  Elm                      1,168  15.2%                 0
=  (tied)                   6,512  84.8%
   (all grid points)        7,680

No contract is always cheaper on this grid.
```

## Homes of different value

Comparing by price gives every home the same resale price, so a cheaper home gets credit for a gain
that it wouldn't make. The output ends with a note if the homes seem to differ. Give each one's
`home_value`, as [examples/homes.csv](examples/homes.csv) does, and compare by growth instead:

```sh
tmp/exit-costs map examples/homes.csv --by-growth
tmp/exit-costs map examples/homes.csv --by-growth --from-growth -5% --to-growth 5% --growth-step 0.5%
tmp/exit-costs statement examples/homes.csv --month 120 --growth 4%
```

Each home starts at its own value, which changes by the rate on each anniversary, and by a twelfth of
it for each month left over. Gain and loss are still measured from the entry price. A rate is from -20%
to 20%, and by default a map has those from -2% to 8%, 0.01% apart. If a home would resell for more than
$1,000,000,000, the command is refused, so ask for a lower rate or fewer months.

## Entering your own contracts

Copy [examples/village.csv](examples/village.csv), open it in a spreadsheet, and give each contract a
row. Save it as CSV. Every column but `departure_minimum` and `home_value` is required. Write `0` or `0%`
for a fee, a rise or a share that doesn't apply, but `100%` for a contract that has no cap.

| Column | Example | Meaning |
|-|-|-|
| `name` | Banksia Classic | |
| `entry_price` | 600000 | Paid on moving in. Amounts may also be written as `"$600,000.00"`. |
| `monthly_fee` | 520 | In the first year |
| `monthly_fee_rise` | 3% | Added to the monthly fee on each anniversary |
| `departure_base` | entry | The price that the departure fee and its cap are percentages of: `entry` or `resale` |
| `departure_start` | 0% | The departure fee on the first day |
| `departure_yearly` | 12% 8% 5% | What it adds in each year, a twelfth each month. The last figure repeats. |
| `departure_cap` | 33% | The most that it can be, or `100%` for no cap. A cap of `0%` is refused if there's a departure fee. |
| `departure_minimum` | 30000 | The least that it can be, in dollars, for a fee on the entry price. If the column is there, every row must fill it, with `0` for no minimum. |
| `gain_share` | 50% | The resident's share of a resale above the entry price |
| `loss_share` | 50% | The resident's share of a resale below it |
| `refurbishment` | 25000 | Charged on leaving |
| `home_value` | 620000 | What the home would resell for on moving in. It's needed to compare by growth. If the column is there, every row must fill it, and `0` is refused. If you don't know a value, give an estimate, or leave the column out and compare by price. |

While the percentage comes to less than the minimum, the resident pays the minimum. But a fee never
passes its cap, so if the minimum is more than the cap, the resident pays the cap from the first month.
In either case, the statement's line for the departure fee says so.

## Limits

These terms can't be entered, so a contract that has one can't be compared exactly:

- A cap in dollars, or a cap on one price when the departure fee is on the other.
- A minimum for a departure fee that's on the resale price. A row that has one is refused.
- A departure fee for each year "or part of a year", or one that grows by the day.
- Monthly fees that go on after leaving, or whose rise differs from year to year.
- A refurbishment charge, or a share of gain or loss, that depends on the length of the stay.
- Any other charge, such as a commission on the resale. Add a fixed one to `refurbishment`.

There are other limits:

- Interest on the entry price isn't counted. A contract that ties up more of your money can be called
  always cheaper, though that money could have earned more than it saves you.
- A file that's cut short can go unnoticed, if it ends after a row or inside a row's last amount.
- An unquoted comma can go unnoticed. If a row also leaves out a cell, `25,000` is read as `25` and `000`.
  Write `25000` or `"25,000"`, and check a statement against the contract.

There can be up to 26 contracts, 720 months and $1,000,000,000 in any amount. The exit code is 1 for a
file that can't be used, 2 for a wrong option or too large a resale price, and 3 if output was lost.
[NOTES.md](NOTES.md) has the finer rules, such as those for rounding.

## What's proved, and what's only tested

A proof covers every possible input, while a test only tries some. These things are proved of the
program's arithmetic, once your contracts have been read in:

- Your departure fee never passes your cap. It's never less than your minimum, unless that's above the cap.
- The lines of your statement are worked out from your contract's own terms, and add up to the cent.
- At the same resale price, staying longer never lowers your departure fee or your total cost.
- A higher growth rate never lowers your home's resale price, and at 0% it resells for exactly its value.
- A map compares exactly the total costs that the statements give, by price or by growth.
- A contract is called always cheaper if, and only if, it wins every grid point.
- The counts of wins and ties are exact. On a map without color, a contract gets its capital letter in a
  cell if, and only if, it wins every point there.
- The default prices cover every home's value, to within a step.

These things are only tested:

- That your file and your options are read correctly, and that mistakes in them are refused.
- That the program then picks the right grid and cells, and passes them to the proved arithmetic.
- That the results are printed correctly. This covers a statement's words, figures and ranking, and a
  map's layout, small letters, `=` marks, colors, labels and table.

The tests also compare the program with a separate model, written in Python, on random contracts.

It isn't proved that the program never stops with an internal error, such as a sum that's too large. It
checks for those as it runs, and would stop before it printed anything. The tests try the largest amounts
and the finest grid.

## For programmers

`stet prove` checks the proofs, and `stet prove --list-claims` lists all that they say.
`stet test --scripts` runs the tests, which include the examples on this page.

| To find | Read |
|-|-|
| What leaving costs, in plain arithmetic | [src/contract.stet](src/contract.stet) and [src/growth.stet](src/growth.stet) |
| What a win, a map's marks and "always cheaper" mean | [src/wins.stet](src/wins.stet) |
| How a file is read, and why it may be refused | [src/sheet.stet](src/sheet.stet) |
| How a grid is compared | [src/survey.stet](src/survey.stet), and then [src/counter.stet](src/counter.stet) |
| The lemmas behind the counts | [src/proofs/](src/proofs) |
| Tests of whole commands | [src/end_to_end/](src/end_to_end) and [test/](test) |

### Speed

Speed and memory aren't proved or tested. The figures here were measured by hand.

Before rounding, a month's cost is a straight line in the resale price, with one bend at the entry
price. So a contract that leads by three cents at both ends of a stretch, and at each bend inside it,
wins all of it. SIMD finds those stretches for eight months at once. Where contracts are closer than
that, their exact amounts are compared, with a price in each lane. If they run parallel, their
rounding repeats, so one period is counted for each row of the map.

```sh
tmp/exit-costs map examples/district.csv --from-price 300000 --to-price 2100000 --step 1
```

That's 20 contracts at 864 million points. On one core with AVX-512 it takes about 1.2 ms and under
1 MB, and over half of that time goes to starting up and reading the file. With only AVX2 it takes
about 1.5 ms. A finer grid takes no more memory, and takes longer only where contracts are close. The
slowest case that's been timed is 26 contracts that were made to differ only in their rounding, at every
cent up to $1,000,000,000 for 720 months, which takes about 20 s.

A growth map works out every point, with a rate in each lane. The default one for three homes takes
about 9 ms. The largest has 26 contracts at 2.9 million points, and takes about 0.2 s and 2 MB, or
0.4 s with only AVX2.

A map that has a `=` cell goes over its grid a second time, to count each contract's ties, and so takes
longer: four times as long at most, in the cases that were timed. Other maps skip that.

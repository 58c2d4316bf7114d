# Notes

## Open questions

None.

## Rules that must always hold

1. My departure fee never passes my contract's cap, even if its minimum does.
2. My statement adds up to the cent.
3. A contract is called always cheaper only if it beats every other one at every grid point. A tie
   isn't a win.
4. A map, by price or by growth, never disagrees with my statement at any of its points: SIMD and
   plain amounts are exactly the same.
5. No term of my contract is guessed or ignored. A file with a missing, unknown or unreadable term
   is refused.
6. A capital letter on the map wins every grid point in its cell, and the counts of wins and ties are
   exact.
7. At the same resale price, my departure fee never falls because I stayed longer.
8. In any month, a higher growth rate never gives my home a lower resale price, and at 0% it resells
   for exactly its value.
9. My statement at a growth rate has the same amounts, to the cent, as my statement at the resale
   price that it shows.
10. A map, by price or by growth, counts my minimum departure fee exactly as my statement does.
11. With a minimum of 0, or without its column, I get the answers that my other terms give, and as fast.
12. The default prices cover every home's value, to within a step.
13. A contract's count of ties is exactly the number of grid points where my statement calls it "tied
    cheapest".
14. Counting who ties makes a map with no `=` cell no slower.

## Other rules

- Contracts are ranked by total cost, and not by what's paid back. Money isn't adjusted for inflation
  or for the interest that it could have earned.
- A cap is a percentage of the price that its departure fee is charged on.
- A part of a year counts in twelfths, and never as a whole year.
- Each contract has to give its share of a loss, as well as of a gain.
- The default price grid has the first 40 years, and runs from half the lowest to three times the
  highest of all the entry prices and home values together, but not past $1,000,000,000. "Always cheaper"
  speaks only of the grid used.
- Every grid point gets its exact winner, but needn't be worked out one by one.
- Blank rows, spaces around a cell and the case of a heading are forgiven. A blank column, `Entry` for
  `entry`, semicolons between cells and text that isn't UTF-8 are refused.
- Any Unicode space, such as a no-break one, is forgiven where a plain one is: around a cell or a heading,
  and between the figures of `departure_yearly`. One inside an amount, or outside a cell's quotes, is
  refused. A character of no width, such as U+200B, doesn't count as a space there.
- A leaving date is a count of months since moving in. Leaving in month 12 means leaving at its end,
  after 12 monthly fees and a full year of the departure fee.
- Monthly fees stop on leaving, and the home is resold at once.
- Each percentage amount is rounded down to a cent: the departure fee, a share of a gain or a loss,
  and each year's rise in the monthly fee. The departure fee's rate itself is never rounded.
- If the deductions come to more than the entry price, the resident owes the rest. It isn't waived.
- A departure fee that starts above its cap is charged at the cap.
- A cap of 0% is refused with exit 1 if `departure_start`, any figure of `departure_yearly` or the minimum
  is above 0. The message names the line and `departure_cap`, and says to write `100%` for no cap.
- An amount or a percentage has at most two decimal places, and a percentage needs its `%`.
- A comma in an amount can only separate thousands, so `12,50` and `0,500` are refused.
- A contract is refused if its monthly fee would pass $1,000,000,000 within 60 years.
- Two contracts can't have the same name, even with different case, different spaces between its
  words or invisible characters. A name needs something that can be seen.
- A row whose cells are all blank is skipped, however many it has, and even above the headings.
- A map needs at least two contracts. A statement can have one.
- The default lowest price is rounded down to a multiple of the step. The highest price on the grid
  is the last step that doesn't pass `--to-price`, and the map's heading gives it.
- A statement's price needn't be on any grid.
- If two contracts lead a cell equally, it shows the small letter of the one that's first in the file.
- The column "Tied cheapest at" is there only if the map has a `=` cell. It then counts the whole grid,
  even ties in cells that have a letter, and is left empty in the last two rows.

### The minimum departure fee

- The `departure_minimum` column is optional, with or without `home_value`. If it's there, every row must
  fill it with an amount, which is 0 for no minimum.
- If the departure fee, once it's capped and rounded, is less than the minimum, the resident pays the
  minimum. The percentage still builds up from its own start, and takes over when it reaches the minimum.
- When the minimum is charged, the statement's line says so, and gives the percentage that it replaced.
  A fee that equals the minimum is shown as a percentage.
- A minimum is above the cap if it's more than the cap's share of the entry price, rounded down to a
  cent. The fee is then the cap in every month, and its line gives the cap's percentage, and says that
  it's below the minimum.
- These are refused with exit 1, naming the line and the column: a blank or unreadable minimum, and one
  above 0 where `departure_base` is `resale`.

### Comparing by growth

- The `home_value` column is optional. If it's there, every row must fill it, even to compare by
  price. A blank value, or one of 0, is refused with exit 1 in every command, naming the line and the
  column.
- Comparing by growth without that column is refused with exit 1, naming it.
- A growth rate is from -20% to 20%, and a step from 0.01% to 20%. A `+` is refused, as it is in any
  other number, and `-0%` is 0%.
- A home starts at its own value, and changes by the rate on each anniversary. Months left over make
  one more change, of that many twelfths of the rate. The size of each rise or fall is rounded down to
  a cent. Gain and loss are measured from the entry price.
- A statement needs exactly one of `--price` and `--growth`.
- The highest rate on a grid is the last step that doesn't pass `--to-growth`, and the heading gives
  it. Each row is labeled with its lowest rate, to two decimals.
- These are refused with exit 2, before the file is read: `--from-growth` above `--to-growth`, even if
  one is a default; a map's growth option without `--by-growth`; and a price option with it.
- A resale price above $1,000,000,000 at a statement's point or any grid point is refused with exit 2,
  naming the first such contract in the file. A `--to-growth` that no step lands on isn't a grid point.
- A map or a statement by price ends with a note if the home values differ, or without that column, if
  the entry prices do.

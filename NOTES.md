# Notes

## Rules that must always hold

1. My departure fee never passes my contract's cap, even if its minimum does.
2. My statement adds up to the cent.
3. A contract is called always cheaper only if it beats every other one at every grid point. A tie
   isn't a win.
4. A map, by price or by growth, never disagrees with my statement at any of its points: SIMD and
   plain amounts are exactly the same, with or without a minimum departure fee.
5. No term of my contract is guessed or ignored. A file with a missing, unknown or unreadable term
   is refused.
6. A capital letter on the map wins every grid point in its cell, and the counts below the map are
   exact. Under "Tied cheapest at", mine is the number of points where my statement says "tied cheapest".
7. At the same resale price, my departure fee never falls because I stayed longer.
8. In any month, a higher growth rate never gives my home a lower resale price, and at 0% it resells
   for exactly its value.
9. My statement at a growth rate has the same amounts, to the cent, as my statement at the resale
   price that it shows.
10. The default prices cover every home's value, to within a step.

## Other rules

These are the ones that neither SPEC.md nor README.md gives.

### Amounts

- Money isn't adjusted for inflation.
- Leaving in month 12 means leaving at the end of the stay's twelfth month, after 12 monthly fees and a
  full year of the departure fee. The home is resold at once.
- Each percentage amount is rounded down to a cent: the departure fee, its cap, a share of a gain or a
  loss, each year's rise in the monthly fee, and the size of each rise or fall in a home's value. The
  departure fee's percentage itself is never rounded.
- If the deductions come to more than the entry price, the resident owes the rest.
- A departure fee that starts above its cap is charged at the cap.
- A minimum doesn't move the percentage, which builds up from its own start.

### Reading the file

- A refusal for a mistake in a row names its line, and the column if one cell is at fault.
- The columns can come in any order, and the case of a heading doesn't matter. A blank or repeated
  heading, `Entry` for `entry`, semicolons between cells and text that isn't UTF-8 are refused.
- A row whose cells are all blank is skipped, however many it has, and even above the headings. A tab or
  any Unicode space is forgiven around a cell or a heading, and between the figures of
  `departure_yearly`. One inside an amount, or outside a cell's quotes, is refused. A character of no
  width, such as U+200B, doesn't count as a space there.
- A line end inside quotes is forgiven around a heading, and anywhere in `departure_yearly`. It's
  refused in any other cell that isn't in a blank row.
- An amount or a percentage has at most two decimal places and no `+`, and a percentage needs its `%`. A
  comma can only separate an amount's thousands, so `12,50` and `0,500` are refused. Options are read in
  the same way, but a month may have a `+`, as in `--to-month=+5`.
- A name needs something that can be seen, and U+2800, the blank Braille pattern, counts as that. A name
  is refused if there's a control character or a direction mark inside it, such as a tab or U+200E.
- Two names can't differ just by their case, the spaces between their words, or invisible characters.
- A cap of 0% is refused if `departure_start`, any figure of `departure_yearly` or the minimum is above 0.
- A contract is refused if its monthly fee would pass $1,000,000,000 within 60 years.
- A map of fewer than two contracts is refused with exit 1, and so is comparing by growth without
  `home_value`. A statement can have one contract.

### Options and the grid

- A range that runs backward is refused with exit 2, even if one end is a default. So `--from-month 500`
  alone is refused, since it's after the default `--to-month`.
- A statement needs exactly one of `--price` and `--growth`, and its point needn't be on any grid. A map
  takes growth options only with `--by-growth`, and price options only without it.
- A wrong option is refused before the file is read, except for prices that run backward.
- A step of growth is from 0.01% to 20%, and `-0%` is 0%.
- The default lowest price is rounded down to a multiple of the step, and the default highest doesn't
  pass $1,000,000,000.
- The highest price or rate on a grid is the last step that doesn't pass `--to-price` or `--to-growth`,
  and the map's heading gives it.
- A resale price is only too large at the statement's point or at a grid point, and not at a
  `--to-growth` that no step lands on. The refusal names the first such contract in the file.

### What's printed

- A statement's line for a minimum gives the percentage that it replaced, or the cap's if that's below the
  minimum. A fee that equals the minimum is shown as a percentage.
- Each row of a map is labeled with its lowest price, or its lowest rate to two decimals.
- If two contracts lead a cell equally, it shows the small letter of the one that's first in the file. It
  shows `=` if no contract has more wins there than there are tied points.
- "Tied cheapest at" counts the whole grid, even ties in cells that have a letter. It's left empty in the
  table's last two rows.
- A map or a statement by price ends with a note if the home values differ, or without that column, if
  the entry prices do.

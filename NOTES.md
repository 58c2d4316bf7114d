# Notes

## Open questions

SPEC.md is a short brief, so these were decided here. All but the last two could change which
contract wins.

- **Is "returns the most money" the same as "costs least"?** Not when entry prices or monthly fees
  differ, since a dear contract can pay more back and still leave a resident poorer. Contracts are
  ranked by total cost: entry price, plus monthly fees, less what's paid back. Money isn't adjusted
  for inflation or for the interest that it could have earned.
- **Is a resale price the same sum for every contract?** Yes: the contracts are taken to be offers
  on one home, or on homes that would resell alike. Each measures gain or loss from its own entry
  price. Homes of very different value would need a grid of growth rates instead. As it is, a
  $400,000 home is called always cheaper than an $800,000 one on the same terms, with no warning,
  though with all of the gain the dearer one costs less if both double in value.
- **What is the cap a cap on?** It's a percentage of the price that the departure fee is charged on.
  A fee on the resale price with a cap on the entry price, or a cap in dollars, can't be entered.
- **Does a part of a year count as a whole one?** No: the departure fee grows a twelfth each month.
  A contract that charges for each year "or part of a year" can't be entered.
- **Who bears a loss on resale?** The brief only speaks of gains, so each contract has to say.
- **Which dates and prices are plausible?** By default, the first 40 years, and from half the lowest
  entry price to three times the highest. "Always cheaper" speaks only of the grid that was used.
- **Does "evaluates those terms with SIMD over a fine grid" mean at every point?** It's taken to mean
  that every point gets its exact winner. SIMD evaluates the terms where a lead could change, and the
  points between are counted without being worked out one by one.
- **How much of a spreadsheet's untidiness should be forgiven?** Blank rows, spaces around a cell and
  the case of a heading. A blank column, `Entry` for `entry`, semicolons between cells and text that
  isn't UTF-8 are all refused.

## Rules that must always hold

1. My departure fee never passes my contract's cap.
2. My statement adds up to the cent.
3. A contract is called always cheaper only if it beats every other one at every grid point. A tie
   isn't a win.
4. The map and my statement never disagree: SIMD and plain amounts are exactly the same.
5. No term of my contract is guessed or ignored. A file with a missing, unknown or unreadable term
   is refused.
6. A capital letter on the map wins every grid point in its cell, and the counts of wins and ties are
   exact.
7. At the same resale price, my departure fee never falls because I stayed longer.

## Other rules

- A leaving date is a count of months since moving in. Leaving in month 12 means leaving at its end,
  after 12 monthly fees and a full year of the departure fee.
- Monthly fees stop on leaving, and the home is resold at once.
- Each percentage amount is rounded down to a cent: the departure fee, a share of a gain or a loss,
  and each year's rise in the monthly fee. The departure fee's rate itself is never rounded.
- If the deductions come to more than the entry price, the resident owes the rest. It isn't waived.
- A departure fee that starts above its cap is charged at the cap.
- An amount or a percentage has at most two decimal places, and a percentage needs its `%`.
- A comma in an amount can only separate thousands, so `12,50` and `0,500` are refused.
- A contract is refused if its monthly fee would pass $1,000,000,000 within 60 years.
- Two contracts can't have the same name, even with different case, different spaces between its
  words or invisible characters. A name needs something that can be seen.
- A row whose cells are all blank is skipped, however many it has, and even above the headings.
- A map needs at least two contracts. A statement can have one.
- The default lowest price is rounded down to a multiple of the step. The highest price on the grid
  is the last step that doesn't pass `--to-price`, and the map's heading gives it.
- A statement's price needn't be on any grid.
- If two contracts lead a cell equally, it shows the small letter of the one that's first in the file.

# Reviews

## 2027-01-07, of a8e6987

No wrong amount, count, cell or verdict was found, and no panic. There are two small bugs in reading
input, and neither gives a wrong answer.

### What was tried

- About 4,400 new random files against the Python model, in maps and statements, by price and by
  growth. They had amounts from 0 to $1,000,000,000, percentages up to 100%, minimums, near twins and
  up to 26 contracts. Each was also mapped for 720 months up to $1,000,000,000, in steps as small as a
  cent, which took 3 s at most.
- The 15 given cases, the month axis for every length from 1 to 720, and maps in color on a terminal.
- Odd amounts, percentages, names, headings, line ends and options, a million blank rows, and a 4 MB name.
- A file that's doubled, cut short, linked or piped in, the program's own output as its input, and
  output that can't be written.

### Bugs

1. **A space beside a quoted cell has the file refused.**
   - Input: in examples/village.csv, change line 2 to begin `Banksia Classic, "$600,000.00",520`, and
     run `map` on it.
   - Right answer: the same map as before. NOTES.md says that spaces around a cell are forgiven, and
     README.md offers `"$600,000.00"` as a way to write an amount. Either works without the other.
   - What it did: exit 1, with "an unquoted cell contains a quote, on line 2 (put the whole cell in
     quotes, ...)". A space after the closing quote gives "there's text after a cell's closing quote".
     So someone who types a file with a space after each comma can't write `600,000` in it.
2. **A month may have a `+`.** This is harmless.
   - Input: `map examples/village.csv --to-month=+5`.
   - Right answer: exit 2. NOTES.md says of a growth rate that "a `+` is refused, as it is in any other
     number".
   - What it did: it drew a map, with exit 0.

### For the owner to decide

The files here have the headings of examples/village.csv, and any extra column that's named.

1. **A cap of 0% wipes out a minimum, and can reverse the verdict.** This is the open question in
   NOTES.md. README.md warns of it, but also says to write `0%` for a term that doesn't apply. With
   `departure_minimum`:

       Oak,600000,500,3%,entry,0%,4%,0%,50%,50%,20000,30000
       Elm,600000,500,3%,entry,0%,2%,10%,50%,50%,20000,0

   The map says "Oak is always cheaper", with no warning, and Oak's statement charges no departure fee.
   With a cap of `100%` for Oak, it says "Elm is always cheaper". Should a contract be refused if its
   minimum is above its cap, or if its cap is 0% and it has a yearly fee?
2. **The default prices can leave out what the homes are worth.** NOTES.md says that they follow the
   entry prices alone. That matters where the entry price is under a third of the value. With `home_value`:

       Oak,200000,500,0%,entry,0%,4%,30%,0%,0%,0,800000
       Elm,200000,500,0%,entry,0%,4%,30%,50%,0%,210000,800000

   The map stops at $600,000, and says "Oak is always cheaper on this grid", with no note. But at the
   homes' own value, `statement --month 60 --price 800000` shows Elm cheaper by $90,000. Should the
   default prices cover the home values?
3. **A file that's cut short inside its last amount is accepted.** Without the last two bytes of
   examples/village.csv, Acacia Flexi's refurbishment is $1,000 and not $10,000, and nothing is said.
   The only sign is the missing line end, which a whole file may lack too. Is that worth a warning?

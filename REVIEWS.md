# Reviews

## 2027-01-07, of a8e6987

No wrong amount, count, cell or verdict was found, and no panic. There are two small bugs in reading
input, and neither gives a wrong answer.

### What was tried

- About 4,400 new random files against the Python model, in maps and statements, by price and by
  growth. They had amounts from 0 to $1,000,000,000, percentages up to 100%, minimums, near twins and
  up to 26 contracts. Each was also mapped for 720 months up to $1,000,000,000, in steps as small as a
  cent, which took 3 s at most.
- The 15 given cases, the month axis for every length from 1 to 720, and maps in color on a terminal.
- Odd amounts, percentages, names, headings, line ends and options, a million blank rows, and a 4 MB name.
- A file that's doubled, cut short, linked or piped in, the program's own output as its input, and
  output that can't be written.

### Bugs

1. **A space beside a quoted cell has the file refused.**
   - Input: in examples/village.csv, change line 2 to begin `Banksia Classic, "$600,000.00",520`, and
     run `map` on it.
   - Right answer: the same map as before. NOTES.md says that spaces around a cell are forgiven, and
     README.md offers `"$600,000.00"` as a way to write an amount. Either works without the other.
   - What it did: exit 1, with "an unquoted cell contains a quote, on line 2 (put the whole cell in
     quotes, ...)". A space after the closing quote gives "there's text after a cell's closing quote".
     So someone who types a file with a space after each comma can't write `600,000` in it.
2. **A month may have a `+`.** This is harmless.
   - Input: `map examples/village.csv --to-month=+5`.
   - Right answer: exit 2. NOTES.md says of a growth rate that "a `+` is refused, as it is in any other
     number".
   - What it did: it drew a map, with exit 0.

### For the owner to decide

The files here have the headings of examples/village.csv, and any extra column that's named.

1. **A cap of 0% wipes out a minimum, and can reverse the verdict.** This is the open question in
   NOTES.md. README.md warns of it, but also says to write `0%` for a term that doesn't apply. With
   `departure_minimum`:

       Oak,600000,500,3%,entry,0%,4%,0%,50%,50%,20000,30000
       Elm,600000,500,3%,entry,0%,2%,10%,50%,50%,20000,0

   The map says "Oak is always cheaper", with no warning, and Oak's statement charges no departure fee.
   With a cap of `100%` for Oak, it says "Elm is always cheaper". Should a contract be refused if its
   minimum is above its cap, or if its cap is 0% and it has a yearly fee?
2. **The default prices can leave out what the homes are worth.** NOTES.md says that they follow the
   entry prices alone. That matters where the entry price is under a third of the value. With `home_value`:

       Oak,200000,500,0%,entry,0%,4%,30%,0%,0%,0,800000
       Elm,200000,500,0%,entry,0%,4%,30%,50%,0%,210000,800000

   The map stops at $600,000, and says "Oak is always cheaper on this grid", with no note. But at the
   homes' own value, `statement --month 60 --price 800000` shows Elm cheaper by $90,000. Should the
   default prices cover the home values?
3. **A file that's cut short inside its last amount is accepted.** Without the last two bytes of
   examples/village.csv, Acacia Flexi's refurbishment is $1,000 and not $10,000, and nothing is said.
   The only sign is the missing line end, which a whole file may lack too. Is that worth a warning?

## 2027-01-07, second review, of 9ba15a0

This one looked where the first didn't. It too found no wrong amount, count, cell or verdict, and no
panic. There are three more small bugs in reading text, and none gives a wrong amount. The code hasn't
changed, so the first review's bugs and questions still stand.

### What was tried

- 900 files of round, realistic terms, which tie often, against a new brute-force count in C. That's
  4.3 billion grid points: whole default grids by price and by growth, and steps of a cent. Every count
  and printed share agreed.
- All of test/model.py with only AVX2, under valgrind. It passed.
- 200,000 files with shuffled columns and stray quotes, line ends, marks and spaces, against a separately
  written reader. No file that was accepted gave a wrong total cost.
- The build from before minimums (ad4a41a), against today's with no minimums and with minimums of 0. Maps
  of examples/district.csv by price and by growth were the same, and their times were within about 1%.
- 26 contracts that run parallel, at every cent up to $1,000,000,000, which took under 4 s.
- Repeated and misspelled options, steps wider than the grid, a file name that isn't UTF-8, the same
  contract twice, and names that resemble each other or the program's own words.

### Bugs

1. **A no-break space beside an amount has the file refused.** Text that's copied from a web page can
   have one.
   - Input: in examples/village.csv, put U+00A0 after `600000` on line 2, and run `map` on it.
   - Right answer: the same map as before. NOTES.md says that spaces around a cell are forgiven, and this
     one does count as a space in a name or a blank row.
   - What it did: exit 1, with "entry_price: must be an amount from 0 to 1,000,000,000, such as 650000 or
     $1,250.50, on line 2". The cell looks just like that, so the user can't see what to mend.
2. **A name with an invisible direction mark is refused for a reason that isn't true.**
   - Input: in examples/village.csv, put U+200E after `Banksia Classic`, and run `map` on it.
   - Right answer: the map, or a refusal that says what's wrong. The name is one line, and can be seen.
   - What it did: exit 1, with "line 2: the name must be one line of text, and not blank". A tab between
     a name's words gets the same message.
3. **A name can be blank, or look the same as another, by way of U+2800.** This is unlikely by accident.
   - Input: two contracts named `Elm`, one of them followed by U+2800, the blank Braille pattern. Or one
     whose whole name is that character.
   - Right answer: exit 1. NOTES.md says that names can't differ just by invisible characters, and that a
     name needs something that can be seen.
   - What it did: it drew the map, and listed two contracts as "Elm", or one with no name to be seen.

### For the owner to decide

The files here have the headings of examples/village.csv, and any extra column that's named.

1. **A `home_value` of 0 is taken as a worthless home, and can reverse the verdict.** Every row has to
   fill that column, and README.md says to write `0` for a term that doesn't apply. So someone whose
   contract shares no gain or loss, or who doesn't know the value, may well write it. With `home_value`:

       Oak,600000,500,3%,resale,0%,6%,30%,0%,0%,20000,0
       Elm,600000,500,3%,entry,0%,2%,10%,0%,0%,20000,600000

   `map --by-growth` says "Oak is always cheaper", since Oak's fee is a percentage of $0. The map shows no
   home values, and has no warning. With 600000 for Oak, it says "Elm is always cheaper". Should a value
   of 0 be refused when comparing by growth?
2. **Two contracts that tie for cheapest both vanish from the map.** Counting a tie as no win is
   deliberate, but nothing says who tied. With `departure_minimum`:

       Oak,600000,500,3%,entry,0%,6%,30%,50%,50%,20000,0
       Ash,600000,500,3%,entry,0%,6%,30%,50%,50%,20000,30000
       Elm,600000,900,3%,entry,0%,4%,35%,50%,50%,20000,0

   The table has Oak and Ash cheapest at 0.0%, Elm at 15.2%, and ties at 84.8%. Elm's is the only letter
   on the map, so it looks the best, though it's the dearest wherever there's a tie. Without Ash's row,
   Oak has 84.8%. Entering one contract twice under two names does the same. Should the table also say
   how often each contract shares the lowest cost?
3. **"Always cheaper" ignores the money that an entry price ties up.** NOTES.md says that interest isn't
   counted, but the output doesn't, and README.md only points to NOTES.md. With `home_value`:

       Oak,1000000,500,3%,entry,0%,2%,10%,0%,0%,20000,1000000
       Elm,400000,500,3%,entry,0%,6%,30%,0%,0%,20000,1000000

   Both maps say "Oak is always cheaper", with no note. After ten years Oak is ahead by $20,000, but has
   held $600,000 more of the resident's money, which at just 1% a year would have earned over $60,000.
   Should there be a note when the entry prices differ?
4. **An unquoted comma can fill a column that was left out.** It takes two slips in one row, and either
   alone is refused. Here Oak's refurbishment is typed as `25,000`, and its `departure_minimum` is forgotten:

       Oak,600000,500,3%,entry,0%,6%,30%,50%,50%,25,000
       Elm,600000,500,3%,entry,0%,6%,30%,50%,50%,20000,0

   The refurbishment is read as $25, and the minimum as `000`. The map says "Oak is always cheaper", where
   the file that was meant gives "Elm is always cheaper". Should an amount such as `000` be refused, as
   `0,500` is?

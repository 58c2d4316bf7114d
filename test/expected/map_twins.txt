Which contract costs least
Leaving in each month from 10 to 14
Home values changing by -3% to 3% a year, in steps of 1.5%

Growth from
      3.00% |BBBBBBBBBBBBBBBBBBBBBBBBB
      1.50% |BBBBBBBBBBBBBBBBBBBBBBBBB
      0.00% |=========================
     -1.50% |AAAAAAAAAAAAAAAAAAAAAAAAA
     -3.00% |AAAAAAAAAAAAAAAAAAAAAAAAA
            +--+----+----+----+----+--
      Month   10   11   12   13   14

A capital letter wins every grid point in its cell. A small letter leads there
without winning them all, and = marks a cell where ties lead.

   Contract           Cheapest at  Share  Tied cheapest at
A  Small                       10  40.0%                 5
B  Twin                        10  40.0%                 5
=  (tied)                       5  20.0%
   (all grid points)           25

No contract is always cheaper on this grid.

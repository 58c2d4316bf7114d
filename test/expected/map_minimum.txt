Which contract costs least
Leaving in each month from 1 to 20
Resold at $500,000 to $800,000, in steps of $100,000

Resale from
   $800,000 |BBBBBBBBBBBBBBBBBBBBBBBBBBB===AAAAAAAAAAAAAAAAAAAAAAAAAAAAAA
   $700,000 |BBBBBBBBBBBBBBBBBBBBBBBBBBB===AAAAAAAAAAAAAAAAAAAAAAAAAAAAAA
   $600,000 |BBBBBBBBBBBBBBBBBBBBBBBBBBB===AAAAAAAAAAAAAAAAAAAAAAAAAAAAAA
   $500,000 |BBBBBBBBBBBBBBBBBBBBBBBBBBB===AAAAAAAAAAAAAAAAAAAAAAAAAAAAAA
            +----+-----+-----+-----+-----+-----+-----+-----+-----+-----+-
      Month      2     4     6     8    10    12    14    16    18    20

A capital letter wins every grid point in its cell. A small letter leads there
without winning them all, and = marks a cell where ties lead.

   Contract           Cheapest at  Share  Tied cheapest at
A  Banksia                     40  50.0%                 4
B  Wattle                      36  45.0%                 4
=  (tied)                       4   5.0%
   (all grid points)           80

No contract is always cheaper on this grid.

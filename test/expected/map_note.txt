Which contract costs least
Leaving in each month from 1 to 24
Resold at $400,000 to $900,000, in steps of $100,000

Resale from
   $900,000 |AAAAAAAAAAAAAAAAAAAAAAAAAAAAAAAAAAAAAAAAAAAAAAAA
   $800,000 |AAAAAAAAAAAAAAAAAAAAAAAAAAAAAAAAAAAAAAAAAAAAAAAA
   $700,000 |AAAAAAAAAAAAAAAAAAAAAAAAAAAAAAAAAAAAAAAAAAAAAAAA
   $600,000 |AAAAAAAAAAAAAAAAAAAAAAAAAAAAAAAAAAAAAAAAAAAAAAAA
   $500,000 |AAAAAAAAAAAAAAAAAAAAAAAAAAAAAAAAAAAAAAAAAAAAAAAA
   $400,000 |AAAAAAAAAAAAAAAAAAAAAAAAAAAAAAAAAAAAAAAAAAAAAAAA
            +-----+-----+-----+-----+-----+-----+-----+-----+
      Month       3     6     9    12    15    18    21    24

A capital letter wins every grid point in its cell. A small letter leads there
without winning them all, and = marks a cell where ties lead.

   Contract           Cheapest at   Share
A  Small                      144  100.0%
B  Large                        0    0.0%
=  (tied)                       0    0.0%
   (all grid points)          144

Small is always cheaper on this grid: it wins at every point.
Note: every home got the same resale price. If their values differ, compare by growth.

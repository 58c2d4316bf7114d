Which contract costs least
Leaving in each month from 1 to 30
Home values changing by -2% to 8% a year, in steps of 0.01%

Growth from
      8.00% |============================================================
      7.60% |============================================================
      7.20% |============================================================
      6.80% |============================================================
      6.40% |============================================================
      6.00% |============================================================
      5.60% |============================================================
      5.20% |============================================================
      4.80% |============================================================
      4.40% |============================================================
      4.00% |========================================================dddd
      3.60% |============================================ddddDDDDDDDDDDDD
      3.20% |====================================ddddDDDDDDDDDDDDDDDDDDDD
      2.80% |================================ddDDDDDDDDDDDDDDDDDDDDDDDDDD
      2.40% |============================ddDDDDDDDDDDDDDDDDDDDDDDDDDDDDDD
      2.00% |========================ddDDDDDDDDDDDDDDDDDDDDDDDDDDDDDDDDDD
      1.60% |======================DDDDDDDDDDDDDDDDDDDDDDDDDDDDDDDDDDDDDD
      1.20% |====================DDDDDDDDDDDDDDDDDDDDDDDDDDDDDDDDDDDDDDDD
      0.80% |==================DDDDDDDDDDDDDDDDDDDDDDDDDDDDDDDDDDDDDDDDDD
      0.40% |================ddDDDDDDDDDDDDDDDDDDDDDDDDDDDDDDDDDDDDDDDDDD
      0.00% |================DDDDDDDDDDDDDDDDDDDDDDDDDDDDDDDDDDDDDDDDDDDD
     -0.40% |================DDDDDDDDDDDDDDDDDDDDDDDDDDDDDDDDDDDDDDDDDDDD
     -0.80% |==================ddDDDDDDDDDDDDDDDDDDDDDDDDDDDDDDDDDDDDDDDD
     -1.20% |====================ddDDDDDDDDDDDDDDDDDDDDDDDDDDDDDDDDDDDDDD
     -1.60% |========================ddDDDDDDDDDDDDDDDDDDDDDDDDDDDDDDDDDD
     -2.00% |============================ddDDDDDDDDDDDDDDDDDDDDDDDDDDDDDD
            +-----+-----+-----+-----+-----+-----+-----+-----+-----+-----+
      Month       3     6     9    12    15    18    21    24    27    30

A capital letter wins every grid point in its cell. A small letter leads there
without winning them all, and = marks a cell where ties lead.

   Contract           Cheapest at  Share  Tied cheapest at
A  Oak                          0   0.0%            17,069
B  Ash                          0   0.0%            19,192
C  Elm                          0   0.0%             2,131
D  Fir                     10,838  36.1%                 4
=  (tied)                  19,192  63.9%
   (all grid points)       30,030

No contract is always cheaper on this grid.

Which contract costs least
Leaving in each month from 1 to 60
Home values changing by -2% to 8% a year, in steps of 1%

Growth from
      8.00% |CCCCCCCCCCCCAAAAAAAAAAAAAAAAAAAAAAAAAAAAAAAAAAAAAAAAAAAAAAAA
      7.00% |CCCCCCCCCCCAAAAAAAAAAAABBBBBBBBBBAAAAAAAAAAAAAAABBBBBBBBBBBB
      6.00% |CCCCCCCCCCCAAAAAAAAAABBBBBBBBBBBBBBBBBBBBBBBBBBBBBBBBBBBBBBB
      5.00% |CCCCCCCCCCAAAAAAAAABBBBBBBBBBBBBBBBBBBBBBBBBBBBBBBBBBBBBBBBB
      4.00% |CCCCCCCCCAAAAAAAABBBBBBBBBBBBBBBBBBBBBBBBBBBBBBBBBBBBBBBBBBB
      3.00% |CCCCCCCCBBBBAAAABBBBBBBBBBBBBBBBBBBBBBBBBBBBBBBBBBBBBBBBBBBB
      2.00% |CCCCCCCBBBBBBBBBBBBBBBBBBBBBBBBBBBBBBBBBBBBBBBBBBBBBBBBBBBBB
      1.00% |CCCCCCBBBBBBBBBBBBBBBBBBBBBBBBBBBBBBBBBBBBBBBBBBBBBBBBBBBBBB
      0.00% |CCCCCBBBBBBBBBBBBBBBBBBBBBBBBBBBBBBBBBBBBBBBBBBBBBBBBBBBBBBB
     -1.00% |CCCCCBBBBBBBBBBBBBBBBBBBBBBBBBBBBBBBBBBBBBBBBBBBBBBBBBBBBBBB
     -2.00% |CCCCBBBBBBBBBBBBBBBBBBBBBBBBBBBBBBBBBBBBBBBBBBBBBBBBBBBBBBBB
            +-----+-----+-----+-----+-----+-----+-----+-----+-----+-----+
      Month       6    12    18    24    30    36    42    48    54    60

A capital letter wins every grid point in its cell. A small letter leads there
without winning them all, and = marks a cell where ties lead.

   Contract           Cheapest at  Share
A  Banksia                    106  16.1%
B  Acacia                     466  70.6%
C  Jarrah                      88  13.3%
=  (tied)                       0   0.0%
   (all grid points)          660

No contract is always cheaper on this grid.

Which contract costs least
Leaving in each month from 1 to 6
Resold at $600,000 to $899,900, in steps of $100

Resale from
   $890,000 |BBBBBBBBBBBBBBBBBBBBBBBBBBBBBB
   $880,000 |BBBBBBBBBBBBBBBBBBBBBBBBBBBBBB
   $870,000 |BBBBBBBBBBBBBBBBBBBBBBBBBBBBBB
   $860,000 |BBBBBBBBBBBBBBBBBBBBBBBBBBBBBB
   $850,000 |BBBBBBBBBBBBBBBBBBBBBBBBBBBBBB
   $840,000 |BBBBBBBBBBBBBBBBBBBBBBBBBBBBBB
   $830,000 |BBBBBBBBBBBBBBBBBBBBBBBBBBBBBB
   $820,000 |BBBBBBBBBBBBBBBBBBBBBBBBBBBBBB
   $810,000 |BBBBBBBBBBBBBBBBBBBBBBBBBBBBBB
   $800,000 |BBBBBBBBBBBBBBBBBBBBBBBBBBBBBB
   $790,000 |BBBBBBBBBBBBBBBBBBBBBBBBBBBBBB
   $780,000 |BBBBBBBBBBBBBBBBBBBBBBBBBBBBBB
   $770,000 |BBBBBBBBBBBBBBBBBBBBBBBBBBBBBB
   $760,000 |BBBBBBBBBBBBBBBBBBBBBBBBBBBBBB
   $750,000 |BBBBBBBBBBBBBBBBBBBBBBBBBBBBBB
   $740,000 |BBBBBBBBBBBBBBBBBBBBBBBBBBBBBB
   $730,000 |BBBBBBBBBBBBBBBBBBBBBBBBBBBBBB
   $720,000 |BBBBBBBBBBBBBBBBBBBBBBBBBBBBBB
   $710,000 |BBBBBBBBBBBBBBBBBBBBBBBBBBBBBB
   $700,000 |BBBBBBBBBBBBBBBBBBBBBBBBBBBBBB
   $690,000 |BBBBBBBBBBBBBBBBBBBBBBBBBBBBBB
   $680,000 |BBBBBBBBBBBBBBBBBBBBBBBBBBBBBB
   $670,000 |BBBBBBBBBBBBBBBBBBBBBBBBBBBBBB
   $660,000 |BBBBBBBBBBBBBBBBBBBBBBBBBBBBBB
   $650,000 |BBBBBBBBBBBBBBBBBBBBBBBBBBBBBB
   $640,000 |BBBBBBBBBBBBBBBBBBBBBBBBBBBBBB
   $630,000 |BBBBBBBBBBBBBBBBBBBBBBBBBBBBBB
   $620,000 |BBBBBBBBBBBBBBBBBBBBBBBBBBBBBB
   $610,000 |BBBBBBBBBBBBBBBBBBBBBBBBBBBBBB
   $600,000 |bbbbbbbbbbbbbbbbbbbbbbbbbbbbbb
            +--+----+----+----+----+----+--
      Month    1    2    3    4    5    6

A capital letter wins every grid point in its cell. A small letter leads there
without winning them all, and = marks a cell where ties lead.

   Contract           Cheapest at   Share
A  Oak                          0    0.0%
B  Elm                     17,994  >99.9%
=  (tied)                       6   <0.1%
   (all grid points)       18,000

No contract is always cheaper on this grid.

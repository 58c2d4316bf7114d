Which contract costs least
Leaving in each month from 1 to 3
Resold at $599,990 to $600,009.99, in steps of $0.01

Resale from
   $600,009 |===============
   $600,008 |===============
   $600,007 |===============
   $600,006 |===============
   $600,005 |===============
   $600,004 |===============
   $600,003 |===============
   $600,002 |===============
   $600,001 |===============
   $600,000 |===============
   $599,999 |ccccccccccccccc
   $599,998 |CCCCCCCCCCCCCCC
   $599,997 |CCCCCCCCCCCCCCC
   $599,996 |CCCCCCCCCCCCCCC
   $599,995 |CCCCCCCCCCCCCCC
   $599,994 |CCCCCCCCCCCCCCC
   $599,993 |CCCCCCCCCCCCCCC
   $599,992 |CCCCCCCCCCCCCCC
   $599,991 |CCCCCCCCCCCCCCC
   $599,990 |CCCCCCCCCCCCCCC
            +--+----+----+--
      Month    1    2    3

A capital letter wins every grid point in its cell. A small letter leads there
without winning them all, and = marks a cell where ties lead.

   Contract           Cheapest at  Share  Tied cheapest at
A  Oak                          0   0.0%             3,003
B  Ash                          0   0.0%             2,253
C  Elm                      2,997  50.0%             3,003
=  (tied)                   3,003  50.1%
   (all grid points)        6,000

No contract is always cheaper on this grid.
Note: every home got the same resale price. If their values differ, compare by growth.

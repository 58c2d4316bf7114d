Which contract costs least
Leaving in each month from 1 to 480
Resold at $300,000 to $1,800,000, in steps of $100,000

Resale from
 $1,800,000 |CCCCCCCCC===================================================
 $1,700,000 |CCCCCCCCC===================================================
 $1,600,000 |CCCCCCCCC===================================================
 $1,500,000 |CCCCCCCCC===================================================
 $1,400,000 |CCCCCCCCC===================================================
 $1,300,000 |CCCCCCCCC===================================================
 $1,200,000 |CCCCCCCCC===================================================
 $1,100,000 |CCCCCCCCC===================================================
 $1,000,000 |CCCCCCCCC===================================================
   $900,000 |CCCCCCCCC===================================================
   $800,000 |CCCCCCCCC===================================================
   $700,000 |CCCCCCCCC===================================================
   $600,000 |CCCCCCCCC===================================================
   $500,000 |CCCCCCCCC===================================================
   $400,000 |CCCCCCCCC===================================================
   $300,000 |CCCCCCCCC===================================================
            +-------+------+-------+------+-------+------+-------+------+
      Month        60     120     180    240     300    360     420    480
       Year         5     10      15     20      25     30      35     40

A capital letter wins every grid point in its cell. A small letter leads there
without winning them all, and = marks a cell where ties lead.

   Contract           Cheapest at  Share  Tied cheapest at
A  Oak                          0   0.0%             6,512
B  Ash                          0   0.0%             6,512
C  Elm                      1,168  15.2%                 0
=  (tied)                   6,512  84.8%
   (all grid points)        7,680

No contract is always cheaper on this grid.

Which contract costs least
Leaving in each month from 1 to 480
Resold at $300,000 to $1,900,000, in steps of $50,000

Resale from
 $1,900,000 |CCCCCCCCCCCCCCCCCCCCCCCCCCCCCCCcAAAAAAAAAAAAAAAAAAAAAAAAAAAA
 $1,800,000 |CCCCCCCCCCCCCCCCCCCCCCCCCCCCCcaAAAAAAAAAAAAAAAAAAAAAAAAAAAAA
 $1,700,000 |CCCCCCCCCCCCCCCCCCCCCCCCCCCcaAAAAAAAAAAAAAAAAAAAAAAAAAAAAAAA
 $1,600,000 |CCCCCCCCCCCCCCCCCCCCCCCCcaAAAAAAAAAAAAAAAAAAAAAAAAAAAAAAAAAA
 $1,500,000 |CCCCCCCCCCCCCCCCCCCCCCaaAAAAAAAAAAAAAAAAAAAAAAAAAAAAAAAAAAAA
 $1,400,000 |CCCCCCCCCCCCCCCCCCCcaAAAAAAAAAAAAAAAAAAAAAAAAAAAAAAAAAAAAAAA
 $1,300,000 |CCCCCCCCCCCCCCCCaaAAAAAAAAAAAAAAAAAAAAAAAAAAAAAAAAAAAAAAAAAA
 $1,200,000 |CCCCCCCCCCCCCCCcAAAAAAAAAAAAAAAAAAAAAAAAAAAAAAAAAAAAAAAAAAAA
 $1,100,000 |CCCCCCCCCCCCCCcaAAAAAAAAAAAAAAAAAAAAAAAAAAAAAAAAAAAAAAAAAAAA
 $1,000,000 |CCCCCCCCCCCCCCaAAAAAAAAAAAAAAAAAAAAAAAAAAAAAAAAAAAAAAAAAaaab
   $900,000 |CCCCCCCCCCCCCaAAAAAAAAAAAAAAAAAAAAAAAAAAAAAAAAAAAAaaabBBBBBB
   $800,000 |CCCCCCCCCCCCcAAAAAAAAAAAAAAAAAAAAAAAAAAAAaaaaabBBBBBBBBBBBBB
   $700,000 |CCCCCCCCccdDDDdaaAAAAAAAAAAAAAaaaaaabBBBBBBBBBBBBBBBBBBBBBBB
   $600,000 |aDDDDDDDDDDDDDDDDDaabBBBBBBBBBBBBBBBBBBBBBBBBBBBBBBBBBBBBBBB
   $500,000 |dDDDDDDDDDDDDDDDDDbBBBBBBBBBBBBBBBBBBBBBBBBBBBBBBBBBBBBBBBBB
   $400,000 |dDDDDDDDDDDDDDDDDDbBBBBBBBBBBBBBBBBBBBBBBBBBBBBBBBBBBBBBBBBB
   $300,000 |dDDDDDDDDDDDDDDDDDbBBBBBBBBBBBBBBBBBBBBBBBBBBBBBBBBBBBBBBBBB
            +-------+------+-------+------+-------+------+-------+------+
      Month        60     120     180    240     300    360     420    480
       Year         5     10      15     20      25     30      35     40

A capital letter wins every grid point in its cell. A small letter leads there
without winning them all, and = marks a cell where ties lead.

   Contract           Cheapest at  Share
A  Banksia Classic          7,268  45.9%
B  Wattle Fixed             3,509  22.2%
C  Jarrah Freehold          3,814  24.1%
D  Acacia Flexi             1,249   7.9%
=  (tied)                       0   0.0%
   (all grid points)       15,840

No contract is always cheaper on this grid.
Note: every home got the same resale price. If their values differ, compare by growth.

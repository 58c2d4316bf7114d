Which contract costs least
Leaving in each month from 1 to 480
Resold at $300,000 to $2,100,000, in steps of $1

Resale from
 $2,100,000 |AAAAAAAAAAAAAAAAAAAAAAAAAAAAAAAAAAAAAAAAAAAAAAAAAAAAAAAAAAAA
 $2,000,000 |AAAAAAAAAAAAAAAAAAAAAAAAAAAAAAAAAAAAAAAAAAAAAAAAAAAAAAAAAAAA
 $1,900,000 |AAAAAAAAAAAAAAAAAAAAAAAAAAAAAAAAAAAAAAAAAAAAAAAAAAAAAAAAAAAA
 $1,800,000 |AAAAAAAAAAAAAAAAAAAAAAAAAAAAAAAAAAAAAAAAAAAAAAAAAAAAAAAAAAAA
 $1,700,000 |AAAAAAAAAAAAAAAAAAAAAAAAAAAAAAAAAAAAAAAAAAAAAAAAAAAAAAAAAAAA
 $1,600,000 |AAAAAAAAAAAAAAAAAAAAAAAAAAAAAAAAAAAAAAAAAAAAAAAAAAAAAAAAAAAA
 $1,500,000 |AAAAAAAAAAAAAAAAAAAAAAAAAAAAAAAAAAAAAAAAAAAAAAAAAAAAAAAAAAAA
 $1,400,000 |AAAAAAAAAAAAAAAAAAAAAAAAAAAAAAAAAAAAAAAAAAAAAAAAAAAAAAAAAAAA
 $1,300,000 |AAAAAAAAAAAAAAAAAAAAAAAAAAAAAAAAAAAAAAAAAAAAAAAAAAAAAAAAAAAA
 $1,200,000 |AAAAAAAAAAAAAAAAAAAAAAAAAAAAAAAAAAAAAAAAAAAAAAAAAAAAAAAaaaaq
 $1,100,000 |AAAAAAAAAAAAAAAAAAAAAAAAAAAAAAAAAAAAAAAAAAAAAAaaaaaqqqqQQQQQ
 $1,000,000 |AAAAAAAAAAAAAAAAAAAAAAAAAAAAAAAAAAAAAaaaaaqqqqqQQQQQQQQQQQQQ
   $900,000 |AAAAAAAAAAAAAAAAAAAAAAAAAAaaaaaaqqqqqqQQQQQQQQQQQQQQQQQQQQqq
   $800,000 |AAAAAAAAAAAAAAaaaaaaaqqqqqqQQQQqqqqqqqqqqqqqqqqqqqqqqbbbbbbb
   $700,000 |AAAAAAAAAAAAaaqQQQQQQQQqqqqddddddddddddlllllllllllbbbbbbbbbb
   $600,000 |aaaaaaaaaaooqqqqqoooooppppppppppppppppppPPPPPPPPPPPPPPPPPPPP
   $500,000 |nnooommmmmmpPPPPPPPPPPPPPPPPPPPPPPPPPPPPPPPPPPPPPPPPPPPPPPPP
   $400,000 |ppppppppppPPPPPPPPPPPPPPPPPPPPPPPPPPPPPPPPPPPPPPPPPPPPPPPPPP
   $300,000 |PPPPPPPPPPPPPPPPPPPPPPPPPPPPPPPPPPPPPPPPPPPPPPPPPPPPPPPPPPPP
            +-------+------+-------+------+-------+------+-------+------+
      Month        60     120     180    240     300    360     420    480
       Year         5     10      15     20      25     30      35     40

A capital letter wins every grid point in its cell. A small letter leads there
without winning them all, and = marks a cell where ties lead.

   Contract           Cheapest at  Share
A  Acacia             565,233,861  65.4%
B  Banksia             11,466,421   1.3%
C  Boronia                      0   0.0%
D  Casuarina            9,110,057   1.1%
E  Correa                       0   0.0%
F  Dianella                     0   0.0%
G  Eucalypt                     0   0.0%
H  Grevillea                    0   0.0%
I  Hakea                        0   0.0%
J  Ironbark                     0   0.0%
K  Jarrah                       0   0.0%
L  Karri                7,514,291   0.9%
M  Lomandra             5,063,645   0.6%
N  Mallee               1,791,214   0.2%
O  Myrtle              16,439,033   1.9%
P  Quandong           165,035,774  19.1%
Q  Sassafras           82,163,104   9.5%
R  Tuart                        0   0.0%
S  Waratah                      0   0.0%
T  Wattle                 182,957  <0.1%
=  (tied)                     123  <0.1%
   (all grid points)  864,000,480

No contract is always cheaper on this grid.
Note: every home got the same resale price. If their values differ, compare by growth.

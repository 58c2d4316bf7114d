Leaving after 2 years 11 months (month 35), with the home resold for $720,000

A  Banksia Classic
    Entry price                               600,000.00
    Share of gain: 50% of $120,000             60,000.00
    Departure fee: 17.5% of the entry price  -105,000.00
    Refurbishment                             -25,000.00
  = Paid back on leaving                      530,000.00

    Entry price                               600,000.00
    Fees for months 1 to 12: 12 x $520          6,240.00
    Fees for months 13 to 24: 12 x $535.60      6,427.20
    Fees for months 25 to 35: 11 x $551.66      6,068.26
    Less what's paid back                    -530,000.00
  = Total cost                                 88,735.46

B  Wattle Fixed
    Entry price                                  600,000.00
    Share of gain: 0% of $120,000                      0.00
    Departure fee: 24 7/12% of the entry price  -147,500.00
    Refurbishment                                      0.00
  = Paid back on leaving                         452,500.00

    Entry price                                  600,000.00
    Fees for months 1 to 12: 12 x $520             6,240.00
    Fees for months 13 to 24: 12 x $520            6,240.00
    Fees for months 25 to 35: 11 x $520            5,720.00
    Less what's paid back                       -452,500.00
  = Total cost                                   165,700.00

C  Jarrah Freehold
    Entry price                                 600,000.00
    Share of gain: 100% of $120,000             120,000.00
    Departure fee: 11.75% of the resale price   -84,600.00
    Refurbishment                               -40,000.00
  = Paid back on leaving                        595,400.00

    Entry price                                 600,000.00
    Fees for months 1 to 12: 12 x $900           10,800.00
    Fees for months 13 to 24: 12 x $931.50       11,178.00
    Fees for months 25 to 35: 11 x $964.10       10,605.10
    Less what's paid back                      -595,400.00
  = Total cost                                   37,183.10

D  Acacia Flexi
    Entry price                                 640,000.00
    Share of gain: 25% of $80,000                20,000.00
    Departure fee: 7 7/24% of the entry price   -46,666.66
    Refurbishment                               -10,000.00
  = Paid back on leaving                        603,333.34

    Entry price                                 640,000.00
    Fees for months 1 to 12: 12 x $1,150         13,800.00
    Fees for months 13 to 24: 12 x $1,184.50     14,214.00
    Fees for months 25 to 35: 11 x $1,220.03     13,420.33
    Less what's paid back                      -603,333.34
  = Total cost                                   78,100.99

   Contract          Paid back  Total cost  Costs more by
C  Jarrah Freehold  595,400.00   37,183.10       cheapest
D  Acacia Flexi     603,333.34   78,100.99      40,917.89
A  Banksia Classic  530,000.00   88,735.46      51,552.36
B  Wattle Fixed     452,500.00  165,700.00     128,516.90
Note: every home got the same resale price. If their values differ, compare by growth.

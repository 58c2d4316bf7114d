Leaving after 1 year 7 months (month 19), with home values changing by -1.75% a year

A  Discount
   Valued at $612,345.67 on moving in, and resold for $595,488
    Entry price                                500,000.00
    Share of gain: 100% of $95,488              95,488.00
    Departure fee: 12.5% of the resale price   -74,436.00
    Refurbishment                              -20,000.00
  = Paid back on leaving                       501,052.00

    Entry price                                500,000.00
    Fees for months 1 to 12: 12 x $600           7,200.00
    Fees for months 13 to 19: 7 x $618           4,326.00
    Less what's paid back                     -501,052.00
  = Total cost                                  10,474.00

B  Upfront
   Valued at $612,345.67 on moving in, and resold for $595,488
    Entry price                                 700,000.00
    Share of loss: 25% of $104,512              -26,128.00
    Departure fee: 1 7/12% of the entry price   -11,083.33
    Refurbishment                                     0.00
  = Paid back on leaving                        662,788.67

    Entry price                                 700,000.00
    Fees for months 1 to 12: 12 x $600            7,200.00
    Fees for months 13 to 19: 7 x $618            4,326.00
    Less what's paid back                      -662,788.67
  = Total cost                                   48,737.33

   Contract   Paid back  Total cost  Costs more by
A  Discount  501,052.00   10,474.00       cheapest
B  Upfront   662,788.67   48,737.33      38,263.33

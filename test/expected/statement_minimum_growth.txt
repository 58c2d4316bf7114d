Leaving after 1 year 7 months (month 19), with home values changing by 4% a year

A  Banksia
   Valued at $600,000 on moving in, and resold for $638,560
    Entry price                                600,000.00
    Share of gain: 50% of $38,560               19,280.00
    Departure fee: 6 1/3% of the entry price   -38,000.00
    Refurbishment                              -25,000.00
  = Paid back on leaving                       556,280.00

    Entry price                                600,000.00
    Fees for months 1 to 12: 12 x $520           6,240.00
    Fees for months 13 to 19: 7 x $535.60        3,749.20
    Less what's paid back                     -556,280.00
  = Total cost                                  53,709.20

B  Acacia
   Valued at $655,000 on moving in, and resold for $697,094.66
    Entry price                                                          640,000.00
    Share of gain: 25% of $57,094.66                                      14,273.66
    Departure fee: the minimum (more than 4 23/24% of the entry price)   -42,500.50
    Refurbishment                                                        -10,000.00
  = Paid back on leaving                                                 601,773.16

    Entry price                                                          640,000.00
    Fees for months 1 to 12: 12 x $700                                     8,400.00
    Fees for months 13 to 19: 7 x $721                                     5,047.00
    Less what's paid back                                               -601,773.16
  = Total cost                                                            51,673.84

C  Jarrah
   Valued at $500,000 on moving in, and resold for $532,133.33
    Entry price                                500,000.00
    Share of gain: 100% of $32,133.33           32,133.33
    Departure fee: 12.5% of the resale price   -66,516.66
    Refurbishment                              -20,000.00
  = Paid back on leaving                       445,616.67

    Entry price                                500,000.00
    Fees for months 1 to 12: 12 x $600           7,200.00
    Fees for months 13 to 19: 7 x $618           4,326.00
    Less what's paid back                     -445,616.67
  = Total cost                                  65,909.33

   Contract   Paid back  Total cost  Costs more by
B  Acacia    601,773.16   51,673.84       cheapest
A  Banksia   556,280.00   53,709.20       2,035.36
C  Jarrah    445,616.67   65,909.33      14,235.49

Leaving after 5 years 1 month (month 61), with the home resold for $100,000

A  Oak
    Entry price                                             600,000.00
    Share of loss: 100% of $500,000                        -500,000.00
    Departure fee: 30% of the entry price (the cap)        -180,000.00
    Refurbishment                                           -20,000.00
  = Paid back on leaving (negative: the resident owes it)  -100,000.00

    Entry price                                             600,000.00
    Fees for months 1 to 12: 12 x $500                        6,000.00
    Fees for months 13 to 24: 12 x $515                       6,180.00
    Fees for months 25 to 36: 12 x $530.45                    6,365.40
    Fees for months 37 to 48: 12 x $546.36                    6,556.32
    Fees for months 49 to 60: 12 x $562.75                    6,753.00
    Fee for month 61                                            579.63
    Owed on leaving                                         100,000.00
  = Total cost                                              732,434.35

B  Elm
    Entry price                                        600,000.00
    Share of loss: 0% of $500,000                            0.00
    Departure fee: 25% of the resale price (the cap)   -25,000.00
    Refurbishment                                            0.00
  = Paid back on leaving                               575,000.00

    Entry price                                        600,000.00
    Fees for months 1 to 12: 12 x $650                   7,800.00
    Fees for months 13 to 24: 12 x $666.25               7,995.00
    Fees for months 25 to 36: 12 x $682.90               8,194.80
    Fees for months 37 to 48: 12 x $699.97               8,399.64
    Fees for months 49 to 60: 12 x $717.46               8,609.52
    Fee for month 61                                       735.39
    Less what's paid back                             -575,000.00
  = Total cost                                          66,734.35

   Contract    Paid back  Total cost  Costs more by
B  Elm        575,000.00   66,734.35       cheapest
A  Oak       -100,000.00  732,434.35     665,700.00

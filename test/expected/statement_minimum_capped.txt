Leaving after 6 months (month 6), with the home resold for $92,000

A  Above
    Entry price                                                                   90,000.00
    Share of gain: 50% of $2,000                                                   1,000.00
    Departure fee: 10% of the entry price (the cap, which is below the minimum)   -9,000.00
    Refurbishment                                                                 -2,000.00
  = Paid back on leaving                                                          80,000.00

    Entry price                                                                   90,000.00
    Fees for months 1 to 6: 6 x $500                                               3,000.00
    Less what's paid back                                                        -80,000.00
  = Total cost                                                                    13,000.00

B  Equal
    Entry price                                                    90,000.00
    Share of gain: 50% of $2,000                                    1,000.00
    Departure fee: the minimum (more than 1% of the entry price)   -9,000.00
    Refurbishment                                                  -2,000.00
  = Paid back on leaving                                           80,000.00

    Entry price                                                    90,000.00
    Fees for months 1 to 6: 6 x $500                                3,000.00
    Less what's paid back                                         -80,000.00
  = Total cost                                                     13,000.00

C  No fee
    Entry price                                      90,000.00
    Share of gain: 0% of $2,000                           0.00
    Departure fee: 0% of the entry price (the cap)        0.00
    Refurbishment                                    -2,000.00
  = Paid back on leaving                             88,000.00

    Entry price                                      90,000.00
    Fees for months 1 to 6: 6 x $900                  5,400.00
    Less what's paid back                           -88,000.00
  = Total cost                                        7,400.00

   Contract  Paid back  Total cost  Costs more by
C  No fee    88,000.00    7,400.00       cheapest
A  Above     80,000.00   13,000.00       5,600.00
B  Equal     80,000.00   13,000.00       5,600.00

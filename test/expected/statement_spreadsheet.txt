Leaving after 2 years 7 months (month 31), with the home resold for $650,000

A  Oak, Stage "2"
    Entry price                                   600,000.00
    Share of gain: 50% of $50,000                  25,000.00
    Departure fee: 22 11/12% of the entry price  -137,500.00
    Refurbishment                                 -25,000.00
  = Paid back on leaving                          462,500.00

    Entry price                                   600,000.00
    Fees for months 1 to 12: 12 x $520.50           6,246.00
    Fees for months 13 to 24: 12 x $536.11          6,433.32
    Fees for months 25 to 31: 7 x $552.19           3,865.33
    Less what's paid back                        -462,500.00
  = Total cost                                    154,044.65


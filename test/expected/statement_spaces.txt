Leaving after 1 year 6 months (month 18), with the home resold for $650,000

A  Banksia
    Entry price                             600,000.00
    Share of gain: 50% of $50,000            25,000.00
    Departure fee: 16% of the entry price   -96,000.00
    Refurbishment                           -25,000.00
  = Paid back on leaving                    504,000.00

    Entry price                             600,000.00
    Fees for months 1 to 12: 12 x $520        6,240.00
    Fees for months 13 to 18: 6 x $535.60     3,213.60
    Less what's paid back                  -504,000.00
  = Total cost                              105,453.60


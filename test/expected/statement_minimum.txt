Leaving after 6 months (month 6), with the home resold for $620,000

A  Banksia
    Entry price                                                    600,000.00
    Share of gain: 50% of $20,000                                   10,000.00
    Departure fee: the minimum (more than 2% of the entry price)   -30,000.00
    Refurbishment                                                  -25,000.00
  = Paid back on leaving                                           555,000.00

    Entry price                                                    600,000.00
    Fees for months 1 to 6: 6 x $520                                 3,120.00
    Less what's paid back                                         -555,000.00
  = Total cost                                                      48,120.00

B  Wattle
    Entry price                            600,000.00
    Share of gain: 50% of $20,000           10,000.00
    Departure fee: 3% of the entry price   -18,000.00
    Refurbishment                          -25,000.00
  = Paid back on leaving                   567,000.00

    Entry price                            600,000.00
    Fees for months 1 to 6: 6 x $520         3,120.00
    Less what's paid back                 -567,000.00
  = Total cost                              36,120.00

   Contract   Paid back  Total cost  Costs more by
B  Wattle    567,000.00   36,120.00       cheapest
A  Banksia   555,000.00   48,120.00      12,000.00

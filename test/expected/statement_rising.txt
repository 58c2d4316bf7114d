Leaving after 2 years 6 months (month 30), with home values changing by 4% a year

A  Small
   Valued at $450,000 on moving in, and resold for $496,454.40
    Entry price                              450,000.00
    Share of gain: 50% of $46,454.40          23,227.20
    Departure fee: 15% of the entry price    -67,500.00
    Refurbishment                            -25,000.00
  = Paid back on leaving                     380,727.20

    Entry price                              450,000.00
    Fees for months 1 to 12: 12 x $520         6,240.00
    Fees for months 13 to 24: 12 x $535.60     6,427.20
    Fees for months 25 to 30: 6 x $551.66      3,309.96
    Less what's paid back                   -380,727.20
  = Total cost                                85,249.96

B  Large
   Valued at $800,000 on moving in, and resold for $882,585.60
    Entry price                              800,000.00
    Share of gain: 50% of $82,585.60          41,292.80
    Departure fee: 5% of the entry price     -40,000.00
    Refurbishment                            -25,000.00
  = Paid back on leaving                     776,292.80

    Entry price                              800,000.00
    Fees for months 1 to 12: 12 x $520         6,240.00
    Fees for months 13 to 24: 12 x $535.60     6,427.20
    Fees for months 25 to 30: 6 x $551.66      3,309.96
    Less what's paid back                   -776,292.80
  = Total cost                                39,684.36

   Contract   Paid back  Total cost  Costs more by
B  Large     776,292.80   39,684.36       cheapest
A  Small     380,727.20   85,249.96      45,565.60

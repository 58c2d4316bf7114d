Leaving after 1 month (month 1), with the home resold for $900,000

A  Oak
    Entry price                                           600,000.00
    Share of gain: 50% of $300,000                        150,000.00
    Departure fee: 0.5% of the entry price                 -3,000.00
    Refurbishment                                         -20,000.01
  = Paid back on leaving                                  726,999.99

    Entry price                                           600,000.00
    Fee for month 1                                           500.00
    Less what's paid back                                -726,999.99
  = Total cost (negative: the resident comes out ahead)  -126,499.99

B  Ash
    Entry price                                           600,000.00
    Share of gain: 50% of $300,000                        150,000.00
    Departure fee: 0.5% of the entry price                 -3,000.00
    Refurbishment                                         -20,000.00
  = Paid back on leaving                                  727,000.00

    Entry price                                           600,000.00
    Fee for month 1                                           500.00
    Less what's paid back                                -727,000.00
  = Total cost (negative: the resident comes out ahead)  -126,500.00

C  Elm
    Entry price                                           600,000.00
    Share of gain: 50% of $300,000                        150,000.00
    Departure fee: 0.5% of the entry price                 -3,000.00
    Refurbishment                                         -19,000.00
  = Paid back on leaving                                  728,000.00

    Entry price                                           600,000.00
    Fee for month 1                                         1,500.00
    Less what's paid back                                -728,000.00
  = Total cost (negative: the resident comes out ahead)  -126,500.00

   Contract   Paid back   Total cost  Costs more by
B  Ash       727,000.00  -126,500.00  tied cheapest
C  Elm       728,000.00  -126,500.00  tied cheapest
A  Oak       726,999.99  -126,499.99           0.01

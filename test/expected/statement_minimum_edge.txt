Leaving after 1 year 3 months (month 15), with the home resold for $590,000

A  Equal
    Entry price                             600,000.00
    Share of loss: 50% of $10,000            -5,000.00
    Departure fee: 5% of the entry price    -30,000.00
    Refurbishment                           -25,000.00
  = Paid back on leaving                    540,000.00

    Entry price                             600,000.00
    Fees for months 1 to 12: 12 x $520        6,240.00
    Fees for months 13 to 15: 3 x $535.60     1,606.80
    Less what's paid back                  -540,000.00
  = Total cost                               67,846.80

B  Cent over
    Entry price                                                    600,000.00
    Share of loss: 50% of $10,000                                   -5,000.00
    Departure fee: the minimum (more than 5% of the entry price)   -30,000.01
    Refurbishment                                                  -25,000.00
  = Paid back on leaving                                           539,999.99

    Entry price                                                    600,000.00
    Fees for months 1 to 12: 12 x $520                               6,240.00
    Fees for months 13 to 15: 3 x $535.60                            1,606.80
    Less what's paid back                                         -539,999.99
  = Total cost                                                      67,846.81

C  Cent under
    Entry price                             600,000.00
    Share of loss: 50% of $10,000            -5,000.00
    Departure fee: 5% of the entry price    -30,000.00
    Refurbishment                           -25,000.00
  = Paid back on leaving                    540,000.00

    Entry price                             600,000.00
    Fees for months 1 to 12: 12 x $520        6,240.00
    Fees for months 13 to 15: 3 x $535.60     1,606.80
    Less what's paid back                  -540,000.00
  = Total cost                               67,846.80

   Contract     Paid back  Total cost  Costs more by
A  Equal       540,000.00   67,846.80  tied cheapest
C  Cent under  540,000.00   67,846.80  tied cheapest
B  Cent over   539,999.99   67,846.81           0.01

#!/bin/sh
# Runs the most contracts, the most months and the largest amounts through each command.
set -eu

echo 'name,entry_price,monthly_fee,monthly_fee_rise,departure_base,departure_start,departure_yearly,departure_cap,gain_share,loss_share,refurbishment' > contracts.csv
for number in $(seq 1 26); do
  # The last contract's refurbishment is a cent less than the others'.
  if [ "$number" = 26 ]; then refurbishment=999999999.99; else refurbishment=1000000000; fi
  echo "n$number,1000000000,1000000000,0%,resale,0%,1.67%,100%,100%,100%,$refurbishment" >> contracts.csv
done

# 720 months by 200,001 prices by 26 contracts is 3.7 billion amounts.
"$PROGRAM" map contracts.csv --to-month 720 --from-price 0 --step 5000 > map.txt
grep -q '^Z  n26  *144,000,720  100.0%$' map.txt
grep -q '^n26 is always cheaper' map.txt

# The finest grid has every cent up to $1,000,000,000.
"$PROGRAM" map contracts.csv --to-month 720 --from-price 0 --step 0.01 > map.txt
grep -q '^Z  n26  *72,000,000,000,720  100.0%$' map.txt

# Without the last contract, all of those points are tied.
head -n 26 contracts.csv > twins.csv
"$PROGRAM" map twins.csv --to-month 720 --from-price 0 --step 0.01 > map.txt
grep -q '^=  (tied)  *72,000,000,000,720  100.0%$' map.txt
[ "$(grep -c '^[A-Y]  n.* 0.0%  *72,000,000,000,720$' map.txt)" = 25 ]
grep -q '^No contract is always cheaper' map.txt

"$PROGRAM" statement contracts.csv --month 720 --price 1000000000 > statement.txt
grep -q '^Z  n26  *-999,999,999.99  721,999,999,999.99  *cheapest$' statement.txt

# By growth, the finest grid has 4,001 rates. At 20% for 60 years, $17,747.03 is the most that fits.
sed '1s/$/,home_value/; 2,$s/$/,17747.03/' contracts.csv > homes.csv
rates='--by-growth --to-month 720 --from-growth -20% --to-growth 20%'
"$PROGRAM" map homes.csv $rates > map.txt
grep -q '^Z  n26  *2,880,720  100.0%$' map.txt
grep -q '^n26 is always cheaper' map.txt

"$PROGRAM" statement homes.csv --month 720 --growth 20% > statement.txt
grep -q 'resold for \$999,999,975.60$' statement.txt

head -n 26 homes.csv > twins.csv
"$PROGRAM" map twins.csv $rates > map.txt
[ "$(grep -c '^[A-Y]  n.* 0.0%  *2,880,720$' map.txt)" = 25 ]

sed '$s/17747.03/17747.04/' homes.csv > too_large.csv
code=0
"$PROGRAM" map too_large.csv $rates > map.txt 2> error.txt || code=$?
[ "$code" = 2 ]
[ ! -s map.txt ]
grep -q 'n26 would resell for over' error.txt

# With the largest minimums, only the last contract's is a cent less. The percentage passes it in
# month 719, so the last two months are tied.
sed '1s/$/,departure_minimum/; 2,$s/$/,1000000000/; s/resale/entry/' homes.csv |
  sed '$s/999999999.99/1000000000/; $s/1000000000$/999999999.99/' > minimums.csv
"$PROGRAM" map minimums.csv --to-month 720 --from-price 0 --step 0.01 > map.txt
grep -q '^Z  n26  *71,800,000,000,718 ' map.txt
grep -q '^=  (tied)  *200,000,000,002 ' map.txt

"$PROGRAM" map minimums.csv $rates > map.txt
grep -q '^Z  n26  *2,872,718 ' map.txt
grep -q '^=  (tied)  *8,002 ' map.txt

"$PROGRAM" statement minimums.csv --month 718 --price 1000000000 > statement.txt
grep -q 'the minimum (more than 99 553/600% of the entry price)  *-999,999,999.99$' statement.txt

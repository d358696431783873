#!/bin/sh
# 5,000 small checks have to take seconds when 100,000 cells share one item. Going through all of
# the cells for each check would take minutes.
set -eu
. "$(dirname "$0")/helpers.sh"
time_limit=20

# Each cell holds its row's number.
awk 'BEGIN {
  print "item,period,currency,row,value"
  for (c = 1; c <= 10; c++) for (r = 1; r <= 10000; r++) print "amount,2026,C" c ",r" r "," r
}' > cells.csv

# Prints the check once for each pair of rows, which it calls ODD and EVEN.
for_each_pair() {
  awk -v check="$1" 'BEGIN {
    for (r = 1; r < 10000; r += 2) {
      text = check
      gsub(/ODD/, "r" r, text)
      gsub(/EVEN/, "r" r + 1, text)
      print "check v" r " " text
    }
  }'
}

expect_passes 50000 "$(for_each_pair ': amount[row = ODD] <= amount[row = EVEN]')" cells.csv

# That holds however a check picks its cells. These are 2025's, and the totals of all rows.
{
  sed s/,2026,/,2025,/ cells.csv
  for c in 1 2 3 4 5 6 7 8 9 10; do echo "amount,2025,C$c,,50005000"; echo "amount,2026,C$c,,50005000"; done
} > more.csv

while read -r count check; do
  expect_passes "$count" "$(for_each_pair "$check")" cells.csv more.csv
done <<'END'
100000 : amount[row = ODD] <= amount
100000 : if amount[row = ODD] > 0 then sum(amount over row in (ODD, EVEN)) > 0
100000 : amount[row = EVEN] >= amount[row = ODD, period - 1 year] or 0
100000 for each currency: amount[row = ODD] <= amount[row = EVEN, currency = C1]
100000 for each row in (ODD): amount <= amount[row = EVEN]
90000 for each currency except (C1), row in (EVEN): amount >= amount[period - 1 year] or 0
10000 : sum(amount[row = ODD] over currency) <= sum(amount over row in (ODD, EVEN), currency)
10000 : amount[row = ODD, currency = C1] <= sum(amount[row = none] over currency)
END

# And it holds if another part of the return gives the item 50,000 more groups.
awk 'BEGIN {
  print "item,period,counterparty,row,value"
  for (n = 1; n <= 50000; n++) print "amount,2026,c" n ",open,1"
}' > open.csv
while read -r count check; do
  expect_passes "$count" "$(for_each_pair "$check")" cells.csv more.csv open.csv
done <<'END'
100000 : amount[row = ODD] <= amount[row = EVEN]
100000 : amount[row = ODD] <= amount
100000 : amount[row = EVEN] >= amount[row = ODD, period - 1 year] or 0
END

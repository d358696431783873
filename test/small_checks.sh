#!/bin/sh
# 5,000 small checks have to take seconds when 100,000 cells share one item. Going through all of
# the cells for each check would take minutes.
set -eu

# Each cell holds its row's number.
awk 'BEGIN {
  print "item,period,currency,row,value"
  for (c = 1; c <= 10; c++) for (r = 1; r <= 10000; r++) print "amount,2026,C" c ",r" r "," r
}' > cells.csv

# The check is written once for each pair of rows, which it calls ODD and EVEN.
expect_passes() {
  count=$1 check=$2
  shift 2
  awk -v check="$check" 'BEGIN {
    for (r = 1; r < 10000; r += 2) {
      text = check
      gsub(/ODD/, "r" r, text)
      gsub(/EVEN/, "r" r + 1, text)
      print "check v" r " " text
    }
  }' > checks
  summary=$(timeout 20 "$PROGRAM" --problems checks "$@") || true
  if [ "$summary" != "$count passed, 0 failed, 0 lacking data" ]; then
    echo "$check: this took over 20 s, or didn't pass"
    exit 1
  fi
}

expect_passes 50000 ': amount[row = ODD] <= amount[row = EVEN]' cells.csv

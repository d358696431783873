#!/bin/sh
# A total with `or 0` has to take seconds when each of 10,000 groups has its own few members. Going
# through all of the members for each group would take minutes.
set -eu

awk 'BEGIN {
  print "item,counterparty,facility,value"
  for (c = 1; c <= 10000; c++) {
    print "exposure,c" c ",,30"
    for (f = 1; f <= 3; f++) print "exposure,c" c ",f" c "_" f ",10"
  }
}' > figures.csv

expect_passes() {
  echo "check c $2" > checks
  summary=$(timeout 20 "$PROGRAM" --problems checks "$1") || true
  if [ "$summary" != "${3:-10000} passed, 0 failed, 0 lacking data${4:-}" ]; then
    echo "$2: this took over 20 s, or didn't pass"
    exit 1
  fi
}

expect_passes figures.csv ': exposure = sum(exposure or 0 over facility)'

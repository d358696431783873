#!/bin/sh
# Each way of nesting an `over` has to take seconds on 100,000 figures. Work that grew with the
# square of the 25,000 counterparties would take minutes.
set -eu
. "$(dirname "$0")/helpers.sh"
time_limit=30

# Counterparty n has an exposure of n of each of four kinds, and shares a parent with four others.
awk 'BEGIN {
  print "item,period,parent,counterparty,kind,value,rounding"
  for (n = 1; n <= 25000; n++) for (k = 1; k <= 4; k++) {
    print "exposure,2026,p" int((n + 4) / 5) ",c" n ",k" k "," n ",exact"
  }
}' > parents.csv
cut -d , -f 1,2,4- parents.csv > figures.csv

# Each check has just one group.
expect_passes 1 'check c: max(sum(exposure over kind) over counterparty) = 100000' figures.csv
expect_passes 1 'check c: sum(max(exposure over counterparty) over kind) = 100000' figures.csv
expect_passes 1 'check c: max(sum(exposure over kind except (k1)) over counterparty) = 75000' figures.csv
expect_passes 1 'check c: max(sum(exposure[period = 2026] over kind) over counterparty) = 100000' figures.csv
expect_passes 1 'check c: max(min(sum(exposure over kind) over period) over counterparty) = 100000' figures.csv
expect_passes 1 'check c: max(max(sum(exposure over kind) over counterparty) over period) = 100000' figures.csv
expect_passes 1 'check c: max(sum(exposure over period) over counterparty, kind) = 25000' figures.csv
expect_passes 1 'check c: max(sum(exposure over counterparty, kind) over parent) = 499960' parents.csv
expect_passes 1 'check c: max(max(sum(exposure over kind) over counterparty) over parent) = 100000' parents.csv

# A total inside an `over` is the same for each member, however it's written.
own='sum(exposure over kind)'
for total in \
  'sum(exposure over counterparty, kind)' \
  "sum($own over counterparty)" \
  'sum(sum(exposure over counterparty) over kind)' \
  'sum(4 * exposure[kind = k1] over counterparty)'
do
  expect_passes 1 "check c: sum($own / $total over counterparty) = 1" figures.csv
done

# That holds in a condition too, both for its range and for its value as submitted.
expect_passes 1 "check c: if sum($own / sum($own over counterparty) over counterparty) = 1 then 1 = 1" figures.csv

# A subtotal is the same for some of the members, and not for others.
expect_passes 1 'check c: sum(exposure / sum(exposure over counterparty) over counterparty, kind) = 4' figures.csv
expect_passes 1 'check c: sum(sum(exposure / sum(exposure over counterparty) over kind) over counterparty) = 4' figures.csv

# An inner `over` gets members from a figure that's the same for each outer member.
{ cat figures.csv; for k in 1 2 3 4; do echo "exposure,2026,,k$k,312512500,exact"; done; } > totals.csv
share='exposure / exposure[counterparty = none]'
expect_passes 1 "check c: sum(sum($share over kind) over counterparty) = 4" totals.csv
expect_passes 1 "check c: sum(sum(sum($share over kind) over counterparty) over period) = 4" totals.csv

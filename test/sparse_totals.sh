#!/bin/sh
# A total with `or 0` has to take seconds when each of 10,000 groups has its own few members. Going
# through all of the members for each group would take minutes.
set -eu
. "$(dirname "$0")/helpers.sh"
time_limit=20

awk 'BEGIN {
  print "item,counterparty,facility,value"
  for (c = 1; c <= 10000; c++) {
    print "exposure,c" c ",,30"
    for (f = 1; f <= 3; f++) print "exposure,c" c ",f" c "_" f ",10"
  }
}' > figures.csv

expect_passes 10000 'check c: exposure = sum(exposure or 0 over facility)' figures.csv

# That holds wherever the `over` is, and whatever is in it.
own='sum(exposure or 0 over facility)'
while read -r check; do expect_passes 10000 "check c $check" figures.csv; done <<END
: $own = exposure
: if $own > 20 then max(exposure or 0 over facility) = 10 + min(exposure or 0 over facility)
: $own + 30000 = sum(abs(-exposure or 0) + 1 over facility)
: $own = sum(exposure or 0 - cover or 0 over facility)
: max(exposure or 0 / exposure[facility = none] over facility) < 40%
: max(exposure or 0 - 40% * exposure[facility = none] or 0 over facility) < 0
: max(exposure or 0 / $own over facility) < 40%
for each counterparty: exposure = $own
END
expect_in_time '0 passed, 0 failed, 0 lacking data, 10000 not applicable' \
  'check c: if exposure < 0 then exposure = sum(exposure over facility)' figures.csv

# Here each facility has from one to four tranches, in two years.
awk 'BEGIN {
  print "item,period,counterparty,facility,tranche,value"
  for (year = 2025; year <= 2026; year++) for (c = 1; c <= 10000; c++) {
    if (year == 2025) tranches[c] = 1 + int(4 * rand())
    print "exposure," year ",c" c ",,," 10 * tranches[c]
    for (t = 1; t <= tranches[c]; t++) print "exposure," year ",c" c ",f" c ",t" t ",10"
  }
}' > tranches.csv
while read -r check; do expect_passes 20000 "check c $check" tranches.csv; done <<'END'
: exposure = sum(exposure or 0 over facility, tranche)
: exposure = sum(sum(exposure or 0 over tranche) over facility)
: exposure >= sum(exposure[period - 1 year] or 0 over facility, tranche)
END

# Here no value is rare, but each combination of five is.
awk 'BEGIN {
  print "item,counterparty,a,b,c,d,e,value"
  for (n = 0; n < 30000; n++) {
    if (n % 3 == 0) print "exposure,c" n / 3 ",,,,,,30"
    values = sprintf("%05d", n * 7 % 100000)
    gsub(/./, "v&,", values)
    print "exposure,c" int(n / 3) "," values "10"
  }
}' > combinations.csv
expect_passes 10000 'check c: exposure = sum(exposure or 0 over a, b, c, d, e)' combinations.csv

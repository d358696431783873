#!/bin/sh
# Runs inputs that are large in each way through the built program: 200 checks on 100,000 figures,
# an `over` of 50,000 members, 5,000 conditions, formulas 1,000 deep and a list of 5,000 values.
set -eu
. "$(dirname "$0")/helpers.sh"

# 100 items, each in 10 periods and 10 currencies, with a total and 9 sectors. Each item has one
# total that's too far out, and one sector that's left out.
awk 'BEGIN {
  print "item,period,currency,sector,value,rounding"
  for (item = 0; item < 100; item++) for (year = 2017; year <= 2026; year++) for (c = 0; c < 10; c++) {
    total = (year == 2026 && c == 0) ? 6 : 5
    for (s = 1; s <= 9; s++) {
      value = 1000 + item * year + c * s
      total += value
      if (year != 2025 || c != 0 || s != 9) print "i" item "," year ",C" c ",s" s "," value "000,1000"
    }
    print "i" item "," year ",C" c ",," total "000,1000"
  }
}' > figures.csv
awk 'BEGIN {
  for (item = 0; item < 100; item++) {
    print "check total" item ": i" item " = sum(i" item " over sector)"
    print "check share" item " for each sector: i" item " / i" item "[sector = none] < 50%"
  }
}' > checks

expect_totals 1 '99700 passed, 100 failed, 100 lacking data' "$PROGRAM" checks figures.csv
expect_exit 1 "$PROGRAM" --json --problems checks figures.csv
expect_lines 200 out

# The same figures, with conditions. The totals of the first year have none before them.
awk 'BEGIN {
  for (item = 0; item < 100; item++) {
    i = "i" item
    print "check total" item ": if " i "[period - 1 year] is reported then " i " = sum(" i " over sector)"
    print "check share" item " for each sector: if " i " > 0 and " i "[sector = none] > 0 then " i " / " i "[sector = none] < 50%"
  }
}' > checks
expect_totals 1 '98700 passed, 100 failed, 100 lacking data, 1000 not applicable' \
  "$PROGRAM" checks figures.csv

# One period of those. The failures are all in 2026, and the missing sectors in 2025.
expect_totals 1 '9900 passed, 100 failed, 0 lacking data' \
  "$PROGRAM" --period 2026 checks figures.csv
expect_totals 0 '10000 passed, 0 failed, 0 lacking data' "$PROGRAM" --period 2024 checks figures.csv

# One group with 50,000 members, and one whose sum has 2,000 different denominators.
awk 'BEGIN {
  print "item,counterparty,value"
  print "exposure,,350000"
  for (n = 1; n <= 50000; n++) print "exposure,c" n ",7"
  for (n = 1; n <= 2000; n++) print "limit,c" n "," 1000000 + n
}' > wide.csv
cat > checks <<'END'
check total: exposure = sum(exposure over counterparty)
check ratios: sum(1 / limit over counterparty) < 0.002
END
expect_totals 0 '2 passed, 0 failed, 0 lacking data' "$PROGRAM" checks wide.csv

# The same sums as conditions, and a check with 5,000 conditions.
cat > checks <<'END'
check total: if exposure = sum(exposure over counterparty) then exposure > 0
check ratios: if sum(1 / limit over counterparty) > 0.002 then 0 = 1
END
awk 'BEGIN {
  printf "check many: if exposure is reported"
  for (n = 1; n < 5000; n++) printf " and exposure[counterparty = c%d] > 6", n
  print " then exposure > 0"
}' >> checks
expect_totals 0 '2 passed, 0 failed, 0 lacking data, 1 not applicable' "$PROGRAM" checks wide.csv

# Formulas that nest almost as deep as they may.
printf 'item,s,value,rounding\na,,1,exact\na,x,1,exact\n' > deep.csv
awk 'function repeat(text, times,  all) { while (times-- > 0) all = all text; return all }
BEGIN {
  print "check signs: " repeat("-", 998) "a[s = x] = 1"
  print "check sums: " repeat("(1 + ", 998) "a[s = x]" repeat(")", 998) " = 999"
  print "check overs: " repeat("sum(a + ", 998) "a" repeat(" over s)", 998) " = 999"
}' > checks
expect_totals 0 '3 passed, 0 failed, 0 lacking data' "$PROGRAM" checks deep.csv

# A list of 5,000 values, of which half have no row, in a check that steps back past 50,000 rows
# with no period.
awk 'BEGIN {
  print "item,period,counterparty,value"
  for (n = 1; n <= 50000; n++) print "exposure,2026,c" n ",7\nlimit,,c" n ",9"
}' > listed.csv
awk 'BEGIN {
  printf "list named = (c1"
  for (n = 2; n <= 2500; n++) printf ", c%d", n
  for (n = 1; n <= 2500; n++) printf ", x%d", n
  print ")\ncheck c for each counterparty in named: exposure >= limit[period - 1 year] or 0"
}' > checks
expect_totals 3 '2500 passed, 0 failed, 2500 lacking data' "$PROGRAM" --problems checks listed.csv
expect_lines 2500 err 'which no row has$'
expect_lines 1 err 'with no period, at listed.csv:3$'

# Reviews

## 2027-01-07, of 07c322e

I found no wrong answer and no panic. There are two bugs, both of speed.

### What I tried
- **Files:** a byte-order mark, CR LF and lone CR, blank and repeated columns, 17 odd ways to write a number, control characters, an empty file, one cut short, one given twice, a link, a pipe and a full disk.
- **Checks:** precedence, commas in numbers, `#` in quotes, 12 odd periods to step back from, an `over` with nothing to run through, nesting 998 deep, and `--period` with lists, steps back and sums.
- **About 2,100 random checks** on dates and quarters, with nested `over`s and conditions. Each figure was listed once, from the right row. The two reports' totals agreed, `--period` changed nothing that stayed, and shuffling or repeating rows changed no outcome.
- **Size:** a sum of 50,000 ratios with different divisors takes 2 to 3 s. The two cases below take far longer.

### Bug 1: one total with `or 0` takes minutes when each group has its own members

Each of 10,000 counterparties has a total and three facilities of its own, which is 40,000 rows.

    awk 'BEGIN { print "item,counterparty,facility,value"; for (c = 1; c <= 10000; c++) {
      print "exposure,c" c ",,30"; for (f = 1; f <= 3; f++) print "exposure,c" c ",f" c "_" f ",10" } }' > f.csv
    echo 'check total: exposure = sum(exposure or 0 over facility)' > checks
    tmp/main --problems checks f.csv

- **Right:** `10000 passed, 0 failed, 0 lacking data`, in a second or so. This is the spec's own kind of check, written as README.md's `sparse` is. Each group has four submitted figures, and the report is one line. The same sums take 0.3 s as `max(abs(exposure[facility = none] - sum(exposure over facility)) over counterparty) = 0`, but that doesn't say which counterparty failed.
- **Seen:** that line, after **166 s**. Twice the rows take four times as long: 2 s for 4,000, 7 s for 8,000 and 26 s for 16,000. README.md warns only of a `for each` with a sum over the same values, which this isn't.

### Bug 2: small checks take over a minute when a return's cells share one item

A return has 10,000 rows in 10 currencies, told apart by a `row` column, and 5,000 checks compare two cells each.

    awk 'BEGIN { print "item,currency,row,value"; for (c = 1; c <= 10; c++)
      for (r = 1; r <= 10000; r++) print "amount,C" c ",r" r "," r }' > f.csv
    awk 'BEGIN { for (r = 1; r < 10000; r += 2)
      print "check v" r ": amount[row = r" r "] <= amount[row = r" r + 1 "]" }' > checks
    tmp/main --problems checks f.csv

- **Right:** `50000 passed, 0 failed, 0 lacking data`, in a second or so. README.md says that the work grows with the number of groups times the figures in each, and each check has 10 groups of two figures. With each row as an item of its own, as in `r1 <= r2`, the same 50,000 evaluations take 0.4 s.
- **Seen:** that line, after **87 s**.

### Gaps, for the owner to decide

README.md or NOTES.md gives each of these rules, so they aren't bugs. But in the first eight, a return that may be wrong gets **exit 0 and no warning**.

1. **A row that lacks one of an `over`'s dimensions is left out.** `sum(e over sector, country) <= limit` passes with a limit of 100, an `e` of 10 for banks in FR, and one of 900 for firms with its country blank. Should that warn, as a row with no period does?
2. **A reported value that an `over` doesn't list is left out.** `sum(e over sector in (banks, firms)) <= 100` passes with 10, 10 and 900 for the sector `other`.
3. **A group with a total and no breakdown isn't evaluated.** `sum(e over sector) <= 100` gives "1 passed" with 10 for banks in EUR, and a total of 900 with no sectors in GBP. Should GBP lack data?
4. **A period that's written in two ways hides figures.** With `--period 2026-12-31`, `a > 0` passes with 5 in EUR for `2026-12-31` and -5 in USD for `2026-Q4`. And `if a[period - 1 quarter] is reported then …` is not applicable for `2026-12-31` when last quarter's file says `2026-Q3`. Should mixed forms warn?
5. **Last quarter can stand in for this one.** `for each currency in (EUR, USD): a >= 0` passes when Q3 has both and Q4 has no USD. `--period Q4` catches that. But even with it, `a > 0` passes on a row with no period when Q4 has no `a`.
6. **A `for each` leaves out a row whose dimension is blank, or in another case.** `for each counterparty: exposure <= 25% * capital[counterparty = none]` passes with a capital of 100 and an exposure of 5000 with no counterparty, if another exposure passes. The owner has settled that one. Likewise `for each currency in (EUR): a >= 0` passes with 5 in `EUR` and -5 in `eur`.
7. **Two equal rows count once.** `sum(a over s) <= 100` passes with two rows of 60 for the same `s`, which could be two loans.
8. **A figure that's used twice can pass a false check.** `a / (a + b) >= 60%` passes for 1 and 2, though the share is at most 50%.
9. **A listed period can't pass with `--period`.** `for each period in (2026-Q3, 2026-Q4)` with `--period 2026-Q4` says "no figures match period = 2026-Q3" and exits with 3, though Q3's figures are there. This is the open question in NOTES.md.
10. **Last quarter's sectors are expected under `--period`.** With a sector that only Q3 has, `a = sum(a over s)` lacks data for `--period Q4`, even with a total of 90 and sectors of 5. So loading last quarter turns a failure into exit 3.

## 2027-01-07, a second review, of 88d8be9

The code is as it was for the review above, so I looked where that one didn't. I found no wrong answer and no panic. There are two more bugs, both of speed, and both in a check that has just one group.

### What I tried
- **20,000 random conditional checks** against separate exact arithmetic in Python, with up to 20 decimal places, values around 2^32, 2^64 and 2^128, each kind of rounding, percentages, comments inside formulas, and items named `is`, `for` or `sum`. They had no dimensions. The outcomes, the sides, the conditions and the gaps agreed, digit for digit, in the plain report and in JSON.
- **Files:** line numbers after blank lines and cells of several lines, short rows, UTF-16, two files joined into one, a report given back as input, odd file names, and standard error closed or full.
- **Checks:** figures with different dimensions in one check, conditions that meet `or 0` or a step back, leap days, and fiscal years.
- **Size:** a million rows, 300 columns, ten years of daily figures with 36 steps back, a formula of 50,000 terms, and lists of 20,000 values. Each took under 10 s. So did an inner `over` with an `except` of 4,000 values, on 100,000 figures, but it needed 4 GB, against 0.3 GB with 100 values.

### Bug 3: the largest subtotal takes minutes when a return has many dimensions

Exposures are broken down by five dimensions of 10 values each, and by three stages, which is 300,000 rows.

    awk 'BEGIN { print "item,currency,country,sector,maturity,rating,stage,value"
      for (n = 0; n < 300000; n++) { row = sprintf("%05d", n / 3); gsub(/./, "v&,", row)
        print "exposure," row "s" n % 3 ",10" } }' > f.csv
    echo 'check largest: max(sum(exposure over stage)
      over currency, country, sector, maturity, rating) <= 100' > checks
    tmp/main --problems checks f.csv

- **Right:** `1 passed, 0 failed, 0 lacking data`, in a few seconds. README.md says that the work grows with the number of groups times the figures in each, and this is one group that uses each figure once. With `over stage in (s0, s1, s2)`, the same sums take 3.6 s.
- **Seen:** that line, after **136 s**. It shows at README.md's 100,000 figures too: six dimensions of 6 values and two stages, 93,312 rows, take 44 s.

### Bug 4: comparing each ratio with the average ratio takes minutes

No counterparty's share of impaired loans may be over 5 points above the average. There are 20,000 of them, which is 40,000 rows.

    awk 'BEGIN { print "item,counterparty,value"; for (c = 1; c <= 20000; c++)
      print "impaired,c" c "," 100000 + c "\nloans,c" c "," 5000000 + 137 * c }' > f.csv
    echo 'check outlier: max(impaired / loans - sum(impaired / loans over counterparty) / 20000
      over counterparty) <= 5%' > checks
    tmp/main --problems checks f.csv

- **Right:** `1 passed, 0 failed, 0 lacking data`, in a second or so. It's one group, and README.md says that a total inside an `over` is added up only once. The same bound takes 0.5 s as `max(impaired / loans over counterparty) - sum(impaired / loans over counterparty) / 20000 <= 5%`.
- **Seen:** that line, after **117 s**. Dividing by the total is as slow. With random seven-digit values of `b`, `max(a / b / sum(a / b over cp) over cp) <= 10%` takes 1.3 s for 2,000 rows, 6 s for 4,000 and 32 s for 8,000.

### More gaps, for the owner to decide

Each follows from a rule in README.md or NOTES.md, so they aren't bugs. But in all of them, a return that may be wrong gets **exit 0 and no warning**.

11. **With `or 0`, a forgotten `for each` checks nothing.** `position or 0 <= 2% * capital[currency = none]` passes with a capital of 1000 and a position of 500 in USD, since `position` then means the one with no currency. With `for each currency`, it fails. Likewise `a or 0 <= 2 * a[period = 2025]` passes with 6 for 2025 and 500 for 2026. Should an item warn if it has rows and the check uses none of them?
12. **An item's code is read as a number.** `total >= 0010 + 0020` passes with a total of 100, and items `0010` and `0020` of 500 and 700, since the right side is 30. Returns often number their rows like that. Should a number with a leading zero be refused, or warn if an item has that name?
13. **A listed value is asked for in one group only, not in each.** `for each sector in (banks, firms): loans >= 10% * loans[sector = none]` gives "3 passed" when EUR has both sectors, and USD has a total of 900, firms of 900 and no banks. That's so even with `loans or 0`, though 0 would fail. Should USD's banks be evaluated?
14. **`is reported` can switch off a check whose figures never pair.** `if limit is reported and position is reported then position <= limit` gives "2 not applicable" with a limit of 100 that has no currency, and a position of 900 in USD. Should a check warn if it's applicable nowhere?
15. **A step back misses a quarter that's dated by its last working day.** `if stock[period - 1 quarter] is reported then stock <= 2 * stock[period - 1 quarter]` gives "2 not applicable" with 100 for `2024-03-29` and 900 for `2024-06-28`, since it looks for `2024-03-28`. Unlike gap 4, both periods have the same form.
16. **A slip in one row's item drops the row.** `sum(loans over sector) <= 100` passes with 10 for banks, and 900 for firms under the item `Loans`. It also does if that row starts with a byte-order mark, which can't be seen, as when exports are joined. Nothing warns of an item that no check names.
17. **A spreadsheet that drops trailing zeros widens a range.** With no `rounding`, `ratio >= 4.5%` fails for `0.0400` and passes for `0.04`.

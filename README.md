# crosscheck

crosscheck is a command that checks the figures in a bank's regulatory returns before they're submitted. You write a rule once, such as "the total equals the sum of its sectors", and it applies that rule to every period, currency or other group of figures that it fits. It treats each rounded number as a range of possible true values, so rounding alone never fails a check. It lists each evaluation as passed, failed, lacking data or not applicable, with the figures that it used.

## A first example

The figures are in a CSV file, one to a row. In example/figures.csv, loans are reported in three currencies and rounded to the nearest 1000. A row with no sector is a total.

    item,period,currency,sector,value,rounding
    loans,2026-12-31,EUR,,121000,1000
    loans,2026-12-31,EUR,households,70000,1000
    loans,2026-12-31,EUR,companies,50000,1000
    loans,2026-12-31,GBP,,9000,1000
    loans,2026-12-31,GBP,households,9000,1000
    loans,2026-12-31,USD,,48000,1000
    loans,2026-12-31,USD,households,30000,1000
    loans,2026-12-31,USD,companies,15000,1000

The checks are in a text file. The one in example/checks.txt says that the total equals the sum of its sectors. It doesn't mention periods or currencies, so it's evaluated separately for each of them.

    check loans_by_sector:
      loans = sum(loans over sector)

Build the program and run it from this folder:

    stet build    # writes tmp/main
    tmp/main example/checks.txt example/figures.csv

It prints this report, and exits with 1 because an evaluation failed:

    loans_by_sector: loans = sum(loans over sector)

      PASSED  period = 2026-12-31, currency = EUR
        loans[sector = none]        121000  120500 to 121500  example/figures.csv:2
        loans[sector = companies]    50000  49500 to 50500    example/figures.csv:4
        loans[sector = households]   70000  69500 to 70500    example/figures.csv:3
        left side                           120500 to 121500
        right side                          119000 to 121000

      LACKING DATA  period = 2026-12-31, currency = GBP
        loans[sector = none]           9000  8500 to 9500  example/figures.csv:5
        loans[sector = companies]   missing
        loans[sector = households]     9000  8500 to 9500  example/figures.csv:6
        left side                            8500 to 9500
        right side                           unknown
        1 figure is missing.

      FAILED  period = 2026-12-31, currency = USD
        loans[sector = none]        48000  47500 to 48500  example/figures.csv:7
        loans[sector = companies]   15000  14500 to 15500  example/figures.csv:9
        loans[sector = households]  30000  29500 to 30500  example/figures.csv:8
        left side                          47500 to 48500
        right side                         44000 to 46000
        The sides are at least 1500 apart.

    1 passed, 1 failed, 1 lacking data

The euros pass although their sectors add up to 120000, because rounding could explain the difference. The pounds lack data, because a missing figure isn't taken as zero. The dollars fail, because the two sides' ranges don't overlap.

## Figures

Figures come in UTF-8 CSV files, which may have different columns. The first row names them, in any case.

| Column | Meaning |
|-|-|
| `item` | What the figure is, such as `loans`. |
| `value` | A plain number, such as `-1200.50`, written in full and not in thousands. If it's blank, the figure is missing. |
| `rounding` | Optional. What the value was rounded to, such as `1000` or `0.01`, or `exact`. If it's blank, that's the last digit written, so `12.50` stands for 12.495 to 12.505. The value has to be a multiple of it. |
| any other | A dimension, such as `period`, `currency` or `sector`. A blank cell means that the figure doesn't have it, as a total has no sector. |

Items and the values of dimensions are compared as text, and their case matters. Leave out columns of notes or row numbers, since they'd count as dimensions. A figure that's submitted twice counts once, and is refused if the two rows give different ranges. To compare what two returns say of one figure, add a `return` column.

## Checks

A check has a name, a colon and a comparison of two formulas. These examples show most of the language:

    # Figures pair on every dimension that a check doesn't mention.
    check balance: assets = liabilities + equity

    # A total and its sectors. With a list, each one in it has to be reported.
    list sectors = (households, companies, "central banks")
    check by_sector: loans = sum(loans over sector)
    check all_sectors: loans = sum(loans over sector in sectors)
    check tagged_total: fees[sector = total] = sum(fees over sector except (total))

    # A missing figure is zero only where it's followed by "or 0".
    check sparse: deposits = sum(deposits or 0 over sector, country)

    # Inside an "over", figures pair on that dimension too.
    check weighted: risk = sum(exposure * weight over class)

    # "for each" picks groups, or makes one for each value of a dimension that's varied.
    check euro_only for each currency in (EUR): abs(position) <= 2% * capital
    check large for each counterparty: exposure <= 25% * capital[counterparty = none]

    check roll_forward: stock = stock[period - 1 quarter] + inflow - outflow or 0
    check across: assets[return = finrep] = assets[return = corep]

    # A check applies only where its conditions hold.
    check share: if loans > 0 then impaired / loans <= 10%
    check growth: if stock[period - 1 year] is reported and stock > 1000
      then stock <= 2 * stock[period - 1 year]

- **Formulas** have `+ - * /`, parentheses, `sum`, `min`, `max` and `abs`, and are compared by `=`, `<=`, `>=`, `<` or `>`. A number in a check is exact, and has no commas. Put a name in quotes if it's a keyword (`and`, `check`, `except`, `if`, `in`, `list`, `none`, `or`, `over` or `then`), or has anything but ASCII letters, digits, `_` and `.`, or if it's an item with a leading digit. A dimension's value or a check's name may have hyphens too.
- **Codes.** A number that starts with 0 and then another digit, such as `0010` or `05%`, is refused, since it may be an item's code. Write `"0010"` for the item, or `10` for the number. A code such as `1010` is still a number unless it's in quotes. A step's count, a check's name and a dimension's value, as in `[row = 0010]`, may start with 0.
- **Commas.** Among a function's arguments, two numbers joined by a comma with no space are refused, since `max(a, 1,500)` may mean 1500. That refuses `max(a * 2,100)` too, so write `max(a * 2, 100)`. `max(r010,0)` and a list of values such as `(10,20)` need no space.
- **Varying.** A check varies the dimensions that it names in brackets or after `over`. An item that gives no value for one of those means the figure without it, so the first `loans` in `by_sector` is the total. Under `for each`, it means the group's own value.
- **Groups.** A check is evaluated once for each combination of the other dimensions in which it finds at least one figure. If there's none, it's listed once, as lacking data. A `for each` leaves out a row that lacks its dimension, with no warning, since such a row is usually a total.
- **Listed values.** Otherwise, each value that its `for each` lists with `in`, and that none of its evaluations has, gets an entry of its own: `LACKING DATA  no figures match currency = UDS`. Each value is taken alone, so two lists don't ask for every combination.
- **Over.** `sum`, `min` and `max` can run over dimensions. Without a list, they expect every value, or combination of values, that their items are reported with in any group.
- **Steps back** are in months, quarters or years, from periods such as `2026-12-31`, `2026-12`, `2026-Q4` or `2026`. The end of a month steps back to the end of a month. A step that lands on no period, such as a month before `2026-Q4`, is unknown even with `or 0`.
- **Outcomes.** A check fails only if no values in the two sides' ranges satisfy it. It lacks data if a figure is missing, or a divisor could be zero. Its conditions can change that, as below.

## An item with two separate breakdowns

In example/breakdowns.csv, loans are broken down by sector and, separately, by country:

    item,sector,country,value
    loans,,,100
    loans,firms,,60
    loans,homes,,40
    loans,,DE,70
    loans,,FR,20

A plain `loans = sum(loans over sector)` would make a group of each country, and those would lack data since they have no sectors. So each check in example/breakdowns.txt uses `= none` to leave out the other breakdown:

    check by_sector: loans[country = none] = sum(loans[country = none] over sector)
    check by_country: loans[sector = none] = sum(loans[sector = none] over country)

Run them with `--problems`, which shows only what needs attention:

    tmp/main --problems example/breakdowns.txt example/breakdowns.csv

The sectors add up, and the countries don't:

    by_country: loans[sector = none] = sum(loans[sector = none] over country)

      FAILED
        loans[sector = none, country = none]  100  99.5 to 100.5  example/breakdowns.csv:2
        loans[sector = none, country = DE]     70  69.5 to 70.5   example/breakdowns.csv:5
        loans[sector = none, country = FR]     20  19.5 to 20.5   example/breakdowns.csv:6
        left side                                  99.5 to 100.5
        right side                                 89 to 91
        The sides are at least 8.5 apart.

    1 passed, 1 failed, 0 lacking data

## Conditions

Between its colon and its comparison, a check may have `if`, conditions joined by `and`, and `then`. A condition compares two formulas, or is one item, with any brackets but no `or 0`, followed by `is reported`. Its figures make groups, pair, vary dimensions, step back and bring warnings just as those of the two sides do.

For "either condition", write two checks:

    check buffer_by_debt: if debt >= 1000 then buffer >= outflows
    check buffer_by_swaps: if swaps > 0 then buffer >= outflows

A condition's result is the first of these that fits:
- *Unknown*, if a side of it would lack data.
- *False*, if it doesn't hold of the numbers as submitted, with no allowance for rounding. So a submitted 0 isn't `> 0`.
- *In doubt*, if some values in its sides' ranges would break it. So `loans = 0` is in doubt for a rounded 0.
- *True*.

`is reported` is true if the figure has a number, and false if it's missing or blank. It's unknown only if its step back lands on no period.

The outcome is the first of these that fits:
1. A condition is false: the evaluation is *not applicable*, whatever else is missing. That's like a pass for the exit code, for `--problems` and for a value that a `for each` lists, but the totals count it apart.
2. A condition is unknown: it lacks data.
3. The comparison fails, but a condition is in doubt: it lacks data.
4. The comparison's own outcome.

The report gives each condition a line, with what its sides come to as submitted:

      NOT APPLICABLE  currency = GBP
        loans       0  -500 to 500  figures.csv:4
        impaired    0  -500 to 500  figures.csv:5
        left side      unknown
        right side     exactly 0.1
        Condition 1 is false: 0 > 0

In JSON, that outcome is `not_applicable`, and `conditions` is `[{"result":"false","left":"0","right":"0"}]`. The other results are `true`, `in_doubt` and `unknown`. One that's unknown, or an `is reported`, has no numbers.

## Options and exit codes

    crosscheck [--problems] [--json] [--period PERIOD] CHECKS FIGURES...

Here `crosscheck` stands for the built program, such as tmp/main. Give it one file of checks, and one or more files of figures.

- `--problems` leaves out the evaluations that passed or aren't applicable.
- `--json` prints a line for each evaluation, with `check`, `outcome`, `group`, `conditions`, `left`, `right`, `figures` and `reason`. What's unknown is left out. Numbers are exact strings, such as `"2.95"` or `"19/6"`.
- `--period` reports on [one period alone](#one-period-alone).

It exits with 0 if everything passed or wasn't applicable, 1 if anything failed, 3 if nothing failed but something lacked data, and 2 for bad input or a report that couldn't be written. If its reader goes away, as with `| head`, it exits with 141.

### One period alone

    crosscheck --period 2026-12-31 checks.txt q3.csv q4.csv

An evaluation whose group has any other period is left out of the report, the totals and the exit code. One whose group has no period stays, as with figures that have none or a check that varies the period. What stays is reported just as it is without the option, so a step back or an `over` still uses the figures of other periods. The warnings are the same too.

- A check that's left with no evaluation lacks data, as one that no figures match.
- So does a value that a `for each` lists, if none of the evaluations that stay has it, such as a currency that only last quarter reported. But any other period that it lists gets no entry, whether or not it has figures.
- The period is compared as text, so `2026-Q4` isn't `2026-12-31`. If no row of any item has it, the run is refused with exit 2. A row with a blank `value` counts.
- Giving the option twice is refused with exit 2. So is a bad row, even in a period that's left out.

### Warnings

Warnings go to standard error, and change neither the report nor the exit code. Each check warns once of each of these slips.
- It names an item that no file has.
- It names a dimension, anywhere, that no row has.
- It names a value, in brackets or after `in` or `except`, that no row of any item has for that dimension. A row with a blank `value` counts. An unknown dimension's values get no warning of their own, and nor does a bare `none` or a period that a step back reaches.
- It steps back, and one of its items has a row with no period, which is left out. The warning gives the file and line of the first such row. There's none if the check asks for that item with `period = none` anywhere.
- It names an item without a dimension that it varies, and the item has rows that all have that dimension. Such a use finds no figure, as `position` doesn't in `position or 0 <= 2% * capital[currency = none]`, where `for each currency` was forgotten. A use gets its value from its brackets, even as `none`, from an `over` around it or from a `for each`, and has its period if the check steps back. A row with a blank `value` counts, and so does one of a period that `--period` leaves out.

## Limits

### Slips that can pass with no warning

In each of these cases, a return that's wrong can exit with 0.

| The slip | A way around it |
|-|-|
| An `over` leaves out a row that lacks one of its dimensions. So `sum(e over sector, country)` misses a row whose country is blank. | Write a value such as `unknown` in place of the blank, or compare the sum with a reported total. |
| An `over` with a list leaves out a reported value that isn't in the list. | Check the sum without the list too. |
| `sum(e over sector) <= 100` isn't evaluated for a currency that has a total and no sectors. | Add `e = sum(e over sector)`, which lacks data there. |
| A period that's written in two ways, such as `2026-12-31` and `2026-Q4`, counts as two. So `--period` or a step back misses the figures of the other. | Write every period in the same form. |
| A step back misses a quarter that's dated by its last working day. From `2024-06-28` it looks for `2024-03-28`, and not `2024-03-29`, so a check that asks `is reported` isn't applicable. | Write the last day of the month, or `2024-Q2`. |
| Last quarter can stand in for this one, since a value that a `for each` lists need only be in some period. Even with `--period`, a row with no period can stand in. | Run with `--period`, and add `for each period` to leave out the rows with none. |
| A value that a `for each` lists is asked for in only one group. So `for each sector in (banks, firms)` passes if banks are reported in EUR and not in USD, even with `or 0`. | Use an `over` with that list, as in `min(loans over sector in (banks, firms)) >= 10% * loans`. |
| A `for each` leaves out a row whose dimension is blank. With `in (EUR)`, it leaves out `eur` too. | Fill in the blanks. To take in every spelling, use `except` or no list. |
| A slip in a row's item, such as `Loans` or an invisible byte-order mark from joining two exports, drops that row. | Compare the sum with a reported total, or list the values that it needs. Pass each export as its own file. |
| Two equal rows count once, though they could be two loans. | Add a column such as `loan`, and sum over that too. |
| A figure that's used twice can pass a false check. `a / (a + b) >= 60%` passes for 1 and 2, rounded to 1, though the share is at most 50%. | Use each figure once, as in `40% * a >= 60% * b`. |
| `is reported` switches off a check whose figures never pair, such as a `limit` with no currency and a `position` in USD. | Look into a check that's applicable nowhere. Pair those two by `for each currency` and `limit[currency = none]`. |
| A spreadsheet that drops trailing zeros widens a range. `ratio >= 4.5%` fails for `0.0400`, and passes for `0.04`. | Fill in the `rounding` column. |

One more slip hides a failure behind exit 3. Under `--period`, an `over` still expects a sector that only another period has, so a wrong total lacks data where it would have failed. List this period's sectors, or write `or 0`.

### Runs that are slow

Most runs are quick. 200 checks on 100,000 figures take a few seconds, and so do 5,000 small ones on cells that share one item. But the time depends on how a check is written, and these are known to be slow.

| The slow run | A way around it |
|-|-|
| The largest subtotal over many dimensions, as in `max(sum(exposure over stage) over currency, country, sector, maturity, rating)`, takes over two minutes on 300,000 rows. | List the inner values, as in `over stage in (s0, s1, s2)`, which takes a few seconds. |
| Comparing each ratio with the average or the total of the ratios, as in `max(a / b - sum(a / b over counterparty) / 20000 over counterparty)`, takes about two minutes or more on 20,000 counterparties. | Move the sum outside: `max(a / b over counterparty) - sum(a / b over counterparty) / 20000` takes under a second. |
| `max(exposure or 0 - sum(exposure or 0 over tranche) over facility, tranche) <= 0` takes 10 s on 2,000 counterparties, each with its own facility of three tranches. | Let each facility be a group: `max(exposure or 0 over tranche) <= sum(exposure or 0 over tranche)` takes under a second. |
| A `for each` on thousands of values, with a sum over those same values, adds up that sum for each of them. | Compare with a reported total. |
| A printed evaluation lists every member of its `over`, including those that only other groups have. | Use `--problems` if each of thousands of groups has its own members. |

## What's proved, and what's tested

A proof covers every input, while a test covers only the inputs that it tries. The rules in this first list are proved of every run that finishes without a crash. The proofs start from checks and rows that have been read, and most end at each group's evaluation, before anything is printed.
- **Rounding alone never fails a check.** If true values within the figures' ranges satisfy its comparison or break one of its conditions, it isn't failed. The arithmetic is exact.
- **A side's range is no wider than it need be.** It holds just the values that the side can come to, if each use of a figure may take any value in that figure's range. A figure that's used twice is taken twice, even across the two sides. So if `a` is rounded, `a - a` isn't exactly 0, `a > a` passes and the condition `a = a` is in doubt.
- **Outcomes.** A check's comparison lacks data just when a divisor could be zero, or a figure that it needs is missing and doesn't count as 0. Otherwise it passes exactly when some value of each side satisfies it, so an equality fails exactly when the ranges don't overlap.
- **Conditions.** Each condition's result, its sides as submitted, and the outcome that they lead to, are as [Conditions](#conditions) gives them. So an evaluation is not applicable just when a condition that isn't unknown is false as submitted, and a condition that compares a missing figure with no `or 0` is unknown. The number as submitted is taken to be the middle of the figure's range.
- **A submitted figure is found.** Once a row has been read, no later row loses or changes its number. A second number for it is refused just when the range differs.
- **Pairing.** An item in a check gets the one figure that has what its brackets and each `over` around it ask for, and agrees with the group on every other dimension. It gets none only if there's no such figure. A check varies no dimension that it doesn't name.
- **Zero.** A figure with a number stands for its own range. A missing or blank one counts as 0 just when it has `or 0`, unless it steps back and lands on no period.
- **Groups.** A check has a group just when its `for each` allows it, the check finds a figure for it, and one of the check's items has a row in it. If the check steps back, a row from a step earlier will do, so long as one of those items is reported in the group's period. No group is repeated.
- **One period.** `--period` takes away just the groups that have another period, and the command evaluates none of those. Nor does it say that another period has no figures.
- **Listed values.** If the totals count nothing as lacking data, each value that a `for each` lists is in at least one of that check's groups that `--period` keeps, unless it's a period that `--period` leaves out. It needn't be in every period.
- **Over.** An `over` counts each of its values, or combinations of values, exactly once. With a list, it runs through just the listed values, and leaves out any other that's reported. Without one, it runs through just those that its figures are reported with and that aren't excepted. Inside another `over`, that's only those reported with the outer one's value, unless it's a total that ignores that value. It doesn't run through a row that lacks one of its dimensions. If there's nothing to run through, its figures are missing.
- **Unknown names.** The program finds just the dimensions and values that a check names and that no row of any item has. An unknown dimension stands for its values too. Printing the warnings is only tested.
- **An item without its dimension.** The program finds just the items and dimensions for which the check varies the dimension, some use of the item gets no value for it, and the item has rows that all have it. It finds each pair once. Printing that warning is only tested, and so is that a step back gives each use its period.

The rest is only tested.
- **Reading.** Tests cover reading checks, including which numbers are refused, and reading a row into its tags and its range, whose middle is the row's number. They also show that the order of rows and columns doesn't matter.
- **Steps back.** The period that a step reaches is compared with a plain calendar.
- **The report.** Tests show that the command evaluates every group that was found, and they check its report, its exit code and the rest of its totals.
- **One period.** Tests show when `--period` is refused, and that it changes no warning and nothing in an evaluation that stays.
- **Warnings.** Those of an unknown item and of a row with no period have tests and no proof.
- **Speed.** The scripts in test/ run large inputs, most of them against a time limit.

Four tests compare the whole program with a slow, separate model: the groups, outcomes, conditions, ranges, figures, warnings and exit code. They draw every operation, with an `over` up to three deep and up to three conditions, on small whole numbers in four dimensions whose periods are years. One of them runs with `--period`, and compares that with the report on all periods too. Another scatters the figures, so that each group has few of an `over`'s members.

A few facts aren't proved, but are checked on every call: that a common divisor of two denominators divides both, that a condition whose sides have ranges also has a value as submitted, that each position in an index has a figure or a reference, and that no dimension is set twice for one figure or named twice in one `over`.

## Working on the program

`stet prove --thorough` checks the proofs, and `stet test --thorough --scripts` runs the tests. [NOTES.md](NOTES.md) has the rules that must always hold and some finer ones, and [SHORTCUTS.md](SHORTCUTS.md) says how a check is evaluated and what keeps large runs quick.

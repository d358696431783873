# Notes

## Rules that must always hold
1. Figures are paired only when they agree on every dimension that the check doesn't explicitly vary.
2. Rounding alone never fails a check. It doesn't fail if any true values within the figures' ranges would satisfy its comparison or break one of its conditions. A side's range holds every value that it could truly have, and is no wider than that, with each use of a figure taken on its own.
3. An equality fails only when the two sides' exact ranges don't overlap. If all of its check's conditions are true, or there are none, it always fails then.
4. Each distinct group is evaluated once. Only `--period` leaves any out, and just those that have another period, which are never shown or counted. It changes no warning, and nothing in an evaluation that stays.
5. A figure that was submitted is found. A missing one is zero only if the check says so, and otherwise the evaluation lacks data, unless it's not applicable.
6. An `over` counts each of its members exactly once.
7. The report shows each figure that an evaluation used, once, and the order of the rows doesn't change an outcome.
8. A check never comes out all passed while a value that its `for each` lists went unevaluated. An evaluation that's not applicable counts as one, and one that `--period` leaves out doesn't. The one exception is a listed period other than the one that `--period` gives, which gets no entry.
9. A dimension or value that a check names, and that no row has, always gets a warning, and one that a row has never does. The warning of an unknown dimension stands for its values too.
10. A check warns once of an item and a dimension just when it varies the dimension, some use of the item gets no value for it, and the item has rows that all have it.
11. An evaluation is not applicable just when a condition is false as submitted, and isn't unknown. A missing figure never makes one false unless the check says `or 0` or `is reported`.
12. A condition's figures make groups, pair, vary dimensions, step back and bring warnings just as those of the check's two sides do.

## Other rules

### Evaluating
- Ranges that only touch overlap. 100 and 101 could both be 100.5, so `a = b` passes for those figures if they're rounded to 1.
- A row with a blank value makes a group, and its sector is expected, like any other row's. A row with a number for the same figure replaces it.
- Without a list, a sector that's left out everywhere isn't expected, so the total fails where it might have lacked data.
- An `over` gets its unlisted values only from the items that leave all of its dimensions to it, and only from figures that have a listed value for each of its lists and what the item's own brackets ask for. So `sum(a over s)` expects an `s` that's only reported with a country, and `sum(a[country = none] over s)` doesn't.
- An `over` with nothing to run through is unknown, unless every missing figure in it has `or 0` and no divisor in it could then be zero. A `sum` is then 0, and a `min` or `max` is what its body comes to with those zeros.

### Reading checks
- A line of checks may end in LF, CR LF or CR.
- The item before `is reported` stands alone, so `(a) is reported` and `sum(a) is reported` are refused.
- For the rule on commas, a number includes its `%`, and the 0 of `or 0` is one, so `max(2%,5%)` and `max(a or 0,5)` are refused. A minus is an operator, so `max(0,-1)` isn't.
- Formulas may nest 1,000 deep, counting the innermost item or number.

### The report
- Checks are listed in the file's order, and groups in the text order of their tags. The listed values that no evaluation has follow a check's evaluations, in text order of dimension and then value.
- A missing figure that has `or 0` in only some of its uses is listed as missing, and not as taken as 0. An `is reported` is a use without it.
- Where a condition is unknown, the reason is about the whole evaluation: a step that lands on no period, or else how many of all its figures are missing, or else a divisor that could be zero.
- An entry that says that no figures match isn't an evaluation, so it lacks data whatever the check's conditions are, and shows none of them.
- A decimal that never ends is cut off after 12 significant digits and marked with `...`. Only the printed text is cut.
- The plain report writes a dimension's value as a check would, so `"none"` in quotes is a value and a bare `none` is the lack of one.
- The report names a dimension in Unicode's folded case, so the column `Größe` is `grösse`.
- In `--json`, the entry for a listed value that no evaluation has gives just that dimension in `group`, an empty `figures`, and the `reason` "No figures match this value."
- In `--json`, a figure's `varied` has `"*"` for an `over` with nothing to run through, and a text such as `"1 month earlier"` for a step that lands on no period.

### Warnings
- A check's warnings are written when the report gets to that check.
- A column whose cells are all blank is a dimension that no row has. A step back names the dimension `period`, and a list that no check uses names nothing.
- The row with no period that a warning names is the first in the order of the files and their lines, even if its value is blank or a later row replaces it.

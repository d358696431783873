# Notes

## Open questions about the spec
None.

## Rules that must always hold
1. Figures are paired only when they agree on every dimension that the check doesn't explicitly vary.
2. Rounding alone never fails a check: a side's range holds every value that it could truly have. It's no wider than that, with each use of a figure taken on its own.
3. An equality fails only when the two sides' exact ranges don't overlap. If all of its check's conditions are true, or there are none, it always fails then.
4. Each distinct group is evaluated once: none is repeated, and none is left out except by `--period`.
5. A figure that was submitted is found. A missing one is zero only if the check says so, and otherwise the evaluation lacks data, unless it's not applicable.
6. An `over` counts each of its members exactly once.
7. The report shows each figure that an evaluation used, once, and the order of the rows doesn't change an outcome.
8. A check never comes out all passed while a value that its `for each` lists went unevaluated. An evaluation that's not applicable counts as one, and one that `--period` leaves out doesn't. The one exception is a listed period other than the one that `--period` gives, which gets no entry.
9. A dimension or value that a check names, and that no row has, always gets a warning, and one that a row has never does. The warning of an unknown dimension stands for its values too.
10. Rounding alone never fails a conditional check. It doesn't fail if any true values within the figures' ranges would break a condition or satisfy the comparison.
11. An evaluation is not applicable just when a condition is false as submitted, and isn't unknown. A missing figure never makes one false unless the check says `or 0` or `is reported`.
12. A condition's figures make groups, pair, vary dimensions, step back and bring warnings just as those of the check's two sides do.
13. `--period` leaves out just the evaluations whose group has another period, and they're never shown or counted. One that stays is reported just as it is without the option, and the warnings are the same.
14. A check warns once of an item and a dimension just when it varies the dimension, some use of the item gets no value for it, and the item has rows that all have it. That's so with or without `--period`.

## Other rules
- Without a list, "the sum of its sectors" expects every sector that the item is reported with anywhere in the input, so a sector that one currency leaves out is missing there. A sector that's left out everywhere is noticed only by a check that lists the sectors. Without one, the total fails where it might have lacked data.
- Ranges that only touch overlap. 100 and 101 could both be 100.5, so `100 = 101` passes for figures that are rounded to 1.
- A check's own inequality passes if rounding leaves it in doubt. It fails only if no true values could satisfy it.
- If a divisor could be zero, the evaluation lacks data, unless it's not applicable.
- A condition is unknown if rounding could make its divisor zero, even if it's false as submitted. With a of 2 and b of 1, rounded to 1, `if 1 / (a - b) > 5 then …` lacks data.
- A figure that's submitted twice counts once if both rows give the same range. If they differ, the input is refused.
- Each use of a figure is taken on its own, so `a - a` is a range around 0 and not 0 itself. That never fails a true check, but it can pass a false one: with figures of 1 and 2, rounded to 1, `a / (a + b) >= 60%` passes though the share is at most 50%. The two sides are taken on their own too, so `a > a` passes, and the condition `a = a` is in doubt if `a` is rounded.
- A row with a blank value makes a group, and its sector is expected, like any other row's. A row with a number for the same figure replaces it.
- A check that steps back is evaluated for the periods in which one of its items is reported, including for a group that only the earlier period has.
- A check that steps back leaves out a figure with no period, unless it asks for it with `period = none`. The row that its warning names is the first in the order of the files and their lines, even if its value is blank or a later row replaces it.
- A step that lands on no period, such as a month before 2026-Q4, is unknown even with `or 0`.
- An `over` with nothing to run through is unknown, unless every missing figure in it has `or 0` and no divisor in it could then be zero. A `sum` is then 0, and a `min` or `max` is what its body comes to with those zeros.
- An `over` takes only the figures that have all of its dimensions.
- An `over` gets its unlisted values only from the items that leave all of its dimensions to it, and only from figures that have a listed value for each of its lists and what the item's own brackets ask for. So `sum(a over s)` expects an `s` that's only reported with a country, and `sum(a[country = none] over s)` doesn't.
- An `over` inside another runs only through the values that are reported with the outer one's value. That doesn't apply to a figure for which an inner `over` runs through the outer one's dimension again, as in a grand total.
- A missing figure that has `or 0` in only some of its uses is listed as missing, and not as taken as 0. An `is reported` is a use without it.
- Where a condition is unknown, the reason is about the whole evaluation: a step that lands on no period, or else how many of all its figures are missing, or else a divisor that could be zero.
- The item before `is reported` stands alone, so `(a) is reported` and `sum(a) is reported` are refused.
- An entry that says that no figures match isn't an evaluation, so it lacks data whatever the check's conditions are, and shows none of them.
- Checks are listed in the file's order, and groups in the text order of their tags. The listed values that no evaluation has follow a check's evaluations, in text order of dimension and then value.
- With `--period`, every row is still read, so a bad row of another period refuses the run.
- A check's warnings are written when the report gets to that check.
- A column whose cells are all blank is a dimension that no row has. A step back names the dimension `period`, and a list that no check uses names nothing.
- A decimal that never ends is cut off after 12 significant digits and marked with `...`. Only the printed text is cut.
- The plain report writes a dimension's value as a check would, so `"none"` in quotes is a value and a bare `none` is the lack of one.
- The report names a dimension in Unicode's folded case, so the column `Größe` is `grösse`.
- A line of checks may end in LF, CR LF or CR.
- In `--json`, the entry for a listed value that no evaluation has gives just that dimension in `group`, an empty `figures`, and the `reason` "No figures match this value."
- In `--json`, a figure's `varied` has `"*"` for an `over` with nothing to run through, and a text such as `"1 month earlier"` for a step that lands on no period.
- For the rule on commas, a number includes its `%`, and the 0 of `or 0` is one, so `max(2%,5%)` and `max(a or 0,5)` are refused. A minus is an operator, so `max(0,-1)` isn't.
- Formulas may nest 1,000 deep, counting the innermost item or number.

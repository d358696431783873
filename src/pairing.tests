import ./figures_csv
import ./parser

// Evaluates one check. `check` is what follows its name, and `rows` begin with their header.
fn evaluations(check: Str, rows: Str) -> List<(Tags, Outcome, Verdict)> {
  var submission = Submission.new(), surveys = Surveys.new()
  figures_csv.read_into(edit submission, "figures", rows)
  plan = Plan(parser.parse("check c {check}")[0], submission)
  found = groups(plan, submission, none, edit surveys)
  evaluator = Evaluator(plan, submission, found.size)
  found.map(group => {
    evaluation = evaluator.evaluate(group)
    (evaluation.group, evaluation.outcome, evaluation.verdict)
  })
}

fn outcomes(check: Str, rows: [Str]) -> List<Text> {
  evaluations(check, rows.join("\n")).map(((group, outcome, _)) => {
    "{group.list.map(tag => tag.value).join(" ")}: {outcome.name}"
  })
}

test "each period and currency is evaluated once, on its own figures" {
  rows: List<Str> = [
    "item,period,currency,value",
    "assets,2026,USD,50",
    "assets,2026,EUR,100",
    "funding,2026,USD,100",
    "funding,2026,EUR,100",
    "funding,2025,EUR,100",
    "other,2024,EUR,100",
  ]
  expect outcomes(": assets + assets = 2 * funding", rows)
    == ["2025 EUR: lacking_data", "2026 EUR: passed", "2026 USD: failed"]
}

test "a figure with a dimension doesn't pair with one that lacks it" {
  rows: List<Str> = ["item,currency,country,value", "a,EUR,FR,5", "b,EUR,,5"]
  expect outcomes(": a = b", rows) == ["EUR: lacking_data", "EUR FR: lacking_data"]
  expect outcomes(": a[country = FR] = b", rows) == ["EUR: passed"]
  expect outcomes(": a[country = FR] = b[country = none]", rows) == ["EUR: passed"]
}

test "a column's name may be in any case, in any alphabet" {
  (column, named) = each(("WÄHRUNG", "währung"), ("catégorie", "CATÉGORIE"), ("GRÖSSE", "Größe"))
  rows: List<Text> = ["item,{column},value", "limit,,10", "a,x,50"]
  expect outcomes(": sum(a or 0 over \"{named}\") <= limit", rows.map(row => row[..]))
    == [": failed"]
}

test "a figure that the check doesn't pick makes no group" {
  rows: List<Str> = ["item,currency,country,value", "a,EUR,FR,5", "a,USD,DE,5"]
  expect outcomes(": a[country = FR] > 0", rows) == ["EUR: passed"]
  expect outcomes(": a[country = IT] > 0", rows).is_empty()
}

test "a figure that's missing or blank is zero only where the check says so" {
  rows: List<Str> = ["item,currency,value", "a,EUR,0", "a,USD,5", each("b,USD,", "")]
  expect outcomes(": a = b", rows) == ["EUR: lacking_data", "USD: lacking_data"]
  expect outcomes(": a = b or 0", rows) == ["EUR: passed", "USD: failed"]
  expect outcomes(": a = b or 0 + 0 * b", rows) == ["EUR: lacking_data", "USD: lacking_data"]
}

const sectors: List<Str> = [
  "item,currency,sector,value,rounding",
  "loans,EUR,,30,exact",
  "loans,EUR,banks,10,exact",
  "loans,EUR,firms,20,exact",
  "loans,USD,,10,exact",
  "loans,USD,banks,10,exact",
  "weight,EUR,banks,0.2,exact",
  "weight,EUR,firms,1,exact",
]

test "a sum over a dimension expects every value that its item has anywhere" {
  expect outcomes(": loans = sum(loans over sector)", sectors)
    == ["EUR: passed", "USD: lacking_data"]
  expect outcomes(": loans = sum(loans or 0 over sector)", sectors)
    == ["EUR: passed", "USD: passed"]
}

test "a list says which values are expected, or which are left out" {
  expect outcomes(": loans = sum(loans over sector in (banks, firms, states))", sectors)
    == ["EUR: lacking_data", "USD: lacking_data"]
  expect outcomes(
    ": loans = sum(loans over sector {each("in (banks)", "except (firms)")})",
    sectors,
  ) == ["EUR: failed", "USD: passed"]
}

test "a breakdown that's wholly missing isn't zero unless the check says so" {
  expect outcomes(": 0 * loans = sum(fees over sector)", sectors)
    == ["EUR: lacking_data", "USD: lacking_data"]
  expect outcomes(": 0 * loans = sum(fees or 0 + 1 over sector)", sectors)
    == ["EUR: passed", "USD: passed"]
}

test "the least of buffers that are all taken as 0 still falls short of what's required" {
  rows: List<Str> = ["item,unit,value", "required,,100"]
  expect outcomes(": min(buffer or 0 - required[unit = none] over unit) >= 0", rows) == [": failed"]
  expect outcomes(": max(loss or 0 - required[unit = none] over unit) < 0", rows) == [": passed"]
}

fn left_sides(formula: Str, rows: Str) -> List<Text?> {
  evaluations(": {formula} = 0", rows).map(((_, _, verdict)) => verdict.left?.text())
}

test "a min or max is the same whether its zeros are reported or taken as 0" (b: i8, n: u8) {
  (one, other) = (each("+", "-", "*", "/"), each("+", "*"))
  formula = "{each("min", "max")}((a or 0 {one} b[s = none]) {other} {n} over s)"
  rows = "item,s,value,rounding\nb,,{b},\n"
  expect left_sides(formula, rows) == left_sides(formula, rows + "a,x,0,exact")
}

test "the figures inside an over are paired on its dimension too" {
  formula = each(
    "sum(loans * weight over sector)",
    "max(loans over sector) + min(loans * weight over sector)",
    "33 * max(loans / loans[sector = none] over sector)",
    "33 * max(loans / sum(loans over sector) over sector)",
  )
  expect outcomes(": 22 = {formula}", sectors) == ["EUR: passed", "USD: lacking_data"]
}

test "an over of two dimensions expects only the combinations that are reported" {
  rows: List<Str> = ["item,s,c,value", "a,,,111", "a,x,FR,1", "a,x,DE,10", "a,y,FR,100", "a,y,,7"]
  expect outcomes(": a = {each("sum(a over s, c)", "sum(sum(a over s) over c)")}", rows)
    == [": passed"]
  expect outcomes(": a = sum(a over s, c in (FR, DE))", rows) == [": lacking_data"]
  expect outcomes(": 10 = sum(a[c = DE] over s)", rows) == [": passed"]
}

test "a grand total inside an over isn't cut down to what the outer member reports" {
  rows: List<Str> = [
    "item,s,c,value,rounding", "a,x,FR,10,exact", "a,y,FR,10,exact", "a,y,DE,80,exact",
  ]
  total = each("sum(a over s, c)", "sum(sum(a over c) over s)", "sum(sum(a over s) over c)")
  expect outcomes(": min(sum(a over c) / {total} over s) = 10%", rows) == [": passed"]
}

test "for each limits a check to some groups" {
  scope = each("currency in (EUR, GBP)", "currency except (USD)")
  expect outcomes("for each {scope}: loans = sum(loans over sector)", sectors) == ["EUR: passed"]
}

test "for each compares each member of a breakdown with its total" {
  total = each("loans[sector = none]", "sum(loans or 0 over sector)")
  expect outcomes("for each sector: loans <= 50% * {total}", sectors)
    == ["EUR banks: passed", "EUR firms: failed", "USD banks: failed"]
}

test "a balance rolls forward from the period before, even for a currency that has dropped out" {
  rows: List<Str> = [
    "item,period,currency,value",
    "stock,2026-03-31,EUR,100",
    "stock,2026-03-31,USD,40",
    "stock,2026-06-30,EUR,130",
    "flow,2026-06-30,EUR,30",
    "stock,2026-12-31,EUR,130",
  ]
  expect outcomes(": stock or 0 = stock[period - 1 quarter] + flow or 0", rows) == [
    "2026-03-31 EUR: lacking_data",
    "2026-03-31 USD: lacking_data",
    "2026-06-30 EUR: passed",
    "2026-06-30 USD: failed",
    "2026-12-31 EUR: lacking_data",
  ]
}

test "a step that reaches no period isn't taken as zero" {
  rows: List<Str> = ["item,period,value", "a,2026-12,0", "a,2026-Q4,0"]
  expect outcomes(": a = a[period - 1 month] or 0", rows)
    == ["2026-12: passed", "2026-Q4: lacking_data"]
}

test "the outcome goes by a false condition, then an unknown one, then one in doubt" {
  rows: List<Str> = ["item,value", "a,1"]
  (is_true, is_false, in_doubt, unknown) = ("a > 0", "a > 1", "a = 1", "b > 0")
  (passes, breaks, lacks) = ("a < 5", "a > 5", "b < 5")
  (first, second, comparison, outcome) = each(
    (is_false, each(is_true, in_doubt, unknown), each(passes, breaks, lacks), "not_applicable"),
    (unknown, each(is_true, in_doubt), each(passes, breaks, lacks), "lacking_data"),
    (in_doubt, is_true, each(breaks, lacks), "lacking_data"),
    (in_doubt, is_true, passes, "passed"),
    (is_true, is_true, passes, "passed"),
    (is_true, is_true, breaks, "failed"),
    (is_true, is_true, lacks, "lacking_data"),
  )
  both = each("{first} and {second}", "{second} and {first}")
  expect outcomes(": if {both} then {comparison}", rows) == [": {outcome}"]
}

test "a missing figure makes a condition false only with or 0 or is reported" {
  rows: List<Str> = ["item,currency,value", "a,EUR,9", "b,EUR,1", "a,USD,9", each("b,USD,", "")]
  expect outcomes(": if b > 0 then a < 5", rows) == ["EUR: failed", "USD: lacking_data"]
  expect outcomes(": if {each("b or 0 > 0", "b is reported")} then a < 5 + b or 0", rows)
    == ["EUR: failed", "USD: not_applicable"]
}

test "a condition's figures make groups and vary dimensions" {
  expect outcomes(": if sum(loans or 0 over sector) > 10 then cover > 0", sectors)
    == ["EUR: lacking_data", "USD: not_applicable"]
  expect outcomes(": if loans[sector = firms] is reported then loans = 30", sectors)
    == ["EUR: passed", "USD: not_applicable"]
}

test "a condition steps back, and is unknown if that reaches no period" {
  rows: List<Str> = ["item,period,value", "a,2026-11,1", "a,2026-12,1", "a,2026-Q4,1", "a,,1"]
  expect outcomes(": if a[period - 1 month] {each("is reported", "or 0 > 0")} then a > 0", rows)
    == ["2026-11: not_applicable", "2026-12: passed", "2026-Q4: lacking_data"]
}

import ./figures_csv
import ./parser

// Evaluates one check. `check` is what follows its name, and `rows` begin with their header.
fn outcomes(check: Str, rows: [Str]) -> List<Text> {
  var submission = Submission.new()
  figures_csv.read_into(edit submission, "figures", rows.join("\n"))
  plan = Plan(parser.parse("check c {check}")[0])
  groups(plan, submission).map(group => {
    outcome = evaluate(plan, submission, group).verdict.outcome
    "{group.list.map(tag => tag.value).join(" ")}: {outcome.name}"
  })
}

test "each period and currency is evaluated once, on its own figures" {
  rows: List<Str> = [
    "item,period,currency,value",
    "assets,2026,USD,50",
    "assets,2026,EUR,100",
    "funding,2026,USD,100",
    "funding,2026,EUR,100",
    "funding,2025,EUR,100",
    "other,2024,EUR,100",
  ]
  expect outcomes(": assets + assets = 2 * funding", rows)
    == ["2025 EUR: lacking_data", "2026 EUR: passed", "2026 USD: failed"]
}

test "a figure with a dimension doesn't pair with one that lacks it" {
  rows: List<Str> = ["item,currency,country,value", "a,EUR,FR,5", "b,EUR,,5"]
  expect outcomes(": a = b", rows) == ["EUR: lacking_data", "EUR FR: lacking_data"]
  expect outcomes(": a[country = FR] = b", rows) == ["EUR: passed"]
  expect outcomes(": a[country = FR] = b[country = none]", rows) == ["EUR: passed"]
}

test "a figure that the check doesn't pick makes no group" {
  rows: List<Str> = ["item,currency,country,value", "a,EUR,FR,5", "a,USD,DE,5"]
  expect outcomes(": a[country = FR] > 0", rows) == ["EUR: passed"]
  expect outcomes(": a[country = IT] > 0", rows).is_empty()
}

test "a figure that's missing or blank is zero only where the check says so" {
  rows: List<Str> = ["item,currency,value", "a,EUR,0", "a,USD,5", each("b,USD,", "")]
  expect outcomes(": a = b", rows) == ["EUR: lacking_data", "USD: lacking_data"]
  expect outcomes(": a = b or 0", rows) == ["EUR: passed", "USD: failed"]
  expect outcomes(": a = b or 0 + 0 * b", rows) == ["EUR: lacking_data", "USD: lacking_data"]
}

// The report that people read.
import printf
import unicode
import ./checks { Check, Choice, Reference }
import ./conditions { Finding, Test }
import ./expression { Outcome }
import ./listing
import ./pairing { Evaluation, Input }
import ./plan { Plan }
import ./range { Range }
import ./spelling
import ./tags { Tag, Tags }

pub fn heading(check: Check) -> Text { "{printf.replace_control_chars(check.text)}\n\n" }

table label(outcome: Outcome) -> Str {
  :passed         => "PASSED"
  :failed         => "FAILED"
  :lacking_data   => "LACKING DATA"
  :not_applicable => "NOT APPLICABLE"
}

// Stands in for the evaluations of a check that has no groups.
pub fn unmatched(check: Check) -> Text {
  "{heading(check)}  {label(:lacking_data)}  no figures match this check\n\n"
}

// Stands in for the evaluations of a value that a `for each` lists, and that no group has.
pub fn unmatched_value(tag: Tag) -> Text {
  "  {label(:lacking_data)}  no figures match {printf.replace_control_chars(tag.text())}\n\n"
}

pub fn entry(plan: Plan, evaluation: Evaluation) -> Text {
  var rows = List<List<Text>>()
  for at in listing.positions(plan, evaluation) {
    name = figure_name(plan, plan.references[at], evaluation.group)
    rows.push([name] + input_cells(evaluation.inputs.get(at)))
  }

  rows.push(["left side", "", side(evaluation.verdict.left)])
  rows.push(["right side", "", side(evaluation.verdict.right)])

  group = printf.replace_control_chars(evaluation.group.text())
  title = "{label(evaluation.outcome)}  {group}"
  var text = "  {title.trim_end()}\n"
  for line in unicode.format_table(rows, [:left, :right]).lines() { text.add("    {line}\n") }
  for at, finding in evaluation.findings {
    text.add("    Condition {at + 1} is {finding_text(finding, plan.tests[at])}\n")
  }

  if explanation(plan, evaluation) is some(reason) { text.add("    {reason}\n") }
  text + "\n"
}

// Names every dimension that the group doesn't give, so that the reader can find the figure.
fn figure_name(plan: Plan, reference: Reference, group: Tags) -> Text {
  var parts = reference.overrides.map(o => "{o.dimension} = {spelled(o.choice_in(group))}")
  for dimension in plan.varied {
    if not reference.has_override(dimension) { parts.push("{dimension} = none") }
  }

  if parts.is_empty() { reference.item } else { "{reference.item}[{parts.join(", ")}]" }
}

fn spelled(choice: Choice) -> Text {
  if choice is :value(value) { spelling.of_value(value) } else { choice.text() }
}

// The value, its range and where it's from.
fn input_cells(input: Input) -> List<Text> {
  fallback: Text = if input.range is none { "" } else { "taken as 0" }
  figure = input.figure else return ["missing", fallback]
  amount = figure.amount else return ["blank", fallback, figure.source.text()]
  [amount.written, amount.range.text(), figure.source.text()]
}

fn side(range: Range?) -> Text { range?.text() else "unknown" }

fn finding_text(finding: Finding, planned: Test) -> Text {
  truth = finding.truth.words
  if finding.submitted is some(sides) and planned is :compared(relation) {
    return "{truth}: {sides.left.text()} {relation.comparison.symbol} {sides.right.text()}"
  }

  "{truth}."
}

pub fn explanation(plan: Plan, evaluation: Evaluation) -> Text? {
  if evaluation.outcome is :passed | :not_applicable { return none }
  if evaluation.verdict.left is some(left)
      and evaluation.verdict.right is some(right)
      and evaluation.findings.all(finding => finding.truth != :unknown) {
    if evaluation.outcome == :lacking_data { return "Rounding leaves a condition in doubt." }
    gap = left.gap(right)
    if gap.sign() == 0 { return "At best, the sides are equal." }
    return "The sides are at least {gap.text()} apart."
  }

  if plan.references.any(reference => reference.has_bad_step(evaluation.group)) {
    return "The check can't step back by that much from a period of this form."
  }

  missing = listing.positions(plan, evaluation).count(at => evaluation.inputs.is_unknown(at))
  if missing == 0 { return "A divisor could be zero." }
  "{missing.with_noun("figure is", "figures are")} missing."
}

pub data Tally { passed: Int = 0, failed: Int = 0, lacking_data: Int = 0, not_applicable: Int = 0 }

pub fn Tally.add(edit self, outcome: Outcome) {
  match outcome {
    :passed => @passed += 1
    :failed => @failed += 1
    :lacking_data => @lacking_data += 1
    :not_applicable => @not_applicable += 1
  }
}

pub fn summary(tally: Tally) -> Text {
  var text = "{tally.passed} passed, {tally.failed} failed, {tally.lacking_data} lacking data"
  if tally.not_applicable > 0 { text.add(", {tally.not_applicable} not applicable") }
  text + "\n"
}

// The report that programs read: a line of JSON for each evaluation. Numbers are strings, since
// most readers would round them.
import json { Json }
import ./checks { Check, Reference }
import ./conditions { Finding }
import ./expression { Outcome }
import ./listing
import ./pairing { Evaluation, Input }
import ./plan { Plan }
import ./range { Range }
import ./report
import ./tags { Tag, Tags }

data Entry {
  check: Text,
  outcome: Text,
  group: Map<Text, Text>?,
  conditions: List<TestedCondition>?,
  left: Bounds?,
  right: Bounds?,
  figures: List<UsedFigure>,
  reason: Text?,
}

data TestedCondition { result: Text, left: Text?, right: Text? }
data Bounds { low: Text, high: Text }

data UsedFigure {
  item: Text,
  varied: Map<Text, Text?>,
  value: Text?,
  range: Bounds?,
  source: Text?,
}

Entry is Json

pub fn unmatched(check: Check) -> Text {
  without_figures(check, none, "No figures match this check.")
}

pub fn unmatched_value(check: Check, tag: Tag) -> Text {
  without_figures(check, Map.of_pairs([(tag.dimension, tag.value)]), "No figures match this value.")
}

fn without_figures(check: Check, group: Map<Text, Text>?, reason: Str) -> Text {
  line(Entry {
    check: check.name,
    outcome: Outcome.lacking_data.name,
    group,
    conditions: none,
    left: none,
    right: none,
    figures: [],
    reason,
  })
}

pub fn entry(check: Check, plan: Plan, evaluation: Evaluation) -> Text {
  figures = listing.positions(plan, evaluation).map(at => {
    used_figure(plan.references[at], evaluation.group, evaluation.inputs.get(at))
  })

  line(Entry {
    check: check.name,
    outcome: evaluation.outcome.name,
    group: Map.of(evaluation.group.list, tag => (tag.dimension, tag.value)),
    conditions: tested_conditions(evaluation.findings),
    left: bounds(evaluation.verdict.left),
    right: bounds(evaluation.verdict.right),
    figures,
    reason: report.explanation(plan, evaluation),
  })
}

fn tested_conditions(findings: [Finding]) -> List<TestedCondition>? {
  if findings.is_empty() { return none }
  findings.map(finding => TestedCondition {
    result: finding.truth.json_name,
    left: finding.submitted?.left.exact_text(),
    right: finding.submitted?.right.exact_text(),
  })
}

fn used_figure(reference: Reference, group: Tags, input: Input) -> UsedFigure {
  var varied = Map<Text, Text?>()
  for override in reference.overrides {
    choice = override.choice_in(group)
    varied[override.dimension] = if choice is :absent { none } else { choice.text() }
  }

  UsedFigure {
    item: reference.item,
    varied,
    value: input.figure?.amount?.written,
    range: bounds(input.range),
    source: input.figure?.source.text(),
  }
}

fn bounds(range: Range?) -> Bounds? {
  range.map(known => Bounds { low: known.low.exact_text(), high: known.high.exact_text() })
}

fn line(fields: Entry) -> Text { json.encode(fields) + "\n" }

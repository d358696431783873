// The conditions after a check's `if`, which decide whether it applies to a group.
import ./expression { Outcome, Relation }
import ./fraction { Fraction }
import ./range { Range }

// A condition, once each figure in it has been given a position in a list of inputs.
pub type Test = compared(Relation) | reported(Size)

pub spec fn Test.has_input(self, at: Int) -> Bool {
  match self {
    :compared(relation) => relation.has_input(at)
    :reported(own) => own == at
  }
}

pub table Truth | words: Str | json_name: Str {
  holds         | "true"     | "true"
  broken        | "false"    | "false"
  in_doubt      | "in doubt" | "in_doubt"
  unknown       | "unknown"  | "unknown"
}

// What a condition's two sides come to, with each figure as it was submitted.
pub data Submitted { left: Fraction, right: Fraction }

// A condition's result in one group.
pub data Finding { truth: Truth, submitted: Submitted? = none }

// Takes each input as exactly the number that was submitted, which is the middle of its range.
pub fn as_submitted(inputs: [Range?]) -> List<Range?> {
  inputs.map(input => input.map(range => Range.exactly(range.middle())))
}

// `exact` is the inputs as submitted.
pub fn weigh(relation: Relation, inputs: [Range?], exact: [Range?]) -> Finding {
  rounded = relation.judge(inputs)
  (some(left), some(right)) = (rounded.left, rounded.right) else return Finding { truth: :unknown }

  verdict = relation.judge(exact)
  (some(exact_left), some(exact_right)) =
    (verdict.left, verdict.right) else panic("a divisor that can't be zero isn't zero as submitted")
  truth: Truth = if verdict.outcome == :failed {
    :broken
  } else if relation.comparison.could_break(left, right) {
    :in_doubt
  } else {
    :holds
  }

  Finding { truth, submitted: Submitted { left: exact_left.low, right: exact_right.low } }
}

// `own` is the outcome of the comparison after `then`.
pub fn outcome(findings: [Finding], own: Outcome) -> Outcome {
  if findings.any(finding => finding.truth == :broken) { return :not_applicable }
  if findings.any(finding => finding.truth == :unknown) { return :lacking_data }
  if own == :failed and findings.any(finding => finding.truth == :in_doubt) { return :lacking_data }
  own
}

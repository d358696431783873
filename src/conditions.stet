// The conditions after a check's `if`, which decide whether it applies to a group.
import ./expression { Relation }
import ./fraction { Fraction }
import ./range { Range }

pub table Truth | words: Str | json_name: Str {
  holds         | "true"     | "true"
  broken        | "false"    | "false"
  in_doubt      | "in doubt" | "in_doubt"
  unknown       | "unknown"  | "unknown"
}

// What a condition's two sides come to, with each figure as it was submitted.
pub data Submitted { left: Fraction, right: Fraction }

// A condition's result in one group.
pub data Finding { truth: Truth, submitted: Submitted? = none }

// Takes each input as exactly the number that was submitted, which is the middle of its range.
pub fn as_submitted(inputs: [Range?]) -> List<Range?> {
  inputs.map(input => input.map(range => Range.exactly(range.middle())))
}

// `exact` is the inputs as submitted.
pub fn weigh(relation: Relation, inputs: [Range?], exact: [Range?]) -> Finding {
  rounded = relation.judge(inputs)
  (some(left), some(right)) = (rounded.left, rounded.right) else return Finding { truth: :unknown }

  verdict = relation.judge(exact)
  (some(exact_left), some(exact_right)) =
    (verdict.left, verdict.right) else panic("a divisor that can't be zero isn't zero as submitted")
  truth: Truth = if verdict.outcome == :failed {
    :broken
  } else if relation.comparison.could_break(left, right) {
    :in_doubt
  } else {
    :holds
  }

  Finding { truth, submitted: Submitted { left: exact_left.low, right: exact_right.low } }
}

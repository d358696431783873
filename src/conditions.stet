// The conditions after a check's `if`, which decide whether it applies to a group.
import ./expression { Outcome, Outline, Relation }
import ./fraction { Fraction }
import ./input_ranges { InputRanges }
import ./range { Range }
import ./ratio { Ratio }

// A condition, once each figure in it has been given a position in a list of inputs.
pub type Test = compared(Relation) | reported(Size)

pub spec fn Test.has_input(self, at: Int) -> Bool {
  match self {
    :compared(relation) => relation.has_input(at)
    :reported(own) => own == at
  }
}

pub table Truth | words: Str | json_name: Str {
  holds         | "true"     | "true"
  broken        | "false"    | "false"
  in_doubt      | "in doubt" | "in_doubt"
  unknown       | "unknown"  | "unknown"
}

// What a condition's two sides come to, with each figure as it was submitted.
pub data Submitted { left: Fraction, right: Fraction }

// A condition's result in one group.
pub data Finding { truth: Truth, submitted: Submitted? = none }

// Each known input has the number that was submitted, which is the middle of its range.
pub spec fn are_submitted(numbers: [Ratio], ranges: [Range?]) -> Bool {
  numbers.size == ranges.size and every at in 0..ranges.size {
    if ranges[at] is some(range) { range.is_centered_on(numbers[at]) }
  }
}

pub spec fn are_without_rounding(exact: [Range?], ranges: [Range?]) -> Bool {
  expression.are_exact(exact) and every numbers: List<Ratio> {
    if are_submitted(numbers, ranges) { expression.are_possible(numbers, exact) }
  }
}

// Takes each input as exactly the number that was submitted.
pub fn as_submitted(ranges: InputRanges) -> InputRanges {
  proved require expression.are_exact(ranges.usual.value)
  claim are_without_rounding(result.list(), ranges.list()) and result.usual == ranges.usual

  var found = Map<Size, Range?>()
  for at, rounded in ranges.found {
    invariant every own: Size {
      found.has(own) == (ranges.found.has(own) and not _rest.has(own))
    }

    invariant every own, exact in found { is_without_rounding(exact, ranges.found[own]) }

    found[at] = without_rounding(rounded)
  }

  exact = InputRanges { usual: ranges.usual, found }
  prove every at in 0..ranges.usual.size {
    is_without_rounding(exact.list()[at], ranges.list()[at])
  } by {
    if ranges.usual[at] is some(range) { exact_has_its_middle(range) }
  }

  exact
}

spec fn is_without_rounding(exact: Range?, rounded: Range?) -> Bool {
  opaque
  match (exact, rounded) {
    (some(own), some(range)) => own.is_exact() and every x: Ratio {
      if range.is_centered_on(x) { own.holds(x) }
    }
    (none, _) => rounded is none
    (some(_), none) => false
  }
}

fn without_rounding(rounded: Range?) -> Range? {
  claim is_without_rounding(result, rounded)

  rounded.map(range => Range.exactly(range.middle()))
}

proof fn exact_has_its_middle(range: Range) {
  claim if range.is_exact() { is_without_rounding(range, range) }

  prove range.holds(range.low.value()) and range.holds(range.high.value())
}

pub spec fn lacks_data(relation: Relation, ranges: [Range?]) -> Bool {
  relation.needs_missing(ranges)
    or relation.left.can_divide_by_zero(ranges)
    or relation.right.can_divide_by_zero(ranges)
}

// The result is the first that fits of unknown, false as submitted, in doubt and true.
pub spec fn Finding.is_of(self, relation: Relation, ranges: [Range?]) -> Bool {
  if lacks_data(relation, ranges) { return @truth == :unknown and @submitted is none }

  could_break = any x: Ratio, y: Ratio {
    relation.left.can_be(x, ranges)
      and relation.right.can_be(y, ranges)
      and not relation.comparison.holds(x, y)
  }

  (@truth == :broken or @truth == if could_break { Truth.in_doubt } else { Truth.holds })
    and every numbers: List<Ratio> {
      if are_submitted(numbers, ranges) {
        (@truth == :broken) != relation.is_true(numbers)
          and @submitted is some(sides)
          and relation.left.true_value(numbers) is some(x)
          and x.equals(sides.left.value())
          and relation.right.true_value(numbers) is some(y)
          and y.equals(sides.right.value())
      }
    }
}

// A condition that's called true is so whatever the figures truly are.
pub spec fn Finding.is_safe(self, relation: Relation, ranges: [Range?]) -> Bool {
  every truths: List<Ratio> {
    if @truth == :holds and expression.are_possible(truths, ranges) { relation.is_true(truths) }
  }
}

// `exact` is the ranges as submitted.
pub fn weigh(
  relation: Relation,
  ranges: InputRanges,
  exact: InputRanges,
  outline: read Outline? = none,
) -> Finding {
  proved require are_without_rounding(exact.list(), ranges.list())
  proved require exact.usual == ranges.usual
  proved require if outline is some(own) { own.suits(relation, ranges.usual.value) }
  claim result.is_of(relation, ranges.list()) and result.is_safe(relation, ranges.list())

  rounded = relation.judge(ranges, outline)
  (some(left), some(right)) = (rounded.left, rounded.right) else return Finding { truth: :unknown }

  verdict = relation.judge(exact, outline)
  (some(exact_left), some(exact_right)) =
    (verdict.left, verdict.right) else panic("a divisor that can't be zero isn't zero as submitted")
  proof expression.stays_exact(relation.left, exact_left, exact.list())
  proof expression.stays_exact(relation.right, exact_right, exact.list())
  prove every numbers: List<Ratio> {
    if are_submitted(numbers, ranges.list()) {
      (verdict.outcome == :failed) != relation.is_true(numbers)
    }
  } by {
    if relation.left.true_value(numbers) is some(x)
        and relation.right.true_value(numbers) is some(y) {
      relation.comparison.is_settled_by(exact_left, exact_right, x, y)
    }
  }

  truth: Truth = if verdict.outcome == :failed {
    :broken
  } else if relation.comparison.could_break(left, right) {
    :in_doubt
  } else {
    :holds
  }

  Finding { truth, submitted: Submitted { left: exact_left.low, right: exact_right.low } }
}

pub spec fn has_truth(findings: [Finding], truth: Truth) -> Bool {
  any finding in findings { finding.truth == truth }
}

// `own` is the outcome of the comparison after `then`.
pub fn outcome(findings: [Finding], own: Outcome) -> Outcome {
  claim result
    == if has_truth(findings, :broken) {
      Outcome.not_applicable
    } else if has_truth(findings, :unknown) or (own == :failed and has_truth(findings, :in_doubt)) {
      Outcome.lacking_data
    } else {
      own
    }

  if findings.any(finding => finding.truth == :broken) { return :not_applicable }
  if findings.any(finding => finding.truth == :unknown) { return :lacking_data }
  if own == :failed and findings.any(finding => finding.truth == :in_doubt) { return :lacking_data }
  own
}

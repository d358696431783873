// Turns a check into arithmetic on a flat list of references, which is the same for every group.
part plan_lemmas

import ./checks { Check, Condition, Formula, Override, Reference, Span }
import ./conditions { Test }
import ./expression { Relation, Expression, Operator, SharedParts }
import ./figures { Submission }
import ./fraction { Fraction }
import ./members { Searches }
import ./range { Comparison }
import ./tags { Tags }

pub data Plan {
  tests: List<Test>,  // one for each of the check's conditions
  relation: Relation,
  references: List<Reference>,  // one for each input of the tests and the relation
  varied: List<Text>,           // the dimensions in which a group's figures may differ
  scope: List<Span>,            // what a group's tags have to satisfy
}

// Where each distinct reference is in a plan's list.
pub type Positions = Map<Reference, Size>

// The work that several members of an `over` share.
type Shared {
  searches: Searches = Searches.new(),
  parts: SharedParts = [],
  // Where each part is in `parts`, by its formula and the choices that reach it.
  numbers: Map<(Formula, List<Override>), Size> = Map(),
}

// The expression is the formula, with each `over` replaced by its body once for each member.
// `bound` is what each enclosing `over` has chosen, and `positions` gives each reference's input.
pub spec fn is_written_out(
  expression: Expression,
  formula: Formula,
  bound: [Override],
  submission: Submission,
  positions: Positions,
) -> Bool {
  match formula {
    :constant(number) => expression == :constant(number)
    :figure(reference) => expression is :input(at)
      and reference.within(bound) returns _
      and positions.get(reference.within(bound)) == at
    :unary(unary, operand) => expression is :unary(applied, part)
      and applied == unary
      and is_written_out(part, operand, bound, submission, positions)
    :combined(operator, operands) => expression.operands(operator, operands.size) is some(parts)
      and every at, operand in operands {
        is_written_out(parts[at], operand, bound, submission, positions)
      }
    :over(operator, body, spans) => {
      // If some choices reach none of its figures, it's written out without them, and shared.
      if not (formula.inherited(bound) returns _) { return false }
      if formula.inherited(bound).size < bound.size {
        return expression is :shared(_, part)
          and is_written_out(part.value, formula, formula.inherited(bound), submission, positions)
      }

      any all: List<List<Override>> {
        are_passes(all, body, spans, bound, submission)
          and joins(expression, operator, body, spans, all, bound, submission, positions)
      }
    }
  }
}

// The expression is an `over` whose body is written out for each of `all` in turn.
pub spec fn joins(
  expression: Expression,
  operator: Operator,
  body: Formula,
  spans: [Span],
  all: [List<Override>],
  bound: [Override],
  submission: Submission,
  positions: Positions,
) -> Bool {
  if all.is_empty() {
    if not (empty_pass(spans, bound) returns _) { return false }
    inner = empty_pass(spans, bound)

    // Only a sum can come to a value that its body never has.
    if operator != :sum {
      return is_written_out(expression, body, inner, submission, positions)
    }

    return expression is :binary(:product, :constant(zero), part)
      and zero.value().top == 0
      and is_written_out(part, body, inner, submission, positions)
  }

  expression.operands(operator, all.size) is some(parts) and every at, inner in all {
    is_written_out(parts[at], body, inner, submission, positions)
  }
}

// `all` is what's bound inside an `over`, for each of its members in turn: the member's values for
// the `over`'s own dimensions, and what was already bound for the others.
pub spec fn are_passes(
  all: [List<Override>],
  body: Formula,
  spans: [Span],
  bound: [Override],
  submission: Submission,
) -> Bool {
  opaque
  checks.passed_through(bound, spans) returns _ and any found: List<Tags> {
    members.are_all(found, body, spans, checks.passed_through(bound, spans), submission)
      and all.size == found.size
      and every at, inner in all {
        every override: Override {
          inner.has(override)
            == if checks.includes(spans, override.dimension) {
              override.choice is :value(value) and found[at].get(override.dimension) == value
            } else {
              bound.has(override)
            }
        }
      }
  }
}

pub spec fn compares(
  relation: Relation,
  left: Formula,
  comparison: Comparison,
  right: Formula,
  submission: Submission,
  positions: Positions,
) -> Bool {
  relation.comparison == comparison
    and is_written_out(relation.left, left, [], submission, positions)
    and is_written_out(relation.right, right, [], submission, positions)
}

pub spec fn is_test_of(
  planned: Test,
  condition: Condition,
  submission: Submission,
  positions: Positions,
) -> Bool {
  match condition {
    :compared(left, comparison, right) => planned is :compared(relation)
      and compares(relation, left, comparison, right, submission, positions)
    :reported(reference) => planned is :reported(at) and positions.get(reference) == at
  }
}

pub spec fn are_tests_of(
  tests: [Test],
  conditions: [Condition],
  submission: Submission,
  positions: Positions,
) -> Bool {
  tests.size == conditions.size and every at, condition in conditions {
    is_test_of(tests[at], condition, submission, positions)
  }
}

pub spec fn numbers(positions: Positions, references: [Reference]) -> Bool {
  every reference, at in positions { references.get(at) == reference }
}

pub fn Plan.new(check: Check, submission: Submission) -> Plan {
  claim result.scope == check.scope
  claim any positions: Positions {
    numbers(positions, result.references)
      and are_tests_of(result.tests, check.conditions, submission, positions)
      and compares(
        result.relation, check.left, check.comparison, check.right, submission, positions,
      )
  }

  claim every at in 0..result.references.size {
    result.relation.has_input(at) or any planned in result.tests { planned.has_input(at) }
  }

  // A figure is taken from outside its group only in a dimension that the check itself varies.
  claim every reference in result.references {
    every override in reference.overrides { check.varies(override.dimension) }
  }

  claim every dimension: Text {
    result.varied.has(dimension)
      == (not checks.includes(check.scope, dimension)
        and any reference in result.references { checks.sets(reference.overrides, dimension) })
  }

  // The conditions come first, since the report lists figures in the order of their positions.
  var positions: Positions = Map()
  tests = tests_of(check.conditions, submission, edit positions)
  spec after_tests = positions
  relation = relate(check.left, check.comparison, check.right, submission, edit positions)
  proof stay_tests_of(tests, check.conditions, submission, after_tests, positions)
  references = positions.keys()
  prove numbers(positions, references)
  Plan {
    tests,
    relation,
    references,
    varied: varied_by(references, check.scope),
    scope: check.scope,
  }
}

fn tests_of(
  conditions: [Condition],
  submission: Submission,
  edit positions: Positions,
) -> List<Test> {
  proved require positions.is_empty()
  claim is_in_order(positions) and are_tests_of(result, conditions, submission, positions)
  claim has_only_used(positions, result, conditions)

  var tests = List<Test>()
  for at, condition in conditions {
    // Numbering more references leaves the earlier tests right.
    invariant are_tests_of(tests, conditions[..at], submission, positions)

    spec before = positions
    planned = test_of(condition, submission, edit positions)
    proof stay_tests_of(tests, conditions[..at], submission, before, positions)
    tests.push(planned)
  }

  tests
}

fn test_of(condition: Condition, submission: Submission, edit positions: Positions) -> Test {
  proved require is_in_order(positions)
  claim is_in_order(positions) and extends(positions, old positions)
  claim is_test_of(result, condition, submission, positions)
  claim every reference, at in positions {
    (old positions).has(reference)
      or (result.has_input(at)
        and every override in reference.overrides { condition.varies(override.dimension) })
  }

  match condition {
    :compared(left, comparison, right) =>
      :compared(relate(left, comparison, right, submission, edit positions))
    :reported(reference) => {
      next = positions.size
      :reported(positions.position_or_insert(reference, next))
    }
  }
}

fn relate(
  left: Formula,
  comparison: Comparison,
  right: Formula,
  submission: Submission,
  edit positions: Positions,
) -> Relation {
  proved require is_in_order(positions)
  claim is_in_order(positions) and extends(positions, old positions)
  claim compares(result, left, comparison, right, submission, positions)
  claim every reference, at in positions {
    (old positions).has(reference)
      or (result.has_input(at) and every override in reference.overrides {
        left.varies(override.dimension) or right.varies(override.dimension)
      })
  }

  var shared = Shared {}
  first = expand(left, [], submission, edit positions, edit shared)
  spec after_left = positions
  second = expand(right, [], submission, edit positions, edit shared)
  proof stays_written_out(first, left, [], submission, after_left, positions)
  Relation(first, comparison, second, shared.parts)
}

// A dimension of the `for each` stays in the group, even if some references look elsewhere in it.
fn varied_by(references: [Reference], scope: [Span]) -> List<Text> {
  claim every dimension: Text {
    result.has(dimension)
      == (not checks.includes(scope, dimension)
        and any reference in references { checks.sets(reference.overrides, dimension) })
  }

  overrides = references.flat_map(reference => reference.overrides)
  prove every dimension: Text {
    checks.sets(overrides, dimension)
      == any reference in references { checks.sets(reference.overrides, dimension) }
  }

  dimensions = Set.of(overrides.map(override => override.dimension)).keys()
  dimensions.filter(dimension => not scope.any(span => span.dimension == dimension))
}

pub fn Plan.items(self) -> Set<Text> { Set.of(@references.map(reference => reference.item)) }

// `positions` numbers the distinct references, in the order that they're met.
fn expand(
  formula: Formula,
  bound: [Override],
  submission: Submission,
  edit positions: Positions,
  edit shared: Shared,
) -> Expression {
  proved require is_in_order(positions) and is_kept_right(shared, submission, positions)
  claim is_in_order(positions) and extends(positions, old positions)
  claim is_kept_right(shared, submission, positions) and keeps_parts(shared, old shared)
  claim result.draws_on(shared.parts)
  claim is_written_out(result, formula, bound, submission, positions)
  claim adds_only_inputs([result], positions, old positions)
  claim adds_only_varied(formula, bound, positions, old positions)

  match formula {
    :constant(number) => :constant(number)
    :figure(reference) => {
      next = positions.size
      at = positions.position_or_insert(reference.within(bound), next)
      proof stays_kept_right(shared, submission, old positions, positions)
      :input(at)
    }
    :unary(unary, operand) =>
      :unary(unary, expand(operand, bound, submission, edit positions, edit shared))
    :combined(operator, operands) => {
      var parts = List<Expression>()
      for at, operand in operands {
        invariant parts.size == at and is_in_order(positions) and extends(positions, old positions)

        // Numbering more references leaves the earlier parts right.
        invariant every i in 0..at {
          is_written_out(parts[i], operands[i], bound, submission, positions)
        }

        spec before = positions
        parts.push(expand(operand, bound, submission, edit positions, edit shared))
        prove every i in 0..at {
          is_written_out(parts[i], operands[i], bound, submission, positions)
        } by {
          stays_written_out(parts[i], operands[i], bound, submission, before, positions)
        }
      }

      expression.combine(operator, parts)
    }
    :over(operator, body, spans) => {
      // A total that ignores an outer `over`'s choice would be the same for each of its members.
      inherited = formula.inherited(bound)
      if inherited.size < bound.size {
        return expand_once(formula, inherited, submission, edit positions, edit shared)
      }

      all = passes(body, spans, bound, submission, edit shared.searches)

      // With no members, the body is taken with its figures missing. That's the min and the max. A
      // sum is 0, but only if the body allows for those figures being missing.
      if all.is_empty() {
        part = expand(body, empty_pass(spans, bound), submission, edit positions, edit shared)
        if operator != :sum { return part }
        return :binary(:product, :constant(Fraction.whole(0)), part)
      }

      var parts = List<Expression>()
      for at, inner in all {
        invariant parts.size == at and is_in_order(positions) and extends(positions, old positions)

        // There's one part for each member so far.
        invariant every i in 0..at {
          is_written_out(parts[i], body, all[i], submission, positions)
        }

        invariant adds_only_inputs(parts, positions, old positions)
        invariant adds_only_varied(formula, bound, positions, old positions)

        spec before = positions
        parts.push(expand(body, inner, submission, edit positions, edit shared))
        prove every i in 0..at {
          is_written_out(parts[i], body, all[i], submission, positions)
        } by {
          stays_written_out(parts[i], body, all[i], submission, before, positions)
        }
      }

      expression.combine(operator, parts)
    }
  }
}

// Writes the formula out the first time, and after that returns the same part.
fn expand_once(
  formula: Formula,
  bound: [Override],
  submission: Submission,
  edit positions: Positions,
  edit shared: Shared,
) -> Expression {
  proved require is_in_order(positions) and is_kept_right(shared, submission, positions)
  claim is_in_order(positions) and extends(positions, old positions)
  claim is_kept_right(shared, submission, positions) and keeps_parts(shared, old shared)
  claim result.draws_on(shared.parts)
  claim result is :shared(_, part)
    and is_written_out(part.value, formula, bound, submission, positions)
  claim adds_only_inputs([result], positions, old positions)
  claim adds_only_varied(formula, bound, positions, old positions)

  key = (copy formula, copy bound)
  if shared.numbers.get(key) is some(at) { return :shared(at, shared.parts[at]) }

  part = Frozen.of(expand(formula, bound, submission, edit positions, edit shared))
  at = shared.parts.size
  shared.numbers[key] = at
  shared.parts.push(part)
  :shared(at, part)
}

fn passes(
  body: Formula,
  spans: [Span],
  bound: [Override],
  submission: Submission,
  edit searches: Searches,
) -> List<List<Override>> {
  proved require searches.are_of(submission)
  claim searches.are_of(submission) and are_passes(result, body, spans, bound, submission)

  outer = checks.passed_through(bound, spans)
  members.of(body, spans, outer, submission, edit searches)
    .map(member => choices(member) + copy outer)
}

fn choices(member: Tags) -> List<Override> {
  claim every override: Override {
    result.has(override)
      == (override.choice is :value(value) and member.get(override.dimension) == value)
  }

  member.list.map(tag => Override { dimension: tag.dimension, choice: :value(tag.value) })
}

// Returns what's bound inside an `over` that has no members.
pub fn empty_pass(spans: [Span], bound: [Override]) -> List<Override> {
  claim every override: Override {
    result.has(override)
      == if checks.includes(spans, override.dimension) {
        override.choice == :unreported
      } else {
        bound.has(override)
      }
  }

  unreported = spans.map(span => Override { dimension: span.dimension, choice: :unreported })
  checks.passed_through(bound, spans) + unreported
}

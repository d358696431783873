// Writes one of the model's rules as a check, for the program to read.
import ./model { Condition, Operation, Pick, Relation, Rule, Side, Sweep }

fn sweeps_text(sweeps: [Sweep]) -> Text {
  sweeps
    .map(sweep => {
      if sweep.values.is_empty() { return "{sweep.dimension.name}" }
      values = sweep.values.map(value => "{value}").join(", ")
      "{sweep.dimension.name} {if sweep.is_listed { "in" } else { "except" }} ({values})"
    })
    .join(", ")
}

fn pick_text(pick: Pick) -> Text {
  match pick {
    :value(value) => "= {value}"
    :absent => "= none"
    :years_back(years) => "- {years} years"
    :unreported | :swept => "= *"
  }
}

table operation_text(operation: Operation) -> Str {
  :plus    => "+"
  :minus   => "-"
  :times   => "*"
  :divided => "/"
  :min     => "min"
  :max     => "max"
}

table relation_text(relation: Relation) -> Str {
  :equal    => "="
  :at_most  => "<="
  :at_least => ">="
  :below    => "<"
  :above    => ">"
}

fn side_text(side: Side) -> Text {
  match side {
    :number(n) => "{n}"
    :term(term) => {
      picks = term.picks.map((dimension, pick) => "{dimension.name} {pick_text(pick)}").join(", ")
      brackets = if picks.is_empty() { "" } else { "[{picks}]" }
      "{term.item.name}{brackets}{if term.or_zero { " or 0" } else { "" }}"
    }
    :negated(inner) => "-{side_text(inner)}"
    :abs(inner) => "abs({side_text(inner)})"
    :pair(operation, a, b) if operation is :min | :max =>
      "{operation_text(operation)}({side_text(a)}, {side_text(b)})"
    :pair(operation, a, b) => "({side_text(a)} {operation_text(operation)} {side_text(b)})"
    :over(operation, body, sweeps) => {
      name: Str = if operation == :plus { "sum" } else { operation_text(operation) }
      "{name}({side_text(body)} over {sweeps_text(sweeps)})"
    }
  }
}

fn condition_text(condition: Condition) -> Text {
  match condition {
    :compared(left, relation, right) =>
      "{side_text(left)} {relation_text(relation)} {side_text(right)}"
    :reported(term) => "{side_text(:term(term))} is reported"
  }
}

pub fn rule_text(rule: Rule) -> Text {
  scope = if rule.for_each.is_empty() { "" } else { " for each {sweeps_text(rule.for_each)}" }
  conditions = rule.conditions.map(condition => condition_text(condition)).join(" and ")
  opening = if conditions.is_empty() { "" } else { "if {conditions} then " }
  "check c{scope}: {opening}{condition_text(:compared(rule.left, rule.relation, rule.right))}"
}

// Points out the slips that could let a broken check pass, since with `or 0` a figure that isn't
// found counts as zero.
import ./checks { Check, Name, Override }
import ./figures { Source, Submission }
import ./period
import ./plan { Plan }
import ./tags { Tag }

pub fn of(check: Check, plan: Plan, submission: Submission) -> List<Text> {
  var all = List<Text>()
  for item in plan.items() {
    if not submission.has_item(item) { all.push("names the item \"{item}\", which no file has") }
  }

  for name in unknown_names(check, submission) {
    all.push(match name {
      :dimension(dimension) => "names the dimension \"{dimension}\", which no row has"
      :value(tag) => "names {tag.text()}, which no row has"
    })
  }

  for (item, source) in undated_rows(plan, submission) {
    all.push("steps back, but the item \"{item}\" has a row with no period, at {source.text()}")
  }

  for omission in omissions(check, submission) {
    all.push(
      "names the item \"{omission.item}\" without the dimension \"{omission.dimension}\", "
        + "which all of its rows have"
    )
  }

  all.map(warning => "check {check.name} {warning}")
}

fn unknown_names(check: Check, submission: Submission) -> Set<Name> {
  claim every dimension: Text {
    result.has(:dimension(dimension))
      == (check.names_dimension(dimension) and not submission.has_dimension(dimension))
  }

  // The warning of an unknown dimension stands for its values too.
  claim every tag: Tag {
    result.has(:value(tag))
      == (check.names_value(tag)
        and submission.has_dimension(tag.dimension)
        and not submission.has_tag(tag))
  }

  Set.of(check.names().filter(name => match name {
    :dimension(dimension) => not submission.has_dimension(dimension)
    :value(tag) => submission.has_dimension(tag.dimension) and not submission.has_tag(tag)
  }))
}

data Omission { item: Text, dimension: Text }

// An item with no value for a varied dimension means the figure without it. If the item has no such
// figure, that use finds nothing in any group, and a `for each` was probably forgotten.
fn omissions(check: Check, submission: Submission) -> Set<Omission> {
  claim every omission: Omission {
    result.has(omission)
      == (check.varies(omission.dimension)
        and check.leaves_unset(omission.item, omission.dimension)
        and submission.is_always_tagged(omission.item, omission.dimension))
  }

  var found = Set<Omission>()
  dimensions = named_dimensions(check)
  for at, dimension in dimensions {
    invariant every omission: Omission {
      found.has(omission)
        == (dimensions[..at].has(omission.dimension)
          and check.leaves_unset(omission.item, omission.dimension)
          and submission.is_always_tagged(omission.item, omission.dimension))
    }

    items = check.items_without(dimension).filter(item => submission.always_has(item, dimension))
    found.extend(items.map(item => Omission { item, dimension }))
  }

  found
}

fn named_dimensions(check: Check) -> List<Text> {
  claim every dimension: Text { result.has(dimension) == check.names_dimension(dimension) }

  Set.of(check.names()).filter_map(name => if name is :dimension(own) { copy own } else { none })
}

// A check that steps back has only groups with a period, so it leaves out the rows without one.
// Returns the first of them for each item, unless the check asks for such rows of that item.
fn undated_rows(plan: Plan, submission: Submission) -> List<(Text, Source)> {
  if not plan.references.any(reference => reference.overrides.any(o => o.choice is :earlier(_))) {
    return []
  }

  no_period = Override { dimension: period.dimension, choice: :absent }
  var asked_for = Set<Text>()
  for reference in plan.references {
    if reference.overrides.has(no_period) { asked_for.add(reference.item) }
  }

  plan.items()
    .difference(asked_for)
    .keys()
    .filter_map(item => (item, try submission.first_undated(item)))
}

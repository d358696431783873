// Points out the slips that could let a broken check pass, since with `or 0` a figure that isn't
// found counts as zero.
import ./checks { Check, Name }
import ./figures { Submission }
import ./plan { Plan }
import ./tags { Tag }

pub fn of(check: Check, plan: Plan, submission: Submission) -> List<Text> {
  var all = List<Text>()
  for item in plan.items() {
    if not submission.has_item(item) { all.push("names the item \"{item}\", which no file has") }
  }

  for name in unknown_names(check, submission) {
    all.push(match name {
      :dimension(dimension) => "names the dimension \"{dimension}\", which no row has"
      :value(tag) => "names {tag.text()}, which no row has"
    })
  }

  all.map(warning => "check {check.name} {warning}")
}

fn unknown_names(check: Check, submission: Submission) -> Set<Name> {
  claim every dimension: Text {
    result.has(:dimension(dimension))
      == (check.names_dimension(dimension) and not submission.has_dimension(dimension))
  }

  // The warning of an unknown dimension stands for its values too.
  claim every tag: Tag {
    result.has(:value(tag))
      == (check.names_value(tag)
        and submission.has_dimension(tag.dimension)
        and not submission.has_tag(tag))
  }

  Set.of(check.names().filter(name => match name {
    :dimension(dimension) => not submission.has_dimension(dimension)
    :value(tag) => submission.has_dimension(tag.dimension) and not submission.has_tag(tag)
  }))
}

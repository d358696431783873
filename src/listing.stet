// Decides which of an evaluation's inputs a report lists, since several may name the same figure.
import ./checks { Choice, Override, Reference }
import ./pairing { Evaluation }
import ./plan { Plan }
import ./tags { Tags }

// Returns the position of one input for each figure, in the order of their first uses. If a missing
// figure is taken as 0 in only some of its uses, it's one of the others.
pub fn positions(plan: Plan, evaluation: Evaluation) -> List<Size> {
  var chosen = Map<Identity, Size>()
  inputs = evaluation.inputs
  for at, reference in plan.references {
    edit position = chosen.get_or_insert(identity(reference, evaluation.group), at)
    if inputs.is_unknown(at) and not inputs.is_unknown(position) { position = at }
  }

  chosen.values()
}

// A figure's item, and how it differs from its group, in the order of the dimensions' names.
type Identity { item: Text, differences: List<Override> }

fn identity(reference: Reference, group: Tags) -> Identity {
  var differences = reference.overrides.filter_map(override => {
    choice = override.choice_in(group)
    own: Choice = if group.get(override.dimension) is some(value) { :value(value) } else { :absent }
    if choice == own { none } else { Override { dimension: override.dimension, choice } }
  })

  differences.sort_by(override => override.dimension[..])
  Identity { item: reference.item, differences }
}

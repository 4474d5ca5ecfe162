// Which fields are sure to be there when each step's turn comes.
import ./steps { Step }

pub data Pipeline { columns: Set<Text>, steps: List<Step> }

// A step's place in the curator's order, counting from 0. Another order is a list of these.
pub type StepId = Size

// A field that a step needs, but that isn't guaranteed at its turn.
pub data Gap {
  step: StepId,
  field: Text,
  // The last step before it that may remove the field, if that's what went wrong.
  removed_by: StepId?,
}

pub fn Pipeline.given_order(self) -> List<StepId> { List.filled_by(@steps.size, id => id) }

// Returns the gap that there would be if the step at this place in the order needed the field.
pub fn Pipeline.gap_at(self, order: [StepId], place: Size, field: Str) -> Gap? {
  for earlier in reverse 0..place {
    effect = @steps[order[earlier]].effect(field)
    if effect.guarantees() { return none }
    if effect.may_remove() {
      return Gap { step: order[place], field, removed_by: order[earlier] }
    }
  }

  if @columns.has(field) { none } else { Gap { step: order[place], field, removed_by: none } }
}

// Returns every requirement that isn't met if the steps run in this order.
pub fn Pipeline.gaps(self, order: [StepId]) -> List<Gap> {
  var gaps = List<Gap>()
  for place, id in order {
    for field, effect in @steps[id].effects {
      if effect.is_required() and @gap_at(order, place, field) is some(gap) { gaps.push(gap) }
    }
  }

  gaps
}

pub fn Pipeline.steps_where(self, is_wanted: fn(Step) -> Bool) -> List<StepId> {
  @given_order().filter(id => is_wanted(@steps[id]))
}

// Returns the steps that guarantee the field.
pub fn Pipeline.suppliers(self, field: Str) -> List<StepId> {
  @steps_where(step => step.effect(field).guarantees())
}

// Which fields are sure to be there when each step's turn comes.
import ./steps { Step }

pub data Pipeline {
  columns: Set<Text>,
  steps: List<Step>,
  // Whether every record starts with exactly the columns, so that they can settle tests.
  is_one_collection: Bool = false,
}

// A step's place in the curator's order, counting from 0. Another order is a list of these.
pub type StepId = Size

// A field that a step needs, but that isn't guaranteed at its turn.
pub data Gap {
  step: StepId,
  field: Text,
  // The last step before it that may remove the field, if that's what went wrong.
  removed_by: StepId?,
}

pub fn Pipeline.given_order(self) -> List<StepId> {
  claim result.size == @steps.size and every id in 0..@steps.size { result[id] == id }

  List.filled_by(@steps.size, id => id)
}

// Whether the field is sure to be there after the first `count` steps of the order. In this worst
// case, a step adds it only if it has to, and removes it whenever it may.
pub spec fn Pipeline.is_sure_after(self, order: [StepId], count: Int, field: Text) -> Bool {
  if count <= 0 { return @columns.has(field) }
  if count > order.size or order[count - 1] >= @steps.size { return false }
  effect = @steps[order[count - 1]].effect(field)
  effect.guarantees() or (not effect.may_remove() and @is_sure_after(order, count - 1, field))
}

// Whether the step at this place in the order needs the field, and can't be sure of it.
pub spec fn Pipeline.lacks(self, order: [StepId], place: Int, field: Text) -> Bool {
  0 <= place < order.size
    and order[place] < @steps.size
    and @steps[order[place]].effects.get(field) is some(effect)
    and effect.is_required()
    and not @is_sure_after(order, place, field)
}

pub spec fn Pipeline.meets_needs(self, order: [StepId]) -> Bool {
  every place in 0..order.size {
    every field: Text { not @lacks(order, place, field) }
  }
}

// Whether the step may fail for want of the field even if it's given it. No order helps with
// that.
pub spec fn Pipeline.drops(self, id: StepId, field: Text) -> Bool {
  id < @steps.size and @steps[id].effects.get(field) is some(effect) and effect.lost_at is not none
}

// Whether the curator has to be told that the step may not find the field.
pub spec fn Pipeline.is_missing(self, id: StepId, field: Text) -> Bool {
  @lacks(@given_order(), id, field) or @drops(id, field)
}

// Returns the gap that there would be if the step at this place in the order needed the field.
pub fn Pipeline.gap_at(self, order: [StepId], place: Size, field: Text) -> Gap? {
  claim (result is none) == @is_sure_after(order, place, field)
  claim if result is some(gap) { gap.step == order[place] and gap.field == field }

  for earlier in reverse 0..place {
    effect = @steps[order[earlier]].effect(field)
    if effect.guarantees() { return none }
    if effect.may_remove() {
      return Gap { step: order[place], field, removed_by: order[earlier] }
    }
  }

  if @columns.has(field) { none } else { Gap { step: order[place], field, removed_by: none } }
}

pub spec fn has_gap(gaps: [Gap], step: StepId, field: Text) -> Bool {
  any gap in gaps { gap.step == step and gap.field == field }
}

// Returns every requirement that isn't met if the steps run in this order.
pub fn Pipeline.gaps(self, order: [StepId]) -> List<Gap> {
  claim every place in 0..order.size {
    every field: Text {
      if @lacks(order, place, field) { has_gap(result, order[place], field) }
    }
  }

  claim every gap in result {
    any place in 0..order.size { order[place] == gap.step and @lacks(order, place, gap.field) }
  }

  var gaps = List<Gap>()
  for place in 0..order.size { gaps.append(@gaps_at(order, place)) }

  gaps
}

fn Pipeline.gaps_at(self, order: [StepId], place: Size) -> List<Gap> {
  claim every field: Text {
    if @lacks(order, place, field) { has_gap(result, order[place], field) }
  }

  claim every gap in result { order[place] == gap.step and @lacks(order, place, gap.field) }

  var gaps = List<Gap>()
  for field, effect in @steps[order[place]].effects {
    if effect.is_required() and @gap_at(order, place, field) is some(gap) { gaps.push(gap) }
  }

  gaps
}

// A field that a step needs at this line, after it may have dropped it itself.
pub data Loss { step: StepId, field: Text, line: Int }

pub fn Pipeline.losses(self) -> List<Loss> {
  claim every id in 0..@steps.size {
    every field: Text {
      if @drops(id, field) {
        any loss in result { loss.step == id and loss.field == field }
      }
    }
  }

  claim every loss in result { @drops(loss.step, loss.field) }

  var losses = List<Loss>()
  for id in 0..@steps.size { losses.append(@losses_of(id)) }

  losses
}

fn Pipeline.losses_of(self, id: StepId) -> List<Loss> {
  claim every field: Text {
    if @drops(id, field) {
      any loss in result { loss.step == id and loss.field == field }
    }
  }

  claim every loss in result { @drops(loss.step, loss.field) }

  var losses = List<Loss>()
  for field, effect in @steps[id].effects {
    if effect.lost_at is some(line) { losses.push(Loss { step: id, field, line }) }
  }

  losses
}

pub fn Pipeline.steps_where(self, is_wanted: fn(Step) -> Bool) -> List<StepId> {
  @given_order().filter(id => is_wanted(@steps[id]))
}

// Returns the steps that guarantee the field.
pub fn Pipeline.suppliers(self, field: Str) -> List<StepId> {
  @steps_where(step => step.effect(field).guarantees())
}

// Returns the steps that settled tests leave with only branches that raise.
pub fn Pipeline.refusers(self) -> List<StepId> {
  claim every id: StepId {
    result.has(id) == (id < @steps.size and @steps[id].settled.refuses)
  }

  @steps_where(step => step.settled.refuses)
}

// Traces a need that an order doesn't meet, for one collection, back to the pairs of steps behind
// it.
//
// A step does the same in any order that gives it the same tested fields. So if an order does meet
// the need, it has to turn round one of those pairs.
import ./deciders { Deciders }
import ./knowledge { Knowledge }
import ./pipeline { Gap, Pipeline, StepId }
import ./precedence { Pair }
import ./settling

// Rules that may get a need met.
pub data Way {
  pairs: List<Pair>,
  // Whether it keeps from a step a field that the step now finds.
  is_hiding: Bool = false,
}

// One order, with the steps as they are, and as they run in it.
pub data Trial {
  whole: read Pipeline,
  deciders: [Deciders],
  order: [StepId],
  traced: read Pipeline,
}

// What's known of a field at the turn of the step at this place.
data Input { place: Size, field: Text }

fn Trial.place_of(self, id: StepId) -> Size {
  @order.find(id) else panic("an order has every step")
}

// Returns the inputs that decide what the step at this place does to the field.
fn Trial.inputs(self, place: Size, field: Text?) -> List<Input> {
  @deciders[@order[place]].behind(field).map(tested => Input { place, field: tested })
}

// Returns what's known of the input, and the place of the last step that changed that.
fn Trial.origin(self, input: Input) -> (Knowledge, Size?) {
  var known = settling.at_start(@traced, input.field), changed_at: Size? = none
  for place in 0..input.place {
    after = @traced.steps[@order[place]].leaves(input.field, known)
    if after != known { changed_at = place }
    known = after
  }

  (known, changed_at)
}

// Returns ways of which an order has to follow one, if any of these inputs is to be different.
fn Trial.ways_to_change(self, take pending: List<Input>) -> List<Way> {
  var ways = Set<Way>(), seen = Set<Input>()
  while pending.pop() is some(input) {
    if not seen.add(input) { continue }
    field = input.field
    (known, changed_at) = @origin(input)
    for place, id in @order {
      step = @whole.steps[id]
      var pair: Pair? = none
      if changed_at == place {
        pair = Pair { first: @order[input.place], second: id }
        pending.append(@inputs(place, field))
        if Knowledge.all.any(given => @traced.steps[id].leaves(field, given) != known) {
          pending.push(Input { place, field })
        }
      } else if place != input.place and step.may_alter(field, known) {
        if place > input.place {
          pair = Pair { first: id, second: @order[input.place] }
        } else if changed_at is some(last) and place < last {
          pair = Pair { first: @order[last], second: id }
        } else {
          // It's in the right place already, but its own tests keep it from changing anything.
          pending.append(@inputs(place, field).filter(other => other.field != field))
        }
      }

      if pair is some(turned) {
        ways.add(Way { pairs: [turned], is_hiding: known == :there })
      }
    }
  }

  ways.keys()
}

// Returns the ways to change whether a step needs the field, or with none, refuses every record.
pub fn Trial.ways_to_avoid(self, id: StepId, field: Text?) -> List<Way> {
  @ways_to_change(@inputs(@place_of(id), field))
}

// Returns the steps that may guarantee the field in some order.
pub fn Trial.suppliers(self, field: Text) -> List<StepId> {
  @whole.steps_where(step => step.effect(field).may_add()).filter(id => {
    @whole.steps[id].effect(field).guarantees() or not @deciders[id].behind(field).is_empty()
  })
}

// Returns the ways to make a step that's already in the right place supply the field.
pub fn Trial.ways_to_enable(self, gap: Gap) -> List<Way> {
  since = if gap.removed_by is some(id) { @place_of(id) + 1 } else { 0 }
  places = @suppliers(gap.field)
    .map(id => @place_of(id))
    .filter(place => since <= place < @place_of(gap.step))
  @ways_to_change(places.flat_map(place => @inputs(place, gap.field)))
}

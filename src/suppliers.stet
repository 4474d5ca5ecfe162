// Finds the fields that a step would guarantee for one collection, if it ran in the right place.
//
// It collects all that may come to be known of each field in some order. It doesn't check that
// facts about different fields can hold at once, so it may find a supplier too many, but misses
// none.
import bitset { BitSet }
import ./deciders { Deciders }
import ./knowledge { Knowledge }
import ./pipeline { Pipeline, StepId }
import ./settling
import ./steps

// With more cases than this to try, a step is taken to do all that it might.
const max_cases = 1024

// For each thing that may be known of a field, the steps that always have to run first.
type Facts = Map<(Text, Knowledge), BitSet>

// A step that may change what's known of a field, depending on these fields and no others.
data Change { step: StepId, field: Text, inputs: Set<Text> }

// What a step may be given, and the steps that have to run before it for that.
data Case { known: Map<Text, Knowledge> = Map(), earlier: BitSet = BitSet.new() }

// Returns none if there are too many.
fn cases_of(change: Change, facts: Facts) -> List<Case>? {
  var found: List<Case> = [Case {}]
  for input in change.inputs {
    var longer = List<Case>()
    for state in Knowledge.all {
      earlier = facts.get((input, state)) else continue
      if earlier.has(change.step) { continue }
      for case in found {
        var extended = copy case
        extended.known[input] = state
        extended.earlier.add_all(earlier)
        longer.push(extended)
      }
    }

    if longer.size > max_cases { return none }
    found = longer
  }

  found
}

// Returns all that the change may leave known, each with the steps that have run before it.
fn outcomes(pipeline: Pipeline, change: Change, facts: Facts) -> List<(Knowledge, BitSet)> {
  step = pipeline.steps[change.step]
  whole = step.effect(change.field)
  tried = cases_of(change, facts) else {
    is_possible = whole.may_add() or is_supplied(facts, change.field)
    return Knowledge.all
      .filter(state => is_possible or not state.is_guaranteed())
      .map(state => (state, BitSet.new()))
  }

  tried.map(case => {
    (ruling, doubts) = step.rule_on(case.known)
    effect = ruling.effect_on(change.field, whole)
    given = case.known[change.field]
    (ruling.settled.leaves(change.field, given, effect, steps.unseen_in(doubts)), case.earlier)
  })
}

// Returns the changes to these fields, to the fields that those depend on, and so on.
fn changes_behind(pipeline: Pipeline, fields: [Text]) -> List<Change> {
  deciders = pipeline.steps.map(step => Deciders.of(step))
  var changes = List<Change>(), seen = Set<Text>(), pending = copy fields
  while pending.pop() is some(field) {
    if not seen.add(field) { continue }
    for id in pipeline.steps_where(
      step => Knowledge.all.any(state => step.may_alter(field, state))
    ) {
      inputs = deciders[id].behind(field)
      changes.push(Change { step: id, field, inputs: Set.of(inputs + [field]) })
      pending.append(inputs)
    }
  }

  changes
}

fn is_supplied(facts: Facts, field: Text) -> Bool {
  facts.has((field, :there)) or facts.has((field, :presumed))
}

// Whether a column or a step may supply each of these fields.
pub fn may_supply(pipeline: Pipeline, fields: [Text]) -> Bool {
  changes = changes_behind(pipeline, fields)
  var facts: Facts = Map(), has_learned = true
  for field in copy fields + changes.flat_map(change => change.inputs.keys()) {
    facts[(field, settling.at_start(pipeline, field))] = BitSet.new()
  }

  while has_learned and not fields.all(field => is_supplied(facts, field)) {
    has_learned = false
    for change in changes.reversed() {
      for (state, earlier) in outcomes(pipeline, change, facts) {
        var needed = copy earlier
        needed.add(change.step)
        if facts.get((change.field, state)) is some(before) {
          if needed.has_all(before) { continue }
          needed.retain_all(before)
        }

        facts[(change.field, state)] = needed
        has_learned = true
      }
    }
  }

  fields.all(field => is_supplied(facts, field))
}

// All that the tracer knows about one cleaning step.
import ./branches { Ruling, Settled }
import ./effects { Effect }
import ./flow { Flow }
import ./knowledge { Knowledge, Unseen }
import ./python { Doubt, Function, Python, Reason }
import ./unread { Write }

pub type Step {
  pub readonly name: Text,
  // The graph that the rest sums up.
  pub readonly flow: Frozen<Flow>,
  // The fields that the step names, and the first line that names each.
  pub readonly named: Map<Text, Int>,
  pub readonly effects: Map<Text, Effect>,
  // What it does to any other field. A step that builds a new record drops them all.
  pub readonly effect_on_others: Effect,
  pub readonly writes: Map<Text, List<Write>>,
  pub readonly doubts: List<Doubt>,
  // The fields whose presence it branches on.
  pub readonly tested: List<Text>,
  pub readonly settled: Settled = Settled {},
}
  claim every field: Text { @effects.has(field) == @flow.names(field) }
  claim every field, effect in @effects { effect.covers(@flow, field) }
  claim @effect_on_others.covers(@flow, none)

fn effects_on(step: Flow, fields: [Text]) -> Map<Text, Effect> {
  claim every field: Text { result.has(field) == fields.has(field) }
  claim every field, effect in result { effect.covers(step, field) }

  var found = Map<Text, Effect>()
  for field in fields { found[field] = effects.effect_on(step, field) }
  found
}

pub fn Step.of(name: Str, function: Function) -> Step {
  claim result.name == name and result.flow == function.flow and result.doubts == function.doubts

  named = function.flow.named_fields()
  Step {
    name,
    flow: Frozen.of(function.flow),
    named,
    effects: effects_on(function.flow, named.keys()),
    effect_on_others: effects.effect_on(function.flow, none),
    writes: Map.of(named.keys(), field => (field, unread.writes_of(function.flow, field))),
    doubts: function.doubts,
    tested: branches.tested_fields(function.flow),
  }
}

// Settles the tests of the fields in `known`, and returns the doubts on the branches that are left.
// With fewer doubts, more of the tests may be settled.
pub fn Step.rule_on(self, known: Map<Text, Knowledge>) -> (Ruling, List<Doubt>) {
  claim result.0.whole == @flow and branches.is_fair(@flow, result.0.flow, known)

  var doubts = copy @doubts
  loop {
    unseen = unseen_in(doubts)
    ruling = branches.rule_on(@flow, unseen, known)
    if @doubts.is_empty() or ruling.settled.refuses { return (ruling, @doubts) }

    passed = ruling.passed_nodes()
    doubts.retain(doubt => doubt.nodes.any(node => passed.has(node)))
    if unseen_in(doubts) == unseen { return (ruling, doubts) }
  }
}

// Returns the step without the branches that are ruled out by what's known of its tested fields.
pub fn Step.narrowed(self, known: Map<Text, Knowledge>) -> Step {
  claim branches.is_fair(@flow, result.flow, known)

  if known.is_empty() {
    prove branches.is_cut_fairly(@flow, @flow, known, Set())
    return self
  }

  (ruling, doubts) = @rule_on(known)
  traced = if ruling.settled.refuses { @flow.value } else { ruling.flow }
  still_named = Set.of(branches.reached_actions(traced).filter_map(action => {
    if action is :access(access) { access.field } else { none }
  }))

  Step {
    ..self,
    flow: Frozen.of(ruling.flow),
    named: @named.filter((field, _) => still_named.has(field)),
    effects: ruling.effects_on(@effects),
    effect_on_others: ruling.effect_on(none, @effect_on_others),
    writes: Map.of(still_named.keys(), field => (field, unread.writes_of(traced, field))),
    doubts,
    settled: ruling.settled,
  }
}

// Returns what's known of a field after a step that has been narrowed.
pub fn Step.leaves(self, field: Str, given: Knowledge) -> Knowledge {
  @settled.leaves(field, given, @effect(field), @unseen())
}

pub fn Step.effect(self, field: Str) -> Effect {
  // No path through the step does worse to the field, whether or not the step names it.
  claim result.covers(@flow, field) by {
    if not @effects.has(field) {
      effects.covers_unnamed_fields(@effect_on_others, @flow, field)
    }
  }

  @effects.get(field) else @effect_on_others
}

pub fn Step.changes(self, field: Str) -> Bool {
  @effect(field).may_write() or @effect(field).may_remove()
}

pub fn Step.touches(self, field: Str) -> Bool {
  @named.has(field) or @effect(field).is_read or @changes(field)
}

// Whether the step may change what's known of the field, however it's narrowed.
pub fn Step.may_alter(self, field: Str, given: Knowledge) -> Bool {
  if @tested.is_empty() { return @leaves(field, given) != given }
  effect = @effect(field)
  @unseen() != Unseen {} or match given {
    :absent => effect.may_add()
    :unknown => @named.has(field) or effect.may_remove()
    :presumed => @changes(field)
    :there => effect.may_remove() or effect.lost_at is not none
  }
}

pub fn Step.is_uncertain(self) -> Bool { not @doubts.is_empty() }

fn may_hide(doubt: Doubt, reason: Reason) -> Bool {
  doubt.reason == reason or doubt.reason is :not_followed(_)
}

// Whether an uncertain step may do this to a field that it doesn't name.
fn Step.may_secretly(self, reason: Reason) -> Bool { @doubts.any(doubt => may_hide(doubt, reason)) }

pub fn Step.may_read_any(self) -> Bool { @may_secretly(:computed_read) }
pub fn Step.may_write_any(self) -> Bool { @may_secretly(:computed_write) }
pub fn Step.may_remove_any(self) -> Bool { @may_secretly(:computed_removal) }

pub fn unseen_in(doubts: [Doubt]) -> Unseen {
  Unseen {
    adds: doubts.any(doubt => may_hide(doubt, :computed_write) and not doubt.keeps_keys),
    removes: doubts.any(doubt => may_hide(doubt, :computed_removal) and not doubt.keeps_keys),
  }
}

pub fn Step.unseen(self) -> Unseen { unseen_in(@doubts) }

// Traces the functions with these names in a Python file.
pub fn read(source: [u8], names: [Text]) -> List<Step> {
  claim if succeeds {
    result.size == names.size
      and any Python.read_functions(_, _) returned functions {
        every at, step in result {
          step.name == names[at]
            and at < functions.size
            and step.flow == functions[at].flow
            and step.doubts == functions[at].doubts
        }
      }
  }

  functions = Python.read_functions(source, names)
  List.filled_by(names.size, at => Step.of(names[at], functions[at]))
}

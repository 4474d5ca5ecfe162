// All that the tracer knows about one cleaning step.
import ./effects { Effect }
import ./python { Doubt, Function, Python, Reason }
import ./unread { UnreadWrite }

pub data Step {
  name: Text,
  // The fields that the step names, and the first line that names each.
  named: Map<Text, Int>,
  effects: Map<Text, Effect>,
  // What it does to any other field. A step that builds a new record drops them all.
  effect_on_others: Effect,
  unread_writes: Map<Text, List<UnreadWrite>>,
  doubts: List<Doubt>,
}

pub fn Step.of(name: Str, function: Function) -> Step {
  named = function.flow.named_fields()
  Step {
    name,
    named,
    effects: Map.of(named.keys(), field => (field, effects.effect_on(function.flow, field))),
    effect_on_others: effects.effect_on(function.flow, none),
    unread_writes: Map.of(
      named.keys(),
      field => (field, unread.unread_writes(function.flow, field)),
    ),
    doubts: function.doubts,
  }
}

pub fn Step.effect(self, field: Str) -> Effect { @effects.get(field) else @effect_on_others }

pub fn Step.changes(self, field: Str) -> Bool {
  @effect(field).may_write() or @effect(field).may_remove()
}

pub fn Step.touches(self, field: Str) -> Bool {
  @named.has(field) or @effect(field).is_read or @changes(field)
}

pub fn Step.is_uncertain(self) -> Bool { not @doubts.is_empty() }

// Whether an uncertain step may do this to a field that it doesn't name.
fn Step.may_secretly(self, reason: Reason) -> Bool {
  @doubts.any(doubt => doubt.reason == reason or doubt.reason is :not_followed(_))
}

pub fn Step.may_read_any(self) -> Bool { @may_secretly(:computed_read) }
pub fn Step.may_write_any(self) -> Bool { @may_secretly(:computed_write) }
pub fn Step.may_remove_any(self) -> Bool { @may_secretly(:computed_removal) }

// Traces the functions with these names in a Python file.
pub fn read(source: [u8], names: [Text]) -> List<Step> {
  functions = Python.read_functions(source, names)
  List.filled_by(names.size, at => Step.of(names[at], functions[at]))
}

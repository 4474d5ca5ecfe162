// Words what was found, for the curator.
import json
import printf
import ./effects { Effect }
import ./python { Reason }
import ./steps { Step }

table Verb   | label: Str {
  needs      | "needs"
  may_read   | "may read"
  adds       | "adds"
  may_add    | "may add"
  may_change | "may change"
  removes    | "removes"
  may_remove | "may remove"
}

fn Verb.applies(self, effect: Effect) -> Bool {
  is_never_kept = not (effect.when_present.original or effect.when_present.written)
  match self {
    :needs => effect.is_required()
    :may_read => effect.is_read and not effect.is_required()
    :adds => effect.guarantees()
    :may_add => effect.may_add() and not effect.guarantees()
    :may_change => effect.may_write() and not effect.may_add()
    :removes => effect.may_remove() and is_never_kept
    :may_remove => effect.may_remove() and not is_never_kept
  }
}

// Quotes show the stray spaces that often spoil a column's name.
pub fn quoted(field: Str) -> Text { printf.replace_control_chars(json.quote(field)) }

fn describe_reason(reason: Reason) -> Text {
  match reason {
    :computed_read => "reads a key that it computes"
    :computed_write => "writes a key that it computes"
    :computed_removal => "may remove keys that it computes"
    :not_followed(why) => why
  }
}

// Returns a line for each kind of thing that the step does.
pub fn describe_step(step: Step) -> List<Text> {
  var lines = List<Text>()
  for verb in Verb.all {
    var fields = step.effects.filter_map((field, effect) => {
      if verb.applies(effect) { quoted(field) } else { none }
    })

    if verb is :removes | :may_remove and verb.applies(step.effect_on_others) {
      fields.push("every field that it doesn't name")
    }

    if not fields.is_empty() { lines.push("{verb.label} {fields.join(", ")}") }
  }

  for doubt in step.doubts {
    lines.push("uncertain: line {doubt.line} {describe_reason(doubt.reason)}")
  }

  lines
}

fn add_section(edit report: Text, title: Str, lines: [Text]) {
  if lines.is_empty() { return }
  report.add("\n{title}\n")
  for line in lines { report.add("  {line}\n") }
}

fn describe_steps(pipeline: [Step]) -> List<Text> {
  var lines = List<Text>()
  for at, step in pipeline {
    lines.push("{at + 1}. {step.name}{if step.is_uncertain() { " (uncertain)" } else { "" }}")
    for line in describe_step(step) { lines.push("     {line}") }
  }

  lines
}

pub fn render(columns: Set<Text>, pipeline: [Step]) -> Text {
  var report = "{pipeline.size.with_noun("step")}, {columns.size.with_noun("column")}\n"
  add_section(edit report, "Steps", describe_steps(pipeline))
  report
}

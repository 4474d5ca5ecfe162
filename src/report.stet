// Words what was found, for the curator.
import json
import printf
import ./effects { Effect }
import ./misspellings
import ./pipeline { Gap, Pipeline, StepId }
import ./planner
import ./python { Reason }
import ./steps { Step }
import ./unread

table Verb   | label: Str {
  needs      | "needs"
  may_read   | "may read"
  adds       | "adds"
  may_add    | "may add"
  may_change | "may change"
  removes    | "removes"
  may_remove | "may remove"
}

fn Verb.applies(self, effect: Effect) -> Bool {
  match self {
    :needs => effect.is_required()
    :may_read => effect.is_read and not effect.is_required()
    :adds => effect.guarantees()
    :may_add => effect.may_add() and not effect.guarantees()
    :may_change => effect.may_write() and not effect.may_add()
    :removes => effect.always_removes()
    :may_remove => effect.may_remove() and not effect.always_removes()
  }
}

// Quotes show the stray spaces that often spoil a column's name.
pub fn quoted(field: Str) -> Text { printf.replace_control_chars(json.quote(field)) }

fn describe_reason(reason: Reason) -> Text {
  match reason {
    :computed_read => "reads a key that it computes"
    :computed_write => "writes a key that it computes"
    :computed_removal => "may remove keys that it computes"
    :not_followed(why) => why
  }
}

// Returns a line for each kind of thing that the step does.
pub fn describe_step(step: Step) -> List<Text> {
  var lines = List<Text>()
  for verb in Verb.all {
    var fields = step.effects.filter_map((field, effect) => {
      if verb.applies(effect) { quoted(field) } else { none }
    })

    if verb is :removes | :may_remove and verb.applies(step.effect_on_others) {
      fields.push("every field that it doesn't name")
    }

    if not fields.is_empty() { lines.push("{verb.label} {fields.join(", ")}") }
  }

  for doubt in step.doubts {
    lines.push("uncertain: line {doubt.line} {describe_reason(doubt.reason)}")
  }

  lines
}

fn add_section(edit report: Text, title: Str, lines: [Text]) {
  if lines.is_empty() { return }
  report.add("\n{title}\n")
  for line in lines { report.add("  {line}\n") }
}

fn label(pipeline: Pipeline, id: StepId) -> Text { "{pipeline.steps[id].name} (step {id + 1})" }

fn labels(pipeline: Pipeline, ids: [StepId]) -> Text {
  ids.map(id => label(pipeline, id)).join(", ")
}

// Returns the fields that later steps rely on getting past this one.
fn fields_at_risk(pipeline: Pipeline, id: StepId) -> List<Text> {
  var fields = Set<Text>()
  for later in id + 1..pipeline.steps.size {
    for field, effect in pipeline.steps[later].effects {
      is_added_again = pipeline.steps[id + 1..later].any(step => step.effect(field).guarantees())
      if effect.is_required() and not is_added_again { fields.add(field) }
    }
  }

  fields.keys()
}

fn describe_steps(pipeline: Pipeline) -> List<Text> {
  var lines = List<Text>()
  for id, step in pipeline.steps {
    lines.push("{id + 1}. {step.name}{if step.is_uncertain() { " (uncertain)" } else { "" }}")
    for line in describe_step(step) { lines.push("     {line}") }
    if not step.may_remove_any() { continue }

    at_risk = fields_at_risk(pipeline, id).map(field => quoted(field))
    if not at_risk.is_empty() {
      lines.push("     check that it keeps what later steps need: {at_risk.join(", ")}")
    }
  }

  lines
}

// Returns sentences that say why the field isn't guaranteed, and which steps could help.
fn explain_gap(pipeline: Pipeline, gap: Gap) -> List<Text> {
  var reasons = List<Text>()
  if gap.removed_by is some(id) {
    is_certain = pipeline.steps[id].effect(gap.field).always_removes()
    reasons.push("{label(pipeline, id)} {if is_certain { "removes" } else { "may remove" }} it.")
  }

  since = gap.removed_by else 0
  for id in pipeline.steps_where(step => step.effect(gap.field).may_add()) {
    is_guaranteed = pipeline.steps[id].effect(gap.field).guarantees()
    if since <= id < gap.step {
      reasons.push("{label(pipeline, id)} adds it on only some branches.")
    } else if id > gap.step {
      reasons.push(
        "{label(pipeline, id)} {if is_guaranteed { "adds" } else { "may add" }} it, but too late."
      )
    }
  }

  if reasons.is_empty() {
    reasons.push("It isn't a column, and no other step is known to add it.")
  }

  for id in since..gap.step {
    if pipeline.steps[id].may_write_any() {
      reasons.push("{label(pipeline, id)} is uncertain, and might add it.")
    }
  }

  reasons
}

// One problem, with any lines that explain it.
data Finding { summary: Text, details: List<Text> = [] }

fn missing_fields(pipeline: Pipeline) -> List<Finding> {
  var findings = List<Finding>()
  for gap in pipeline.gaps(pipeline.given_order()) {
    effect = pipeline.steps[gap.step].effect(gap.field)
    line = effect.required_at else panic("a gap is a field that's required")
    when = if effect.when_absent.is_empty() { "" } else { ", on some branches" }
    findings.push(Finding {
      summary: "{label(pipeline, gap.step)} needs {quoted(gap.field)} at line {line}{when}.",
      details: explain_gap(pipeline, gap),
    })
  }

  for id, step in pipeline.steps {
    for field, effect in step.effects {
      line = effect.lost_at else continue
      findings.push(Finding {
        summary: "{label(pipeline, id)} needs {quoted(field)} at line {line}, but may have dropped it by then.",
      })
    }
  }

  findings
}

fn likely_misspellings(pipeline: Pipeline) -> List<Finding> {
  misspellings.find(pipeline).map(found => {
    at = "{quoted(found.field)} at line {pipeline.steps[found.step].named[found.field]}"
    slip = match found.slip {
      :nothing_supplies => "looks for {at}, which nothing supplies"
      :nothing_uses => "adds {at}, which no other step uses"
    }

    // Either of the two names may be the wrong one.
    likely = match found.added_by {
      some(id) => "{quoted(found.likely)}, which {label(pipeline, id)} adds"
      none => "the column {quoted(found.likely)}"
    }

    Finding {
      summary: "{label(pipeline, found.step)} {slip}.",
      details: ["It's spelled like {likely}."],
    }
  })
}

fn overwritten_values(pipeline: Pipeline) -> List<Finding> {
  unread.overwrites(pipeline).map(found => {
    lost = match found.source {
      :column => "the collection's own value"
      :step(id, line) => "what {label(pipeline, id)} wrote at line {line}"
    }

    var details: List<Text> = ["Nothing has read {lost}."]
    for id in found.possible_readers {
      details.push("{label(pipeline, id)} is uncertain, and might read it.")
    }

    Finding {
      summary: "{label(pipeline, found.by)} overwrites {quoted(found.field)} at line {found.line}.",
      details,
    }
  })
}

fn finding_lines(findings: [Finding]) -> List<Text> {
  findings.flat_map(finding => [finding.summary] + finding.details.map(line => "  {line}"))
}

// These lines can be pasted into the order's file.
fn order_lines(pipeline: Pipeline, order: [StepId]) -> List<Text> {
  moved = planner.moved_steps(order)
  order.map(id => {
    name = pipeline.steps[id].name
    if moved.has(id) { "{name}  # moved from step {id + 1}" } else { name }
  })
}

// Warns of each change of order that could alter the results, apart from those that close a gap.
fn side_effects(pipeline: Pipeline, gaps: [Gap], order: [StepId]) -> List<Text> {
  var lines = List<Text>()
  for place, id in order {
    for overtaken in order[place + 1..].filter(other => other < id) {
      step = pipeline.steps[id]
      other = pipeline.steps[overtaken]
      fields = planner.shared_fields(step, other).filter(field => {
        not gaps.any(gap => gap.field == field and (gap.step == id or gap.step == overtaken))
      })

      change = "{step.name} now runs before {other.name}"
      if not fields.is_empty() {
        lines.push("{change}, and both use {fields.map(field => quoted(field)).join(", ")}.")
      } else if step.is_uncertain() or other.is_uncertain() {
        lines.push(
          "{change}, and {if step.is_uncertain() { step.name } else { other.name }} is uncertain."
        )
      }
    }
  }

  lines
}

fn add_proposal(edit report: Text, pipeline: Pipeline) {
  gaps = pipeline.gaps(pipeline.given_order())
  if gaps.is_empty() { return }

  unsupplied = Set.of(gaps.map(gap => gap.field))
    .filter(field => not pipeline.columns.has(field) and pipeline.suppliers(field).is_empty())
  if not unsupplied.is_empty() {
    fields = unsupplied.map(field => quoted(field)).join(", ")
    add_section(edit report, "No order is proposed", ["No column or step guarantees {fields}."])
    return
  }

  match planner.plan_in_time(pipeline) {
    :order(order) => {
      add_section(edit report, "Proposed order", order_lines(pipeline, order))
      add_section(edit report, "Check before you use it", side_effects(pipeline, gaps, order))
    }
    :impossible(gap) => add_section(edit report, "No order is proposed", [
      "The known requirements contradict each other, so no order meets them all.",
      "Start with {label(pipeline, gap.step)}, and its need for {quoted(gap.field)}.",
    ])
    :gave_up => add_section(edit report, "No order is proposed", [
      "The search was taking too long, and was stopped. An order may still exist.",
    ])
  }
}

fn verdict(pipeline: Pipeline, problems: Int) -> Text {
  found = if problems == 0 {
    "No problems found."
  } else {
    "{problems.with_noun("problem")} found."
  }

  uncertain = pipeline.steps_where(step => step.is_uncertain())
  if uncertain.is_empty() { return found }
  "{found} There may be more in the uncertain steps: {labels(pipeline, uncertain)}."
}

pub data Report { text: Text, problems: Int }

pub fn render(pipeline: Pipeline) -> Report {
  var text =
    "{pipeline.steps.size.with_noun("step")}, {pipeline.columns.size.with_noun("column")}\n"
  add_section(edit text, "Steps", describe_steps(pipeline))

  var problems = 0
  sections = [
    ("Missing fields", missing_fields(pipeline)),
    ("Likely misspellings", likely_misspellings(pipeline)),
    ("Overwritten unread", overwritten_values(pipeline)),
  ]
  for (title, findings) in sections {
    add_section(edit text, title, finding_lines(findings))
    problems += findings.size
  }

  add_proposal(edit text, pipeline)
  text.add("\n{verdict(pipeline, problems)}\n")
  Report { text, problems }
}

// Words what was found, for the curator.
import json
import printf
import ./effects { Effect }
import ./misspellings
import ./pipeline { Gap, Loss, Pipeline, StepId }
import ./planner
import ./python { Reason }
import ./records
import ./runs
import ./settling
import ./steps { Step }
import ./suppliers
import ./unread

table Verb   | label: Str {
  needs      | "needs"
  may_read   | "may read"
  adds       | "adds"
  may_add    | "may add"
  may_change | "may change"
  removes    | "removes"
  may_remove | "may remove"
}

fn Verb.applies(self, effect: Effect) -> Bool {
  match self {
    :needs => effect.is_required()
    :may_read => effect.is_read and not effect.is_required()
    :adds => effect.guarantees()
    :may_add => effect.may_add() and not effect.guarantees()
    :may_change => effect.may_write() and not effect.may_add()
    :removes => effect.always_removes()
    :may_remove => effect.may_remove() and not effect.always_removes()
  }
}

// Quotes show the stray spaces that often spoil a column's name.
pub fn quoted(field: Str) -> Text { printf.replace_control_chars(json.quote(field)) }

fn describe_reason(reason: Reason) -> Text {
  match reason {
    :computed_read => "reads a key that it computes"
    :computed_write => "writes a key that it computes"
    :computed_removal => "may remove keys that it computes"
    :unfollowed_check => "may refuse a record that lacks a field, by a test that can't be followed"
    :not_followed(why) => why
  }
}

// Returns a line for each kind of thing that the step does.
pub fn describe_step(step: Step) -> List<Text> {
  var lines = List<Text>()
  for verb in Verb.all {
    var fields = step.effects.filter_map((field, effect) => {
      if verb.applies(effect) { quoted(field) } else { none }
    })

    if verb is :removes | :may_remove and verb.applies(step.effect_on_others) {
      fields.push("every field that it doesn't name")
    }

    if not fields.is_empty() { lines.push("{verb.label} {fields.join(", ")}") }
  }

  for doubt in step.doubts {
    lines.push("uncertain: line {doubt.line} {describe_reason(doubt.reason)}")
  }

  lines
}

fn label(pipeline: Pipeline, id: StepId) -> Text {
  claim result.bytes == pipeline.steps[id].name.bytes + " (step " + signed_decimal(id + 1) + ")"

  "{pipeline.steps[id].name} (step {id + 1})"
}

fn labels(pipeline: Pipeline, ids: [StepId]) -> Text {
  ids.map(id => label(pipeline, id)).join(", ")
}

// Returns the fields that later steps rely on getting past this one.
fn fields_at_risk(pipeline: Pipeline, id: StepId) -> List<Text> {
  var fields = Set<Text>()
  for later in id + 1..pipeline.steps.size {
    for field, effect in pipeline.steps[later].effects {
      is_added_again = pipeline.steps[id + 1..later].any(step => step.effect(field).guarantees())
      if effect.is_required() and not is_added_again { fields.add(field) }
    }
  }

  fields.keys()
}

fn describe_steps(pipeline: Pipeline) -> List<Text> {
  var lines = List<Text>()
  for id, step in pipeline.steps {
    lines.push("{id + 1}. {step.name}{if step.is_uncertain() { " (uncertain)" } else { "" }}")
    for line in describe_step(step) { lines.push("     {line}") }
    if not step.may_remove_any() { continue }

    at_risk = fields_at_risk(pipeline, id).map(field => quoted(field))
    if not at_risk.is_empty() {
      lines.push("     check that it keeps what later steps need: {at_risk.join(", ")}")
    }
  }

  lines
}

// Here and below, `whole` has all of the steps' branches, and `pipeline` those that can run.
fn describe_settled(whole: Pipeline, pipeline: Pipeline) -> List<Text> {
  var lines = List<Text>()
  for id, step in pipeline.steps {
    named = whole.steps[id].named.keys()
    added = Set.of(named.filter(field => {
      step.effect(field).guarantees()
        and not whole.steps[id].effect(field).guarantees()
        and not step.settled.refuses
    }))

    lists = [
      ("finds", step.settled.found),
      ("doesn't find", step.settled.not_found),
      ("is sure to add", added),
    ]
    for (verb, listed) in lists {
      fields = named.filter(field => listed.has(field)).map(field => quoted(field))
      if not fields.is_empty() {
        lines.push("{label(pipeline, id)} {verb} {fields.join(", ")}.")
      }
    }
  }

  lines
}

// Whether a step that may add the missing field only does so on branches that are ruled out.
fn would_add(pipeline: Pipeline, id: StepId, gap: Gap) -> Bool {
  step = pipeline.steps[id]
  if step.settled.refuses { return id >= gap.step }
  if step.effect(gap.field).may_add() { return false }

  // A step that finds the field there can't add it, but may write it on a branch that's left.
  not (step.settled.found.has(gap.field) and step.effect(gap.field).may_write())
}

// Returns sentences that say why the field isn't guaranteed, and which steps could help.
fn explain_gap(whole: Pipeline, pipeline: Pipeline, gap: Gap) -> List<Text> {
  var reasons = List<Text>()
  if gap.removed_by is some(id) {
    is_certain = pipeline.steps[id].effect(gap.field).always_removes()
    reasons.push("{label(pipeline, id)} {if is_certain { "removes" } else { "may remove" }} it.")
  }

  since = gap.removed_by else 0
  for id in whole.steps_where(step => step.effect(gap.field).may_add()).filter(id => id >= since) {
    is_guaranteed = pipeline.steps[id].effect(gap.field).guarantees()
      or whole.steps[id].effect(gap.field).guarantees()
    if would_add(pipeline, id, gap) {
      reasons.push(
        "{label(pipeline, id)} would add it, but on a branch that this collection doesn't take."
      )
    } else if id < gap.step {
      reasons.push("{label(pipeline, id)} adds it on only some branches.")
    } else if id > gap.step {
      reasons.push(
        "{label(pipeline, id)} {if is_guaranteed { "adds" } else { "may add" }} it, but too late."
      )
    }
  }

  if reasons.is_empty() {
    reasons.push("It isn't a column, and no other step is known to add it.")
  }

  for id in since..gap.step {
    if pipeline.steps[id].may_write_any() {
      reasons.push("{label(pipeline, id)} is uncertain, and might add it.")
    }
  }

  reasons
}

// One problem, with any lines that explain it.
data Finding { summary: Text, details: List<Text> = [] }

// The words that a missing field's finding starts with.
fn need(pipeline: Pipeline, id: StepId, field: Text) -> Text {
  "{label(pipeline, id)} needs {quoted(field)} at line "
}

fn gap_finding(whole: Pipeline, pipeline: Pipeline, gap: Gap) -> Finding {
  claim result.summary.starts_with(need(pipeline, gap.step, gap.field))

  effect = pipeline.steps[gap.step].effect(gap.field)
  line = effect.required_at else panic("a gap is a field that's required")
  when = if effect.when_absent.is_empty() { "" } else { ", on some branches" }
  Finding {
    summary: "{need(pipeline, gap.step, gap.field)}{line}{when}.",
    details: explain_gap(whole, pipeline, gap),
  }
}

fn loss_finding(pipeline: Pipeline, loss: Loss) -> Finding {
  claim result.summary.starts_with(need(pipeline, loss.step, loss.field))

  Finding {
    summary: "{need(pipeline, loss.step, loss.field)}{loss.line}, but may have dropped it by then.",
  }
}

fn refusal(pipeline: Pipeline, id: StepId) -> Text { "{label(pipeline, id)} refuses every record." }

spec fn is_founded(pipeline: Pipeline, finding: Finding) -> Bool {
  any id in 0..pipeline.steps.size {
    (pipeline.steps[id].settled.refuses and finding.summary == refusal(pipeline, id))
      or any field: Text {
        pipeline.is_missing(id, field) and finding.summary.starts_with(need(pipeline, id, field))
      }
  }
}

fn missing_fields(whole: Pipeline, pipeline: Pipeline) -> List<Finding> {
  claim every id in 0..pipeline.steps.size {
    every field: Text {
      if pipeline.is_missing(id, field) {
        any finding in result { finding.summary.starts_with(need(pipeline, id, field)) }
      }
    }
  }

  claim every finding in result { is_founded(pipeline, finding) }

  gaps = pipeline.gaps(pipeline.given_order())
  losses = pipeline.losses()
  refusers = pipeline.refusers().filter(id => {
    not gaps.any(gap => gap.step == id) and not losses.any(loss => loss.step == id)
  })

  by_step = gaps.map(gap => (gap.step, gap_finding(whole, pipeline, gap)))
    + refusers.map(id => (id, Finding { summary: refusal(pipeline, id) }))
  prove every found in by_step { is_founded(pipeline, found.1) }
  by_step.sorted_by(found => found.0).map(found => found.1)
    + losses.map(loss => loss_finding(pipeline, loss))
}

fn likely_misspellings(pipeline: Pipeline) -> List<Finding> {
  misspellings.find(pipeline).map(found => {
    at = "{quoted(found.field)} at line {pipeline.steps[found.step].named[found.field]}"
    slip = match found.slip {
      :nothing_supplies => "looks for {at}, which nothing supplies"
      :nothing_uses => "adds {at}, which no other step uses"
    }

    // Either of the two names may be the wrong one.
    likely = match found.added_by {
      some(id) => "{quoted(found.likely)}, which {label(pipeline, id)} adds"
      none => "the column {quoted(found.likely)}"
    }

    var details: List<Text> = ["It's spelled like {likely}."]
    for id, step in pipeline.steps {
      if found.slip == :nothing_supplies and step.may_write_any() {
        details.push("{label(pipeline, id)} is uncertain, and might add it.")
      } else if found.slip == :nothing_uses
          and id != found.step
          and (step.may_read_any() or step.may_write_any()) {
        details.push("{label(pipeline, id)} is uncertain, and might use it.")
      }
    }

    Finding { summary: "{label(pipeline, found.step)} {slip}.", details }
  })
}

fn overwritten_values(pipeline: Pipeline) -> List<Finding> {
  overwrites = unread.overwrites(pipeline)
  overwrites.filter(found => not pipeline.steps[found.by].settled.refuses).map(found => {
    lost = match found.source {
      :column => "the collection's own value"
      :step(id, line) => "what {label(pipeline, id)} wrote at line {line}"
    }

    var details: List<Text> = ["Nothing has read {lost}."]
    for id in found.possible_readers {
      details.push("{label(pipeline, id)} is uncertain, and might read it.")
    }

    Finding {
      summary: "{label(pipeline, found.by)} overwrites {quoted(found.field)} at line {found.line}.",
      details,
    }
  })
}

fn finding_lines(findings: [Finding]) -> List<Text> {
  claim every finding in findings { result.has(finding.summary) }
  claim every line in result {
    line.starts_with("  ") or any finding in findings { finding.summary == line }
  }

  findings.flat_map(finding => [finding.summary] + finding.details.map(line => "  {line}"))
}

// Whether each line is the name of the order's step, with at most a comment after it.
spec fn lists_order(pipeline: Pipeline, order: [StepId], lines: [Text]) -> Bool {
  lines.size == order.size and every place, id in order {
    id < pipeline.steps.size
      and (lines[place] == pipeline.steps[id].name
        or lines[place].bytes
          == pipeline.steps[id].name.bytes + "  # moved from step " + signed_decimal(id + 1))
  }
}

// These lines can be pasted into the order's file.
fn order_lines(pipeline: Pipeline, order: [StepId]) -> List<Text> {
  claim lists_order(pipeline, order, result)

  moved = planner.moved_steps(order)
  order.map(id => {
    name = pipeline.steps[id].name
    if moved.has(id) { "{name}  # moved from step {id + 1}" } else { name }
  })
}

// Warns of each change of order that could alter the results, apart from those that close a gap.
fn side_effects(pipeline: Pipeline, gaps: [Gap], order: [StepId]) -> List<Text> {
  var lines = List<Text>()
  for place, id in order {
    for overtaken in order[place + 1..].filter(other => other < id) {
      step = pipeline.steps[id]
      other = pipeline.steps[overtaken]
      fields = planner.shared_fields(step, other).filter(field => {
        not gaps.any(gap => gap.field == field and (gap.step == id or gap.step == overtaken))
      })

      change = "{step.name} now runs before {other.name}"
      if not fields.is_empty() {
        lines.push("{change}, and both use {fields.map(field => quoted(field)).join(", ")}.")
      } else if step.is_uncertain() or other.is_uncertain() {
        lines.push(
          "{change}, and {if step.is_uncertain() { step.name } else { other.name }} is uncertain."
        )
      }
    }
  }

  lines
}

// The lines about a new order. They're all empty if the curator's order works.
data Proposal { order: List<Text> = [], warnings: List<Text> = [], why_not: List<Text> = [] }

spec fn Proposal.is_sound(self, pipeline: Pipeline) -> Bool {
  @order.size == 0 or any order: [StepId] {
    planner.works(pipeline, order) and lists_order(pipeline, order, @order)
  }
}

fn propose(whole: Pipeline, pipeline: Pipeline) -> Proposal {
  claim result.is_sound(whole)

  gaps = pipeline.gaps(pipeline.given_order())
  if gaps.is_empty() and pipeline.refusers().is_empty() { return Proposal {} }

  unsupplied = Set.of(gaps.map(gap => gap.field))
    .filter(field => not pipeline.columns.has(field) and pipeline.suppliers(field).is_empty())
  if not unsupplied.is_empty()
      and not (whole.is_one_collection and suppliers.may_supply(whole, unsupplied.keys())) {
    fields = unsupplied.map(field => quoted(field)).join(", ")
    return Proposal { why_not: ["No column or step guarantees {fields}."] }
  }

  match planner.plan(whole) {
    :order(order) => Proposal {
      order: order_lines(whole, order),
      warnings: side_effects(whole, gaps, order),
    }
    :impossible(stuck) => Proposal {
      why_not: [
        "The known requirements contradict each other, so no order meets them all.",
        match stuck.field {
          some(field) =>
            "Start with {label(pipeline, stuck.step)}, and its need for {quoted(field)}."
          none => "Start with {label(pipeline, stuck.step)}, and the records that it refuses."
        },
      ],
    }
    :gave_up => Proposal {
      why_not: ["The search was taking too long, and was stopped. An order may still exist."],
    }
  }
}

fn verdict(pipeline: Pipeline, problems: Int) -> Text {
  found = if problems == 0 {
    "No problems found."
  } else {
    "{problems.with_noun("problem")} found."
  }

  uncertain = pipeline.steps_where(step => step.is_uncertain())
  if uncertain.is_empty() { return found }
  "{found} There may be more in the uncertain steps: {labels(pipeline, uncertain)}."
}

spec fn printed_section(title: [u8], lines: [Text]) -> [u8] {
  if lines.size == 0 { return [] }
  "\n".bytes + title + "\n" + lines.flat_map(line => "  ".bytes + line.bytes + "\n")
}

fn section(title: Str, lines: [Text]) -> Text {
  claim result.bytes == printed_section(title, lines)

  if lines.is_empty() { return "" }
  var text = "\n{title}\n"
  for line in lines { text.add("  {line}\n") }
  text
}

fn Proposal.text(self) -> Text {
  claim result.bytes.starts_with(printed_section("Proposed order", @order))

  section("Proposed order", @order)
    + section("Check before you use it", @warnings)
    + section("No order is proposed", @why_not)
}

pub data Report { text: Text, problems: Int }

pub fn render(whole: Pipeline) -> Report {
  claim any settling.trace(traced, order) returned pipeline {
    identical(traced, whole)
      and order == whole.given_order()
      and (if whole.is_one_collection {
        records.loses_no_record(whole, order, pipeline)
      } else {
        identical(pipeline, whole)
      })
      and any render_traced(all, left) returned report {
        identical(all, whole) and identical(left, pipeline) and result == report
      }
  }

  narrowed = settling.trace(whole, whole.given_order())
  prove if whole.is_one_collection {
    records.loses_no_record(whole, whole.given_order(), narrowed)
  } by {
    records.tracing_loses_no_record(whole, whole.given_order(), narrowed)
  }

  render_traced(whole, narrowed)
}

fn render_traced(whole: Pipeline, pipeline: Pipeline) -> Report {
  claim result.text.bytes.contains(
    printed_section("Missing fields", finding_lines(missing_fields(whole, pipeline)))
  )
  claim any propose(_, _) returned proposal {
    proposal.is_sound(whole)
      and result.text.bytes.contains(printed_section("Proposed order", proposal.order))
  }

  claim if result.problems == 0 { runs.never_fails(pipeline, pipeline.given_order()) }

  missing = missing_fields(whole, pipeline)
  misspelled = likely_misspellings(whole)
  overwritten = overwritten_values(pipeline)
  problems = missing.size + misspelled.size + overwritten.size
  prove if problems == 0 { runs.never_fails(pipeline, pipeline.given_order()) } by {
    runs.nothing_missing_never_fails(pipeline)
  }

  findings =
    "{pipeline.steps.size.with_noun("step")}, {pipeline.columns.size.with_noun("column")}\n"
      + section("Steps", describe_steps(whole))
      + section("Settled by this collection", describe_settled(whole, pipeline))
      + section("Missing fields", finding_lines(missing))
      + section("Likely misspellings", finding_lines(misspelled))
      + section("Overwritten unread", finding_lines(overwritten))
  proposal = propose(whole, pipeline)
  text = findings + proposal.text() + "\n{verdict(whole, problems)}\n"
  prove appears_at(text.bytes, printed_section("Proposed order", proposal.order), findings.size)
  Report { text, problems }
}

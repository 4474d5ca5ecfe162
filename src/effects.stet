// Sums up what a step does to one field, over all of its paths.
import ./flow { Flow, Value, Visit }

// What the record that a step hands on may hold under the field.
pub data Endings { absent: Bool = false, original: Bool = false, written: Bool = false }

pub data Effect {
  // The line at which the step can fail for want of the field.
  required_at: Int? = none,
  // The line at which it can fail even if it's given the field, as after removing it.
  lost_at: Int? = none,
  // Whether some path writes the field, to any dictionary, if the step is given it.
  is_written: Bool = false,
  // Whether some path reads the value that the step was given.
  is_read: Bool = false,
  when_absent: Endings = Endings { absent: true },
  when_present: Endings = Endings { original: true },
}

pub fn Endings.is_empty(self) -> Bool { not (@absent or @original or @written) }
pub fn Endings.has_value(self) -> Bool { @original or @written }

pub fn Effect.is_required(self) -> Bool { @required_at is not none }
pub fn Effect.may_add(self) -> Bool { @when_absent.written }
pub fn Effect.may_write(self) -> Bool { @when_absent.written or @when_present.written }
pub fn Effect.may_remove(self) -> Bool { @when_present.absent }
pub fn Effect.always_removes(self) -> Bool { @when_present == Endings { absent: true } }

// Whether the field is there after the step, even if it wasn't before.
pub fn Effect.guarantees(self) -> Bool {
  @may_add() and not (@when_absent.absent or @may_remove() or @is_required())
}

pub fn ending(step: Flow, visit: Visit) -> Value? {
  if step.nodes[visit.node].action is :finish(dict) { visit.values[dict] } else { none }
}

fn endings(step: Flow, visits: Set<Visit>) -> Endings {
  Endings {
    absent: visits.any(visit => ending(step, visit) == :absent),
    original: visits.any(visit => ending(step, visit) == :original),
    written: visits.any(visit => ending(step, visit) == :written),
  }
}

fn fails_without(step: Flow, field: Text?, visit: Visit) -> Bool {
  step.nodes[visit.node].action is :access(access)
    and field == access.field
    and access.use is :demand | :rely
    and visit.values[access.dict] == :absent
}

spec fn is_failure(step: Flow, field: Text?, visit: Visit) -> Bool {
  visit.node < step.nodes.size
    and step.nodes[visit.node].action is :access(access)
    and access.use is :demand | :rely
    and field == access.field
    and visit.values[access.dict] == :absent
}

fn failure_line(step: Flow, field: Text?, visits: Set<Visit>) -> Int? {
  claim every visit in visits {
    if is_failure(step, field, visit) { result is not none }
  }

  for visit in visits {
    if fails_without(step, field, visit) { return step.nodes[visit.node].line }
  }

  none
}

fn is_write(step: Flow, field: Text?, visit: Visit) -> Bool {
  step.nodes[visit.node].action is :access(access) and access.is_write() and field == access.field
}

pub fn reads_original(step: Flow, field: Text?, visit: Visit) -> Bool {
  match step.nodes[visit.node].action {
    :access(access) => field == access.field
      and access.use is :demand | :look
      and visit.values[access.dict] == :original
    :look_at_all(dict) => visit.values[dict] == :original
    :nothing | :clear(_) | :merge(_) | :refuse | :mishap | :finish(_) => false
  }
}

// Finds where the step raises an exception of its own, if it never finishes without the field. One
// that only refuses some records, such as those that lack both of two fields, needs neither.
fn refusal_line(step: Flow, without: Set<Visit>, given: Set<Visit>) -> Int? {
  if not endings(step, without).is_empty() or endings(step, given).is_empty() { return none }

  // A `raise` inside a `try` has no node, and then the first line of the step stands in for it.
  refusals = without.map(visit => step.nodes[visit.node]).filter(node => node.action is :refuse)
  refusals.last()?.line else step.nodes[0].line
}

// Any line in a `try` may lead to its handler, but that's no excuse for a `raise` that it wouldn't
// catch. So this asks the same of the step when nothing else goes wrong.
fn uncaught_refusal_line(step: Flow, field: Text?) -> Int? {
  if not step.nodes.any(node => node.action is :mishap) { return none }
  lucky = step.without_mishaps()
  without = lucky.visits_from(flow.entry(:absent), field)
  refusal_line(lucky, without, lucky.visits_from(flow.entry(:original), field))
}

// Whether the step always raises or fails an assert without the field, even if no read of it fails.
pub fn insists_on(step: Flow, field: Text?) -> Bool {
  checks = step.with_uses(access => if access.use is :demand | :rely { :look } else { access.use })
  effect_on(checks, field).is_required()
}

// Whether the path's last visit hands on a record that lacks the field.
pub spec fn ends_without(step: Flow, path: [Visit]) -> Bool {
  last = path[path.size - 1]
  last.node < step.nodes.size
    and step.nodes[last.node].action is :finish(dict)
    and last.values[dict] == :absent
}

pub spec fn ends_in_failure(step: Flow, field: Text?, path: [Visit]) -> Bool {
  is_failure(step, field, path[path.size - 1])
}

spec fn writes(step: Flow, field: Text?, visit: Visit) -> Bool {
  visit.node < step.nodes.size
    and step.nodes[visit.node].action is :access(access)
    and access.use == :write
    and field == access.field
}

// Whether the path's last visit hands on a record.
pub spec fn finishes(step: Flow, path: [Visit]) -> Bool {
  last = path[path.size - 1]
  last.node < step.nodes.size and step.nodes[last.node].action is :finish(_)
}

pub spec fn ends_with(step: Flow, path: [Visit]) -> Bool {
  finishes(step, path) and not ends_without(step, path)
}

proof fn stays_absent(step: Flow, field: Text?, path: [Visit]) {
  require step.is_path(field, flow.entry(:absent), path)
  require every visit in path { not writes(step, field, visit) }
  claim every dict in 0..flow.max_dicts { path[path.size - 1].values[dict] == :absent }

  if path.size > 1 { stays_absent(step, field, path[..path.size - 1]) }
}

// Whether the effect owns up to the worst that any path does to the field: handing on a record
// without it, or failing for want of it. It also has to own up to handing it on.
pub spec fn Effect.covers(self, step: Flow, field: Text?) -> Bool {
  opaque

  every path: [Visit] {
    if_absent = step.is_path(field, flow.entry(:absent), path)
    if_present = step.is_path(field, flow.entry(:original), path)
    (if if_absent and ends_without(step, path) { @when_absent.absent })
      and (if if_absent and ends_in_failure(step, field, path) { @required_at is not none })
      and (if if_present and ends_without(step, path) { @when_present.absent })
      and (if if_present and ends_in_failure(step, field, path) { @lost_at is not none })
      and (if if_absent and ends_with(step, path) { @when_absent.has_value() })
      and (if if_present and ends_with(step, path) { @when_present.has_value() })
  }
}

// One search, with a field of none, does for all the fields that the step doesn't name.
pub proof fn covers_unnamed_fields(effect: Effect, step: Flow, field: Text) {
  require not step.names(field), effect.covers(step, none)
  claim effect.covers(step, field)
}

// A field of none stands for any that the step doesn't name.
pub fn effect_on(step: Flow, field: Text?) -> Effect {
  // Some branches aren't enough: every way through the step writes a field that it guarantees.
  claim every path: [Visit] {
    if result.guarantees()
        and step.is_path(field, flow.entry(:absent), path)
        and finishes(step, path) {
      any visit in path { writes(step, field, visit) }
    }
  } by {
    if step.is_path(field, flow.entry(:absent), path)
        and every visit in path { not writes(step, field, visit) } {
      stays_absent(step, field, path)
    }
  }

  // No path leaves out a field that's guaranteed, or loses one that's said to be kept.
  claim every path: [Visit] {
    if step.is_path(field, flow.entry(:absent), path) and ends_without(step, path) {
      not result.guarantees()
    }
  }

  claim every path: [Visit] {
    if step.is_path(field, flow.entry(:original), path) and ends_without(step, path) {
      result.may_remove() and not result.guarantees()
    }
  }

  // Nor is anything guaranteed by a graph that may be following the wrong dictionary.
  claim if step.is_mixed_up { not result.guarantees() }

  // If any path can fail for want of the field, it's required.
  claim every path: [Visit] {
    if step.is_path(field, flow.entry(:absent), path)
        and is_failure(step, field, path[path.size - 1]) {
      result.is_required()
    }
  }

  // This is what the proofs about a whole pipeline rest on.
  claim result.covers(step, field)

  without = step.visits_from(flow.entry(:absent), field)
  given = step.visits_from(flow.entry(:original), field)
  var when_absent = endings(step, without)
  if step.is_mixed_up and when_absent.written { when_absent.absent = true }
  Effect {
    required_at: failure_line(step, field, without)
      else refusal_line(step, without, given)
      else uncaught_refusal_line(step, field),
    lost_at: failure_line(step, field, given),
    is_written: given.any(visit => is_write(step, field, visit)),
    is_read: given.any(visit => reads_original(step, field, visit)),
    when_absent,
    when_present: endings(step, given),
  }
}

// Finds values that are overwritten before anything could have read them.
import ./effects { Effect }
import ./flow { Flow, Visit }
import ./pipeline { Pipeline, StepId }
import ./steps { Step }

// What becomes of a value within the step that writes it. Of its paths' fates, the last one here
// counts.
pub type Fate =
  | dropped        // It's removed, or never written at all.
  | replaced(Int)  // It's replaced at this line.
  | handed_on
  | read

table rank(fate: Fate) -> Int {
  :dropped     => 0
  :replaced(_) => 1
  :handed_on   => 2
  :read        => 3
}

// A default is only written if the step isn't given the field, and a cleaned value only if it is.
pub data Write {
  line: Int,
  when_absent: Fate = :dropped,
  when_present: Fate = :dropped,
  // Whether the step may hand it on in place of a value that it was given.
  replaces_given: Bool = false,
}

// What a record may be like, as to one field, when a step's turn comes.
data Presence { may_lack: Bool, may_have: Bool }

fn Presence.after(self, effect: Effect) -> Presence {
  may_have = (@may_lack and effect.may_add())
    or (@may_have and (effect.when_present.original or effect.when_present.written))
  may_lack = (@may_lack and effect.when_absent.absent) or (@may_have and effect.may_remove())

  // If no record gets past the step, the later ones are still worth checking.
  Presence { may_lack: may_lack or not may_have, may_have }
}

fn Write.fate(self, given: Presence) -> Fate {
  if not given.may_have { return @when_absent }
  if not given.may_lack { return @when_present }
  if rank(@when_absent) > rank(@when_present) { @when_absent } else { @when_present }
}

fn written_dict(step: Flow, field: Text, visit: Visit) -> flow.Dict? {
  :access(access) = step.nodes[visit.node].action else return none
  if access.is_write() and access.field == field { access.dict } else { none }
}

// Whether a merge pours the record over some defaults, as {"a": 0, **record} does.
fn merges_record(step: Flow, node: Size, source: flow.Dict) -> Bool {
  step.visits_from(flow.entry(:original), none)
    .any(visit => visit.node == node and visit.values[source] == :original)
}

// Whether the dictionary got its value from another that still has it, and goes nowhere from here.
fn is_scratch_copy(step: Flow, field: Text, visit: Visit, dict: flow.Dict) -> Bool {
  if dict == 0 or visit.values.count(value => value == :original) == 1 { return false }
  not step.visits_from(visit, field).any(later => match step.nodes[later.node].action {
    :finish(handed_on) => handed_on == dict
    :merge(merge) => merge.source == dict
    else => false
  })
}

fn replaces_original(step: Flow, field: Text, visit: Visit) -> Bool {
  match step.nodes[visit.node].action {
    :access(_) => written_dict(step, field, visit) is some(dict)
      and visit.values[dict] == :original
      and not is_scratch_copy(step, field, visit, dict)
    :merge(merge) => visit.values[merge.target] == :original
      and visit.values[merge.source] == :written
      and not merges_record(step, visit.node, merge.source)
      and not is_scratch_copy(step, field, visit, merge.target)
    // The step leaves its record behind, for a new one with another value.
    :finish(dict) => visit.values[0] == :original and visit.values[dict] == :written
    :nothing | :look_at_all(_) | :clear(_) | :refuse | :mishap => false
  }
}

// Returns the visits that come straight after a write, with the value that it wrote as the
// original.
fn visits_after(step: Flow, field: Text, write: Visit) -> List<Visit> {
  dict = written_dict(step, field, write) else panic("only writes were kept")
  var values = write.values
  for edit value in values {
    if value == :original { value = :written }
  }

  values[dict] = :original
  step.nodes[write.node].next.map(node => Visit { node, values })
}

// Maps each visit that can follow one of the starts to those that come straight before it.
fn predecessors(step: Flow, field: Text, starts: [Visit]) -> Map<Visit, List<Visit>> {
  var before = Map.of(starts, start => (start, List<Visit>())), pending = before.keys()
  while pending.pop() is some(visit) {
    values = step.nodes[visit.node].action.apply(field, visit.values) else continue
    for node in step.nodes[visit.node].next {
      following = Visit { node, values }
      if not before.has(following) { pending.push(following) }
      before.get_or_insert(following, []).push(visit)
    }
  }

  before
}

// Maps each visit from which a path leads to a goal to the earliest node that has such a goal.
fn leading_to(before: Map<Visit, List<Visit>>, is_goal: fn(Visit) -> Bool) -> Map<Visit, Size> {
  var found = Map<Visit, Size>()
  for goal in before.keys().filter(visit => is_goal(visit)).sorted_by(visit => visit.node) {
    var pending: List<Visit> = [goal]
    while pending.pop() is some(visit) {
      if found.has(visit) { continue }
      found[visit] = goal.node
      pending.extend(before[visit])
    }
  }

  found
}

// What may become of a value from each visit on. An unrolled loop has thousands of writes with
// much the same future, so it's worked out once for them all.
data Future {
  read: Map<Visit, Size>,
  handed_on: Map<Visit, Size>,
  finished: Map<Visit, Size>,
  replaced: Map<Visit, Size>,
}

fn Future.of(step: Flow, field: Text, starts: [Visit]) -> Future {
  before = predecessors(step, field, starts)
  Future {
    read: leading_to(before, visit => effects.reads_original(step, field, visit)),
    handed_on: leading_to(before, visit => effects.ending(step, visit) == :original),
    finished: leading_to(before, visit => effects.ending(step, visit) is not none),
    replaced: leading_to(before, visit => replaces_original(step, field, visit)),
  }
}

// Takes the visits that come straight after one write.
fn Future.fate(self, step: Flow, after: [Visit]) -> Fate {
  if after.any(visit => @read.has(visit)) { return :read }
  if after.any(visit => @handed_on.has(visit)) { return :handed_on }
  if not after.any(visit => @finished.has(visit)) { return :dropped }
  node = after.filter_map(visit => @replaced.get(visit)).min() else return :dropped
  :replaced(step.nodes[node].line)
}

pub fn writes_of(step: Flow, field: Text) -> List<Write> {
  var writes = Map<Size, Write>()
  for given in [flow.Value.absent, :original] {
    reached = step.visits_from(flow.entry(given), field)
      .filter(visit => written_dict(step, field, visit) is not none)
      .keys()
    future = Future.of(step, field, reached.flat_map(visit => visits_after(step, field, visit)))
    for node, visits in reached.group_by(visit => visit.node) {
      edit write = writes.get_or_insert(node, Write { line: step.nodes[node].line })
      after = visits.flat_map(visit => visits_after(step, field, visit))
      if given == :absent {
        write.when_absent = future.fate(step, after)
      } else {
        write.when_present = future.fate(step, after)
        write.replaces_given = after.any(visit => future.handed_on.has(visit))
      }
    }
  }

  writes.values()
}

pub type Source = column | step(StepId, line: Int)

pub data Overwrite {
  field: Text,
  source: Source,
  by: StepId,
  line: Int,
  // The uncertain steps in between that may have read the value without naming it.
  possible_readers: List<StepId> = [],
}

// Only a read that's spelled out counts in an uncertain step. Otherwise one that trims every value
// would hide each column that's overwritten later.
fn is_known_to_read(step: Step, field: Str) -> Bool {
  step.effect(field).is_read and (step.named.has(field) or not step.is_uncertain())
}

fn possible_readers(pipeline: Pipeline, source: Source, by: StepId) -> List<StepId> {
  first = if source is :step(id, _) { id } else { 0 }
  pipeline
    .steps_where(
      step => step.may_read_any() or (step.is_uncertain() and step.effect_on_others.is_read)
    )
    .filter(id => first <= id <= by)
}

// Whether no step that's given the value, up to the one before `end`, is known to read it.
spec fn is_unread_before(pipeline: Pipeline, field: Text, source: Source, end: Int) -> Bool {
  first = if source is :step(id, _) { id + 1 } else { 0 }
  first <= end and every id, step in pipeline.steps {
    if first <= id < end and (step.doubts.size == 0 or step.named.has(field)) {
      not (step.effects.get(field) else step.effect_on_others).is_read
    }
  }
}

fn overwrites_of(pipeline: Pipeline, field: Text) -> List<Overwrite> {
  claim every overwrite in result {
    is_unread_before(pipeline, overwrite.field, overwrite.source, overwrite.by + 1)
  }

  var found = List<Overwrite>(), unread = List<Source>()
  is_column = pipeline.columns.has(field)
  var presence = Presence { may_lack: not is_column, may_have: is_column }
  if is_column { unread.push(:column) }

  for id, step in pipeline.steps {
    invariant every source in unread { is_unread_before(pipeline, field, source, id) }

    effect = step.effect(field)
    writes = step.writes.get(field) else []
    if is_known_to_read(step, field) { unread.clear() }

    // A step that only sometimes replaces a value is correcting it, and one that removes it means
    // to.
    if not effect.when_present.original {
      if effect.when_present.written {
        line = writes.filter(write => write.replaces_given).map(write => write.line).min()
          else panic("a written value comes from a write")
        for source in unread { found.push(Overwrite { field, source, by: id, line }) }
      }

      unread.clear()
    }

    for write in writes {
      source: Source = :step(id, write.line)
      match write.fate(presence) {
        :replaced(line) => found.push_unique(Overwrite { field, source, by: id, line })
        :handed_on => unread.push_unique(source)
        :dropped | :read => {}
      }
    }

    presence = presence.after(effect)
  }

  for edit overwrite in found {
    overwrite.possible_readers = possible_readers(pipeline, overwrite.source, overwrite.by)
  }

  found
}

pub fn overwrites(pipeline: Pipeline) -> List<Overwrite> {
  // The curator is never told that a value goes unread when a later step reads it in time.
  claim every overwrite in result {
    is_unread_before(pipeline, overwrite.field, overwrite.source, overwrite.by + 1)
  }

  var fields = Set<Text>()
  for step in pipeline.steps { fields.extend(step.named.keys()) }
  fields.keys().flat_map(field => overwrites_of(pipeline, field)).sorted_by(found => found.by)
}

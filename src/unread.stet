// Finds values that are overwritten before anything could have read them.
import ./effects
import ./flow { Flow, Visit }
import ./pipeline { Pipeline, StepId }
import ./steps { Step }

// A write whose value no path through its step reads.
pub data UnreadWrite {
  line: Int,
  // Where the step itself replaces the value, or none if the value may be handed on.
  replaced_at: Int?,
}

// Returns the visits that can follow a write, with the value that it wrote as the original.
fn visits_after(step: Flow, field: Text, writes: [Visit], dict: flow.Dict) -> Set<Visit> {
  var visits = Set<Visit>()
  for write in writes {
    var values = write.values
    for edit value in values {
      if value == :original { value = :written }
    }

    values[dict] = :original
    for node in step.nodes[write.node].next {
      visits.add_all(step.visits_from(Visit { node, values }, field))
    }
  }

  visits
}

fn written_dict(step: Flow, field: Text, visit: Visit) -> flow.Dict? {
  :access(access) = step.nodes[visit.node].action else return none
  if access.use == :write and access.field == field { access.dict } else { none }
}

pub fn unread_writes(step: Flow, field: Text) -> List<UnreadWrite> {
  var writes_at = Map<Size, List<Visit>>()
  for start in [flow.entry(:absent), flow.entry(:original)] {
    for visit in step.visits_from(start, field) {
      if written_dict(step, field, visit) is not none {
        writes_at.get_or_insert(visit.node, []).push(visit)
      }
    }
  }

  var unread = List<UnreadWrite>()
  for node, writes in writes_at {
    dict = written_dict(step, field, writes[0]) else panic("only writes were kept")
    after = visits_after(step, field, writes, dict)
    endings = effects.endings(step, after)
    if endings.is_empty() or after.any(visit => effects.reads_original(step, field, visit)) {
      continue
    }

    line = step.nodes[node].line
    if endings.original {
      unread.push_unique(UnreadWrite { line, replaced_at: none })
    } else if after.keys().first_where(visit => replaces_original(step, field, visit))
        is some(visit) {
      unread.push_unique(UnreadWrite { line, replaced_at: step.nodes[visit.node].line })
    }
  }

  unread
}

fn replaces_original(step: Flow, field: Text, visit: Visit) -> Bool {
  written_dict(step, field, visit) is some(dict) and visit.values[dict] == :original
}

pub type Source = column | step(StepId, line: Int)

pub data Overwrite {
  field: Text,
  source: Source,
  by: StepId,
  line: Int,
  // The uncertain steps in between that may have read the value without naming it.
  possible_readers: List<StepId> = [],
}

// Only a read that's spelled out counts in an uncertain step. Otherwise one that trims every value
// would hide each column that's overwritten later.
fn is_known_to_read(step: Step, field: Str) -> Bool {
  step.effect(field).is_read and (step.named.has(field) or not step.is_uncertain())
}

fn possible_readers(pipeline: Pipeline, source: Source, by: StepId) -> List<StepId> {
  first = if source is :step(id, _) { id } else { 0 }
  pipeline
    .steps_where(
      step => step.may_read_any() or (step.is_uncertain() and step.effect_on_others.is_read)
    )
    .filter(id => first <= id <= by)
}

fn overwrites_of(pipeline: Pipeline, field: Text) -> List<Overwrite> {
  var found = List<Overwrite>(), unread = List<Source>()
  var is_guaranteed = pipeline.columns.has(field), is_possible = is_guaranteed
  if is_guaranteed { unread.push(:column) }

  for id, step in pipeline.steps {
    effect = step.effect(field)
    if is_known_to_read(step, field) { unread.clear() }

    // A step that only sometimes replaces a value is correcting it, and one that removes it means
    // to.
    if not effect.when_present.original {
      if effect.when_present.written {
        line = effect.replaced_at else panic("a written value comes from a write")
        for source in unread { found.push(Overwrite { field, source, by: id, line }) }
      }

      unread.clear()
    }

    // A default is only written if the field may be absent, and a cleaned value if it may be there.
    may_write =
      (effect.may_add() and not is_guaranteed) or (effect.when_present.written and is_possible)
    if may_write {
      for write in step.unread_writes.get(field) else [] {
        source: Source = :step(id, write.line)
        if write.replaced_at is some(line) {
          found.push(Overwrite { field, source, by: id, line })
        } else {
          unread.push(source)
        }
      }
    }

    is_guaranteed = effect.guarantees() or (is_guaranteed and not effect.may_remove())
    is_possible = effect.may_add() or (is_possible and not effect.always_removes())
  }

  for edit overwrite in found {
    overwrite.possible_readers = possible_readers(pipeline, overwrite.source, overwrite.by)
  }

  found
}

pub fn overwrites(pipeline: Pipeline) -> List<Overwrite> {
  var fields = Set<Text>()
  for step in pipeline.steps { fields.extend(step.named.keys()) }
  fields.keys().flat_map(field => overwrites_of(pipeline, field)).sorted_by(found => found.by)
}

// Carries what's known of one collection's fields from step to step, and narrows each step by it.
import ./branches
import ./knowledge { Knowledge }
import ./pipeline { Pipeline, StepId }
import ./steps { Step }

pub fn at_start(pipeline: Pipeline, field: Str) -> Knowledge {
  if pipeline.columns.has(field) { :there } else { :absent }
}

// What's known of the field after the first `count` steps, which have been narrowed.
pub spec fn knowledge_after(
  traced: Pipeline,
  order: [StepId],
  count: Int,
  field: Text,
) -> Knowledge {
  if count <= 0 { return at_start(traced, field) }
  if count > order.size or order[count - 1] >= traced.steps.size { return :unknown }
  traced.steps[order[count - 1]].leaves(field, knowledge_after(traced, order, count - 1, field))
}

fn known_after(traced: Pipeline, order: [StepId], count: Size, field: Text) -> Knowledge {
  claim result == knowledge_after(traced, order, count, field)

  var known = at_start(traced, field)
  for place in 0..count { known = traced.steps[order[place]].leaves(field, known) }
  known
}

// Returns what's known of the fields that the step at this place tests.
fn known_at(traced: Pipeline, order: [StepId], place: Size) -> Map<Text, Knowledge> {
  claim every field, state in result { state == knowledge_after(traced, order, place, field) }

  var known = Map<Text, Knowledge>()
  for field in traced.steps[order[place]].tested {
    known[field] = known_after(traced, order, place, field)
  }

  known
}

// Whether the step at this place has only lost branches by what's known at its turn.
pub spec fn is_traced_at(whole: Pipeline, order: [StepId], traced: Pipeline, place: Int) -> Bool {
  0 <= place < order.size
    and order[place] < whole.steps.size
    and order[place] < traced.steps.size
    and any known: Map<Text, Knowledge> {
      branches.is_fair(whole.steps[order[place]].flow, traced.steps[order[place]].flow, known)
        and every field, state in known { state == knowledge_after(traced, order, place, field) }
    }
}

pub spec fn is_traced(whole: Pipeline, order: [StepId], traced: Pipeline) -> Bool {
  identical(traced.columns, whole.columns)
    and traced.steps.size == whole.steps.size
    and every place in 0..order.size { is_traced_at(whole, order, traced, place) }
}

spec fn agree_before(one: Pipeline, other: Pipeline, order: [StepId], count: Int) -> Bool {
  identical(one.columns, other.columns)
    and one.steps.size == other.steps.size
    and count <= order.size
    and every place in 0..count {
      order[place] < one.steps.size
        and identical(one.steps[order[place]], other.steps[order[place]])
    }
}

proof fn later_steps_teach_nothing(one: Pipeline, other: Pipeline, order: [StepId], count: Int) {
  require agree_before(one, other, order, count)
  claim every field: Text {
    knowledge_after(one, order, count, field) == knowledge_after(other, order, count, field)
  }

  if count > 0 { later_steps_teach_nothing(one, other, order, count - 1) }
}

proof fn stays_traced(
  whole: Pipeline,
  order: [StepId],
  one: Pipeline,
  other: Pipeline,
  place: Int,
) {
  require agree_before(one, other, order, place + 1), is_traced_at(whole, order, one, place)
  claim is_traced_at(whole, order, other, place)

  later_steps_teach_nothing(one, other, order, place)
}

// Returns the pipeline with each step as it runs in this order. The steps keep their ids.
pub fn trace(pipeline: Pipeline, order: [StepId]) -> Pipeline {
  proved require every place, id in order {
    every earlier in 0..place { order[earlier] != id }
  }

  claim if pipeline.is_one_collection {
    is_traced(pipeline, order, result)
  } else {
    identical(result, pipeline)
  }

  if not pipeline.is_one_collection { return pipeline }
  var traced = copy pipeline
  for place, id in order {
    invariant every earlier in 0..place { is_traced_at(pipeline, order, traced, earlier) }

    spec before = traced
    known = known_at(traced, order, place)
    traced.steps[id] = pipeline.steps[id].narrowed(known)
    proof later_steps_teach_nothing(before, traced, order, place)
    prove every earlier in 0..place { is_traced_at(pipeline, order, traced, earlier) } by {
      stays_traced(pipeline, order, before, traced, earlier)
    }
  }

  traced
}

// A step is given much the same fields in most orders, so a search keeps each one that it narrows.
pub data Memo { narrowed: Map<(StepId, List<Knowledge>), Step> = Map() }

// Does what `trace` does for one collection.
pub fn Memo.trace(edit self, pipeline: Pipeline, order: [StepId]) -> Pipeline {
  var traced = copy pipeline
  for place, id in order {
    known = known_at(traced, order, place)
    if known.is_empty() { continue }
    traced.steps[id] =
      @narrowed.get_or_insert_by((id, known.values()), () => pipeline.steps[id].narrowed(known))
  }

  traced
}

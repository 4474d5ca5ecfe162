// Carries what's known of one collection's fields from step to step, and narrows each step by it.
import ./knowledge { Knowledge }
import ./pipeline { Pipeline, StepId }
import ./steps { Step }

pub fn at_start(pipeline: Pipeline, field: Str) -> Knowledge {
  if pipeline.columns.has(field) { :there } else { :absent }
}

// Returns what's known of the field after the first `count` steps, which have been narrowed.
fn known_after(traced: Pipeline, order: [StepId], count: Size, field: Text) -> Knowledge {
  var known = at_start(traced, field)
  for place in 0..count { known = traced.steps[order[place]].leaves(field, known) }
  known
}

// A step is given much the same fields in most orders, so a search keeps each one that it narrows.
pub data Memo { narrowed: Map<(StepId, List<Knowledge>), Step> = Map() }

pub fn Memo.trace(edit self, pipeline: Pipeline, order: [StepId]) -> Pipeline {
  var traced = copy pipeline
  for place, id in order {
    step = pipeline.steps[id]
    if not pipeline.is_one_collection or step.tested.is_empty() { continue }
    known = Map.of(step.tested, field => (field, known_after(traced, order, place, field)))
    traced.steps[id] = @narrowed.get_or_insert_by((id, known.values()), () => step.narrowed(known))
  }

  traced
}

// Returns the pipeline with each step as it runs in this order. The steps keep their ids.
pub fn trace(pipeline: Pipeline, order: [StepId]) -> Pipeline {
  var memo = Memo {}
  memo.trace(pipeline, order)
}

// Joins the proofs about one step's graph to those about an order of steps. Nothing here is built.
//
// A run follows one field of one record. It's a path through each of the order's first few steps,
// where each is given what the one before handed on. It knows nothing of effects or guarantees.
import ./effects
import ./flow { Flow, Visit }
import ./pipeline { Pipeline, StepId }

pub data Run { field: Text, paths: List<List<Visit>> }

// Whether the record has the field when the turn comes of the step at this place.
pub spec fn Run.has_field_at(self, pipeline: Pipeline, order: [StepId], place: Int) -> Bool {
  if place <= 0 { return pipeline.columns.has(@field) }
  place <= @paths.size
    and place <= order.size
    and order[place - 1] < pipeline.steps.size
    and @paths[place - 1].size > 0
    and not effects.ends_without(pipeline.steps[order[place - 1]].flow, @paths[place - 1])
}

// Whether a record can go this way. Its last path may stop anywhere.
pub spec fn Run.is_possible(self, pipeline: Pipeline, order: [StepId]) -> Bool {
  0 < @paths.size <= order.size and every place, path in @paths {
    order[place] < pipeline.steps.size
      and pipeline.steps[order[place]].flow.is_path(
        @field,
        flow.entry(if @has_field_at(pipeline, order, place) { :original } else { :absent }),
        path,
      )
      and (place == @paths.size - 1 or effects.finishes(pipeline.steps[order[place]].flow, path))
  }
}

// Whether a record can go this way, until the step at this place fails for want of the field.
pub spec fn Run.fails_at(self, pipeline: Pipeline, order: [StepId], place: Int) -> Bool {
  @is_possible(pipeline, order)
    and place == @paths.size - 1
    and effects.ends_in_failure(pipeline.steps[order[place]].flow, @field, @paths[place])
}

// A field that's treated as guaranteed is there, whichever branches the earlier steps took.
pub proof fn sure_fields_arrive(pipeline: Pipeline, order: [StepId], run: Run, place: Int) {
  require run.is_possible(pipeline, order), 0 <= place < run.paths.size
  claim if pipeline.is_sure_after(order, place, run.field) {
    run.has_field_at(pipeline, order, place)
  }

  if place > 0 {
    sure_fields_arrive(pipeline, order, run, place - 1)
    step = pipeline.steps[order[place - 1]]

    // This is the join: the step before did no worse than its effect says.
    prove step.effect(run.field).covers(step.flow, run.field)
  }
}

// Every failure is foreseen: either as a gap, or as a field that the step itself may have dropped.
pub proof fn failures_are_foreseen(pipeline: Pipeline, order: [StepId], run: Run, place: Int) {
  require run.fails_at(pipeline, order, place)
  claim if run.has_field_at(pipeline, order, place) {
    pipeline.drops(order[place], run.field)
  } else {
    pipeline.lacks(order, place, run.field)
  }

  sure_fields_arrive(pipeline, order, run, place)
}

// Whether no record can reach a step without a field for want of which that step then fails.
pub spec fn never_starves(pipeline: Pipeline, order: [StepId]) -> Bool {
  every run: Run {
    place = run.paths.size - 1
    if run.fails_at(pipeline, order, place) { run.has_field_at(pipeline, order, place) }
  }
}

pub proof fn met_needs_never_starve(pipeline: Pipeline, order: [StepId]) {
  require pipeline.meets_needs(order)
  claim never_starves(pipeline, order)

  prove every run: Run {
    if run.fails_at(pipeline, order, run.paths.size - 1) {
      run.has_field_at(pipeline, order, run.paths.size - 1)
    }
  } by {
    failures_are_foreseen(pipeline, order, run, run.paths.size - 1)
  }
}

// Whether no record can make any step fail for want of a field.
pub spec fn never_fails(pipeline: Pipeline, order: [StepId]) -> Bool {
  every run: Run { not run.fails_at(pipeline, order, run.paths.size - 1) }
}

pub proof fn nothing_missing_never_fails(pipeline: Pipeline) {
  require every id in 0..pipeline.steps.size {
    every field: Text { not pipeline.is_missing(id, field) }
  }

  claim never_fails(pipeline, pipeline.given_order())

  prove every run: Run {
    not run.fails_at(pipeline, pipeline.given_order(), run.paths.size - 1)
  } by {
    if run.fails_at(pipeline, pipeline.given_order(), run.paths.size - 1) {
      failures_are_foreseen(pipeline, pipeline.given_order(), run, run.paths.size - 1)
    }
  }
}

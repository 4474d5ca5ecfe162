// Proves that a branch is only ruled out if no record that starts with exactly the columns can take
// it. Nothing here is built.
//
// A run follows one field, and so may take either branch of a test of another. A whole record is a
// run for each field, all of which go the same way.
import ./branches
import ./flow { Value, Visit }
import ./pipeline { Pipeline, StepId }
import ./runs { Run }
import ./settling

spec fn go_together(one: Run, other: Run) -> Bool {
  one.paths.size == other.paths.size and every place, path in one.paths {
    path.size == other.paths[place].size
      and every at in 0..path.size { path[at].node == other.paths[place][at].node }
  }
}

spec fn is_record(whole: Pipeline, order: [StepId], record: [Run]) -> Bool {
  (every run in record { run.is_possible(whole, order) })
    and (every one in record {
      every other in record { go_together(one, other) }
    })
    and every step in whole.steps {
      every field: Text {
        if step.flow.names(field) {
          any run in record { run.field == field }
        }
      }
    }
}

// Whether each record that can get anywhere in the whole steps can go the same way in the narrowed
// ones.
pub spec fn loses_no_record(whole: Pipeline, order: [StepId], traced: Pipeline) -> Bool {
  opaque

  every record: [Run] {
    if is_record(whole, order, record) {
      every run in record { run.is_possible(traced, order) }
    }
  }
}

spec fn given_at(whole: Pipeline, order: [StepId], run: Run, place: Int) -> Value {
  if run.has_field_at(whole, order, place) { :original } else { :absent }
}

// Whether the first `count` visits of the run's path at this place are on branches that are left.
spec fn is_left(
  whole: Pipeline,
  order: [StepId],
  traced: Pipeline,
  run: Run,
  place: Int,
  count: Int,
) -> Bool {
  0 <= place < run.paths.size
    and place < order.size
    and order[place] < traced.steps.size
    and 0 < count <= run.paths[place].size
    and traced.steps[order[place]].flow.is_path(
      run.field,
      flow.entry(given_at(whole, order, run, place)),
      run.paths[place][..count],
    )
}

spec fn is_left_before(
  whole: Pipeline,
  order: [StepId],
  traced: Pipeline,
  run: Run,
  end: Int,
) -> Bool {
  end <= run.paths.size and end <= order.size and every place in 0..end {
    order[place] < traced.steps.size
      and traced.steps[order[place]].flow.is_path(
        run.field,
        flow.entry(given_at(whole, order, run, place)),
        run.paths[place],
      )
  }
}

spec fn is_as_known(
  whole: Pipeline,
  order: [StepId],
  traced: Pipeline,
  run: Run,
  place: Int,
) -> Bool {
  settling.knowledge_after(traced, order, place, run.field)
    .allows(given_at(whole, order, run, place))
}

// What's known of a field is true, as long as its run has kept to the branches that are left.
proof fn knowledge_is_true(
  whole: Pipeline,
  order: [StepId],
  traced: Pipeline,
  run: Run,
  place: Int,
) {
  require settling.is_traced(whole, order, traced), run.is_possible(whole, order)
  require 0 <= place < run.paths.size, is_left_before(whole, order, traced, run, place)
  claim is_as_known(whole, order, traced, run, place)

  if place > 0 {
    knowledge_is_true(whole, order, traced, run, place - 1)
    step = traced.steps[order[place - 1]]
    prove step.effect(run.field).covers(step.flow, run.field)
  }
}

proof fn passed_test_isnt_cut(
  whole: Pipeline,
  order: [StepId],
  traced: Pipeline,
  place: Int,
  field: Text,
  given: Value,
  path: [Visit],
) {
  require settling.is_traced_at(whole, order, traced, place)
  require settling.knowledge_after(traced, order, place, field).allows(given)
  require traced.steps[order[place]].flow.is_path(field, flow.entry(given), path)

  spec step = whole.steps[order[place]].flow
  spec last = path[path.size - 1]
  claim if branches.is_test_of(step, last.node, field)
      and step.nodes[last.node].action.apply(field, last.values) is not none {
    traced.steps[order[place]].flow.nodes[last.node].next == step.nodes[last.node].next
  }
}

// A record can't get past a cut, since the run of the field that's tested there can't.
proof fn stays_inside_step(
  whole: Pipeline,
  order: [StepId],
  traced: Pipeline,
  record: [Run],
  run: Run,
  place: Int,
  count: Int,
) {
  require settling.is_traced_at(whole, order, traced, place), is_record(whole, order, record)
  require record.has(run), 0 <= place < run.paths.size, 0 < count <= run.paths[place].size
  require every other in record { is_as_known(whole, order, traced, other, place) }
  claim is_left(whole, order, traced, run, place, count)
  decreases count

  if count > 1 {
    prove every other in record { is_left(whole, order, traced, other, place, count - 1) } by {
      stays_inside_step(whole, order, traced, record, other, place, count - 1)
    }

    step = whole.steps[order[place]].flow
    left = traced.steps[order[place]].flow
    node = run.paths[place][count - 2].node
    prove every other in record {
      other.paths[place][count - 2].node == node
        and step.leads_to(other.field, other.paths[place][count - 2], other.paths[place][count - 1])
    }

    prove every other in record {
      if branches.is_test_of(step, node, other.field) {
        left.nodes[node].next == step.nodes[node].next
      }
    } by {
      passed_test_isnt_cut(
        whole,
        order,
        traced,
        place,
        other.field,
        given_at(whole, order, other, place),
        other.paths[place][..count - 1],
      )
    }

    prove if step.nodes[node].action is :access(access) { step.names(access.field) }
  }
}

proof fn stays_inside_steps(
  whole: Pipeline,
  order: [StepId],
  traced: Pipeline,
  record: [Run],
  run: Run,
  end: Int,
) {
  require settling.is_traced(whole, order, traced), is_record(whole, order, record)
  require record.has(run), 0 <= end <= run.paths.size
  claim is_left_before(whole, order, traced, run, end)
  decreases end

  if end > 0 {
    stays_inside_steps(whole, order, traced, record, run, end - 1)
    prove every other in record { is_as_known(whole, order, traced, other, end - 1) } by {
      stays_inside_steps(whole, order, traced, record, other, end - 1)
      knowledge_is_true(whole, order, traced, other, end - 1)
    }

    stays_inside_step(whole, order, traced, record, run, end - 1, run.paths[end - 1].size)
  }
}

proof fn is_still_possible(
  whole: Pipeline,
  order: [StepId],
  traced: Pipeline,
  record: [Run],
  run: Run,
) {
  require settling.is_traced(whole, order, traced), is_record(whole, order, record), record.has(run)
  claim run.is_possible(traced, order)

  stays_inside_steps(whole, order, traced, record, run, run.paths.size)
}

pub proof fn tracing_loses_no_record(whole: Pipeline, order: [StepId], traced: Pipeline) {
  require settling.is_traced(whole, order, traced)
  claim loses_no_record(whole, order, traced)

  prove every record: [Run] {
    every run: Run {
      if is_record(whole, order, record) and record.has(run) { run.is_possible(traced, order) }
    }
  } by {
    is_still_possible(whole, order, traced, record, run)
  }
}

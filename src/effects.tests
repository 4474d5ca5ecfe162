import ./flow { Access, Action, Merge, Node, Use }

fn on_x(use: Use) -> Action { :access(Access { use, dict: 0, field: "x" }) }

// Builds a step that takes one of the branches. The actions' lines count up from 1.
fn one_of(branches: [List<Action>]) -> Flow {
  var nodes: List<Node> = [Node { action: :nothing, line: 0, next: [] }]
  for branch in branches {
    var previous = 0
    for action in branch {
      at = nodes.size
      nodes[previous].next.push(at)
      nodes.push(Node { action, line: at, next: [] })
      previous = at
    }
  }

  Flow { nodes }
}

fn effect_on_x(branches: [List<Action>]) -> Effect { effect_on(one_of(branches), "x") }

test "a field is guaranteed only if every branch writes it" {
  expect effect_on_x([[on_x(:write), :finish(0)], [on_x(:write), :finish(0)]]).guarantees()
  sometimes = effect_on_x([[on_x(:write), :finish(0)], [:finish(0)]])
  expect sometimes.may_add() and not sometimes.guarantees()
}

test "a branch that raises hands on no record" {
  expect effect_on_x([[on_x(:write), :finish(0)], [:refuse]]).guarantees()
  expect not effect_on_x([[on_x(:write), :refuse]]).guarantees()
}

test "a default is guaranteed, and keeps the value that's there" {
  effect = effect_on_x([[on_x(:not_found), on_x(:write), :finish(0)], [on_x(:found), :finish(0)]])
  expect effect.guarantees() and effect.when_present == Endings { original: true }
}

test "a read is a requirement unless a write or a test comes first" {
  expect effect_on_x([[:finish(0)], [on_x(:demand), :finish(0)]]).required_at == 2
  expect not effect_on_x([[on_x(:write), on_x(:demand), :finish(0)]]).is_required()
  tested = effect_on_x([[on_x(:found), on_x(:demand), :finish(0)], [on_x(:not_found), :finish(0)]])
  expect tested.is_read and not tested.is_required()
}

test "a field is required if the step always raises without it" {
  expect not effect_on_x([[on_x(:not_found), :refuse], [:finish(0)]]).is_required()
  expect effect_on_x([[:refuse], [on_x(:found), :finish(0)]]).required_at == 1
  expect not effect_on_x([[:refuse], [:finish(0)]]).is_required()
}

test "only the dictionary that's handed on counts" {
  copied: Action = :merge(Merge { source: 0, target: 1 })
  expect effect_on_x([[copied, on_x(:remove), :finish(1)]]) == Effect {}
  expect effect_on_x([[copied, on_x(:remove), :finish(0)]]).may_remove()
  expect effect_on(one_of([[:finish(1)]]), none).may_remove()
}

test "a note remembers whether the field was there, and is no write" {
  noted: Action = :access(Access { use: :note(0), dict: 1, field: "x" })
  relied_on: Action = :access(Access { use: :rely, dict: 1, field: "x" })
  effect = effect_on_x([[noted, on_x(:remove), relied_on, :finish(0)]])
  expect effect.required_at == 3 and effect.lost_at is none and not effect.is_read

  replaced: Action = :access(Access { use: :write, dict: 1, field: "x", fork: :held })
  expect effect_on_x([[noted, replaced, relied_on, :finish(0)]]) == Effect {}
}

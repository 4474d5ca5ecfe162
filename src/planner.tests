import random
import ./flow { Access, Flow, Node }
import ./python { Function }
import ./samples

// Returns the steps' names in the order that's proposed.
fn proposal(columns: Str, bodies: [Str]) -> Text {
  sample = samples.of(columns, bodies)
  match plan(sample) {
    :order(order) => order.map(id => sample.steps[id].name).join("")
    :impossible(gap) => "stuck on {gap.field}"
    :gave_up => "gave up"
  }
}

test "a supplier goes before, and a remover after" {
  expect proposal("", ["f(r['x'])", "r['x'] = 1"]) == "ba"
  expect proposal("x", ["del r['x']", "f(r['x'])"]) == "ba"
  expect proposal("x", ["return \{}", "f(r['x'])"]) == "ba"
  expect proposal("x", ["r['y'] = r.pop('x')", "f(r['x'], r['y'])", "r['x'] = 1"]) == "acb"
}

test "a step that only may add a field is no supplier" {
  expect proposal("", ["f(r['x'])", "if c: r['x'] = 1"]) == "stuck on x"
}

test "needs may contradict each other" {
  expect proposal("", ["r['x'] = r['y']", "r['y'] = r['x']"]).starts_with("stuck")
  expect proposal("x", ["del r['x']", "del r['x']"]) == "stuck on x"
}

test "one step that's out of place is the one that moves" {
  use = "f(r['x'])"
  expect proposal("", [use, use, use, "pass", "r['x'] = 1"]) == "eabcd"
  expect proposal("", [use, "pass", "r['z'] = 1", "r['y'] = r['z']", "r['x'] = r['y']"]) == "bcdea"
  expect moved_steps([1, 2, 3, 4, 0]) == [0] and moved_steps([4, 0, 1, 2, 3]) == [4]
}

test "steps that share a field keep their order, and so do uncertain ones" {
  expect proposal("n", ["r['n'] = r['x'] + r['n']", "f(r['n'])", "r['x'] = 1", "pass"]) == "cabd"
  expect proposal("", ["r[k] = 1", "f(r['x'])", "r['x'] = 1"]) == "acb"
}

type Field = x | y | z
type Use = needs | adds | may_add | removes | takes

fn step_of(uses: Map<Text, Use>) -> Step {
  var nodes = List<Node>()
  for field, use in uses {
    accesses: List<flow.Use> = match use {
      :needs => [:demand]
      :adds | :may_add => [:write]
      :removes => [:remove]
      :takes => [:demand, :remove]
    }

    if use == :may_add {
      nodes.push(Node { action: :nothing, line: 1, next: [nodes.size + 1, nodes.size + 2] })
    }

    for access in accesses {
      action: flow.Action = :access(Access { use: access, dict: 0, field })
      nodes.push(Node { action, line: 1, next: [nodes.size + 1] })
    }
  }

  nodes.push(Node { action: :finish(0), line: 1, next: [] })
  Step.of("step", Function { flow: Flow { nodes }, doubts: [] })
}

fn pipeline_of(columns: Set<Text>, uses: [Map<Text, Use>]) -> Pipeline {
  Pipeline { columns, steps: uses.map(step => step_of(step)) }
}

// The model: returns the record's fields after a step, or none if the step fails.
fn run_step(record: Set<Text>, step: Map<Text, Use>) -> Set<Text>? {
  var after = copy record
  for field, use in step {
    if use is :needs | :takes and not record.has(field) { return none }
    if use is :adds { after.add(field) }
    if use is :removes | :takes { after.swap_remove(field) }
  }

  after
}

fn some_order_works(record: Set<Text>, left: [Map<Text, Use>]) -> Bool {
  for at, step in left {
    after = run_step(record, step) else continue
    if some_order_works(after, copy left[..at] + copy left[at + 1..]) { return true }
  }

  left.is_empty()
}

fn expect_works(columns: Set<Text>, uses: [Map<Text, Use>], order: [StepId]) {
  expect order.sorted() == List.filled_by(uses.size, id => id)
  var record = copy columns
  for id in order {
    record = run_step(record, uses[id]) else panic("step {id} fails")
  }
}

test "an order is found whenever trying them all finds one" (seed: u32) {
  var rng = random.new(seed)
  for _ in 0..20 {
    columns = Set.of(Field.all.filter(_ => rng.below(2) == 0).map(field => "{field.name}"))
    uses = List.filled_by(1 + rng.below(7), _ => {
      named = Field.all.filter(_ => rng.below(2) == 0)
      Map.of(named, field => ("{field.name}", Use.all[rng.below(Use.all.size)]))
    })

    match plan(pipeline_of(columns, uses)) {
      :order(order) => expect_works(columns, uses, order)
      :impossible(_) => expect not some_order_works(columns, uses)
      :gave_up => panic("a small search gave up")
    }
  }
}

// Makes steps that work in some order, and shuffles them.
fn shuffled_steps(seed: Int, count: Size, fields: Int) -> List<Map<Text, Use>> {
  var rng = random.new(seed), record = Set<Text>(), uses = List<Map<Text, Use>>()
  for _ in 0..count {
    var step = Map<Text, Use>()
    for _ in 0..3 {
      field = "f{rng.below(fields)}"
      step[field] = if not record.has(field) {
        :adds
      } else if rng.below(5) == 0 {
        :takes
      } else {
        :needs
      }
    }

    record = run_step(record, step) else panic("it only needs what's there")
    uses.push(step)
  }

  rng.shuffle(edit uses)
  uses
}

test "dozens of shuffled steps are put in order" {
  set_time_limit(120s)
  uses = shuffled_steps(each(0..10), 60, each(10, 30, 60))
  :order(order) = plan(pipeline_of(Set(), uses)) else panic("no order was found")
  expect_works(Set(), uses, order)
}

test "a search that runs out of tries doesn't say that there's no order" {
  expect plan(samples.of("x", ["del r['x']", "del r['x']"]), dead_ends: 0) == :gave_up
}

test "nor does one that runs out of time" {
  set_time_limit(120s)

  // Each look at the clock takes this long, so time runs out at different stages of the search.
  tick = each(50, 100, 1000)
  for micros in 0..=50_000 by tick { Clock.monotonic_micros.answer_next(micros) }
  expect plan(pipeline_of(Set(), shuffled_steps(0, 400, 25)), time: 50ms) == :gave_up
}

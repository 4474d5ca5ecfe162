import random
import ./flow { Access, Flow, Node }
import ./python { Function }
import ./samples

// Returns the steps' names in the order that's proposed.
fn proposal(columns: Str, bodies: [Str]) -> Text { proposal_for(samples.of(columns, bodies)) }

fn proposal_for(sample: Pipeline) -> Text {
  match plan(sample) {
    :order(order) => order.map(id => sample.steps[id].name).join("")
    :impossible(need) => "stuck on {need.field else "a refusal"}"
    :gave_up => "gave up"
  }
}

test "a supplier goes before, and a remover after" {
  expect proposal("", ["f(r['x'])", "r['x'] = 1"]) == "ba"
  expect proposal("x", ["del r['x']", "f(r['x'])"]) == "ba"
  expect proposal("x", ["return \{}", "f(r['x'])"]) == "ba"
  expect proposal("x", ["r['y'] = r.pop('x')", "f(r['x'], r['y'])", "r['x'] = 1"]) == "acb"
}

test "a step that only may add a field is no supplier" {
  expect proposal("", ["f(r['x'])", "if c: r['x'] = 1"]) == "stuck on x"
}

test "needs may contradict each other" {
  expect proposal("", ["r['x'] = r['y']", "r['y'] = r['x']"]).starts_with("stuck")
  expect proposal("x", ["del r['x']", "del r['x']"]) == "stuck on x"
}

test "one step that's out of place is the one that moves" {
  use = "f(r['x'])"
  expect proposal("", [use, use, use, "pass", "r['x'] = 1"]) == "eabcd"
  expect proposal("", [use, "pass", "r['z'] = 1", "r['y'] = r['z']", "r['x'] = r['y']"]) == "bcdea"
  expect moved_steps([1, 2, 3, 4, 0]) == [0] and moved_steps([4, 0, 1, 2, 3]) == [4]
}

test "steps that share a field keep their order, and so do uncertain ones" {
  expect proposal("n", ["r['n'] = r['x'] + r['n']", "f(r['n'])", "r['x'] = 1", "pass"]) == "cabd"
  expect proposal("", ["r[k] = 1", "f(r['x'])", "r['x'] = 1"]) == "acb"
}

test "a default stays behind the real value, whatever else the step that needs it writes" {
  use = each("f(r['x'])", "r['x'] += 1", "r['y'] = r['x']")
  expect proposal("", [use, "if c: r['x'] = r['y'] = 1", "r.setdefault('x', 0)"]) == "bca"
}

test "a gap is closed in a way that keeps two steps that write a field in order" {
  expect proposal("x", ["r.pop('x', 0)\nr['y'] = 1", "r['y'] = r['x']", "r['x'] = 1"]) == "acb"
}

type Field = x | y | z
type Use = needs | adds | may_add | removes | takes

fn step_of(uses: Map<Text, Use>) -> Step {
  var nodes = List<Node>()
  for field, use in uses {
    accesses: List<flow.Use> = match use {
      :needs => [:demand]
      :adds | :may_add => [:write]
      :removes => [:remove]
      :takes => [:demand, :remove]
    }

    if use == :may_add {
      nodes.push(Node { action: :nothing, line: 1, next: [nodes.size + 1, nodes.size + 2] })
    }

    for access in accesses {
      action: flow.Action = :access(Access { use: access, dict: 0, field })
      nodes.push(Node { action, line: 1, next: [nodes.size + 1] })
    }
  }

  nodes.push(Node { action: :finish(0), line: 1, next: [] })
  Step.of("step", Function { flow: Flow { nodes }, doubts: [] })
}

fn pipeline_of(columns: Set<Text>, uses: [Map<Text, Use>]) -> Pipeline {
  Pipeline { columns, steps: uses.map(step => step_of(step)) }
}

// The model: returns the record's fields after a step, or none if the step fails.
fn run_step(record: Set<Text>, step: Map<Text, Use>) -> Set<Text>? {
  var after = copy record
  for field, use in step {
    if use is :needs | :takes and not record.has(field) { return none }
    if use is :adds { after.add(field) }
    if use is :removes | :takes { after.swap_remove(field) }
  }

  after
}

fn some_order_works(record: Set<Text>, left: [Map<Text, Use>]) -> Bool {
  for at, step in left {
    after = run_step(record, step) else continue
    if some_order_works(after, copy left[..at] + copy left[at + 1..]) { return true }
  }

  left.is_empty()
}

fn expect_works(columns: Set<Text>, uses: [Map<Text, Use>], order: [StepId]) {
  expect order.sorted() == List.filled_by(uses.size, id => id)
  var record = copy columns
  for id in order {
    record = run_step(record, uses[id]) else panic("step {id} fails")
  }
}

test "an order is found whenever trying them all finds one" (seed: u32) {
  var rng = random.new(seed)
  for _ in 0..20 {
    columns = Set.of(Field.all.filter(_ => rng.below(2) == 0).map(field => "{field.name}"))
    uses = List.filled_by(1 + rng.below(7), _ => {
      named = Field.all.filter(_ => rng.below(2) == 0)
      Map.of(named, field => ("{field.name}", Use.all[rng.below(Use.all.size)]))
    })

    match plan(pipeline_of(columns, uses)) {
      :order(order) => expect_works(columns, uses, order)
      :impossible(_) => expect not some_order_works(columns, uses)
      :gave_up => panic("a small search gave up")
    }
  }
}

// Makes steps that work in some order, and shuffles them.
fn shuffled_steps(seed: Int, count: Size, fields: Int) -> List<Map<Text, Use>> {
  var rng = random.new(seed), record = Set<Text>(), uses = List<Map<Text, Use>>()
  for _ in 0..count {
    var step = Map<Text, Use>()
    for _ in 0..3 {
      field = "f{rng.below(fields)}"
      step[field] = if not record.has(field) {
        :adds
      } else if rng.below(5) == 0 {
        :takes
      } else {
        :needs
      }
    }

    record = run_step(record, step) else panic("it only needs what's there")
    uses.push(step)
  }

  rng.shuffle(edit uses)
  uses
}

test "dozens of shuffled steps are put in order" {
  set_time_limit(120s)
  uses = shuffled_steps(each(0..10), 60, each(10, 30, 60))
  :order(order) = plan(pipeline_of(Set(), uses)) else panic("no order was found")
  expect_works(Set(), uses, order)
}

test "a search that runs out of tries doesn't say that there's no order" {
  expect plan(samples.of("x", ["del r['x']", "del r['x']"]), dead_ends: 0) == :gave_up
}

test "nor does one that runs out of time" {
  set_time_limit(120s)

  // Each look at the clock takes this long, so time runs out at different stages of the search.
  tick = each(50, 100, 1000)
  for micros in 0..=50_000 by tick { Clock.monotonic_micros.answer_next(micros) }
  expect plan(pipeline_of(Set(), shuffled_steps(0, 400, 25)), time: 50ms) == :gave_up
}

// Returns what's proposed as the time runs out later and later, up to the plan that's finished.
fn proposals_cut_short(sample: Pipeline) -> List<Text> {
  finished = proposal_for(sample)
  var proposals = List<Text>()
  while proposals.last() != finished {
    for _ in 0..=proposals.size { Clock.monotonic_micros.answer_next(0) }
    Clock.monotonic_micros.answer_next(max_time.micros())
    proposals.push(proposal_for(sample))
  }

  _ = Clock.monotonic_micros()  // The last search may have ended before its time ran out.
  proposals.dedup()
  proposals
}

test "an order that's yet to be compared with putting steps off is only kept for one collection" {
  bodies = ["f(r['x'])", "pass", "r['z'] = 1", "r['y'] = r['z']", "r['x'] = r['y']"]
  if each(false, true) {
    expect proposals_cut_short(samples.collection("", bodies)) == ["gave up", "cdeab", "bcdea"]
  } else {
    expect proposals_cut_short(samples.of("", bodies)) == ["gave up", "bcdea"]
  }
}

test "an order is kept if there's no time to undo its swaps" {
  bodies = ["r.pop('x', 0)\nr['y'] = 1", "r['y'] = r['x']", "r['x'] = 1"]
  sample = Pipeline { ..samples.of("x", bodies), is_one_collection: each(false, true) }
  expect proposals_cut_short(sample) == ["gave up", "bac", "acb"]
}

fn settled_proposal(columns: Str, bodies: [Str]) -> Text {
  proposal_for(samples.collection(columns, bodies))
}

test "a move can make another step a supplier" {
  use = "f(r['x'])"
  from_y = "if 'y' in r: r['x'] = 1"
  expect settled_proposal("", [from_y, "r['y'] = 1", use]) == "bac"
  expect settled_proposal("", [use, from_y, "if 'z' in r: r['y'] = 1", "r['z'] = 1"]) == "dcba"
  expect settled_proposal("y", [each("del r['y']", "del r[k]"), from_y, use]) == "bac"
}

test "a move can rule out the branch that unsettles a step's other tests" {
  rename = "if 'z' in r: del r[k]\nif 'y' in r: r['x'] = 1"
  expect settled_proposal("y z", [rename, "del r['z']", "f(r['x'])"]) == "bac"
}

test "a step that refuses every record has a need" {
  check = "if 'x' not in r and 'y' not in r: raise ValueError"
  expect settled_proposal("", [check, "r['y'] = 1"]) == "ba"
  expect settled_proposal("", [check, "r['z'] = 1"]) == "stuck on a refusal"
}

test "a branch is only ruled out if its field can't be supplied" {
  use = "if 'y' in r: f(r['x'])\nr['w'] = 1"
  expect settled_proposal("", ["r['y'] = 1", use, "if 'z' in r: r['x'] = 1", "r['z'] = 1"])
    == "adcb"
  expect settled_proposal("", ["r['y'] = 1", use, "r['x'] = r['w']"]) == "bac"
}

test "a move mustn't make a step drop a field that it needs" {
  dropping = "f(r['x'])\nif 'y' in r: f(r.pop('z'), r['z'])"
  expect settled_proposal("z", [dropping, "r['x'] = r['y'] = 1"]) == "stuck on z"
  expect settled_proposal("y z", [dropping, "r['x'] = r['y'] = 1"]) == "ba"
}

// K, L and M are fields.
const made_up_lines: List<Text> = [
  "r[K] = 1",
  "r[K]",
  "r[K] = r[L]",
  "r[K] += 1",
  "r.pop(K, 0)",
  "r.setdefault(K)",
  "if c: r[K] = 1",
  "if K in r: r[L] = 1",
  "if K in r: r[L] = r.pop(K)",
  "if K in r: r[L] = r[M]",
  "if K not in r: r[L] = 1",
  "if K in r and L in r: r[M] = 1",
  "if K in r: r.pop(L, 0)",
  "if K not in r: r[L]",
  "if r.get(K): r[L]",
  "if K not in r: return",
  "if K in r: return \{L: 1}",
  "if K not in r and L not in r: raise ValueError",
  "if K in r: raise ValueError",
  "assert K in r",
  "r[k] = 1",
  "del r[k]",
  "if K not in r: r[k] = 1",
  "if K in r: del r[k]",
  "try: r[L] = r[K]\nexcept KeyError: r[M] = 1",
  "try: r[L] = int(r.get(K))\nexcept TypeError: pass",
]

fn made_up_body(edit rng: random.Rng) -> Text {
  var lines = List<Text>()
  for _ in 0..=rng.below(2) {
    var line = made_up_lines[rng.below(made_up_lines.size)].replace("KeyError", "#")
    for slot in ["K", "L", "M"] { line = line.replace(slot, "'f{rng.below(4)}'") }
    lines.push(line.replace("#", "KeyError"))
  }

  lines.join("\n")
}

fn works_when_traced(sample: Pipeline, order: [StepId], edit memo: Memo) -> Bool {
  traced = memo.trace(sample, order)
  if not traced.gaps(order).is_empty() or not traced.refusers().is_empty() { return false }
  given = memo.trace(sample, sample.given_order()).losses().map(loss => (loss.step, loss.field))
  traced.losses().all(loss => not order.has(loss.step) or given.has((loss.step, loss.field)))
}

fn can_be_finished(sample: Pipeline, start: List<StepId>, edit memo: Memo) -> Bool {
  if not works_when_traced(sample, start, edit memo) { return false }
  left = sample.given_order().filter(id => not start.has(id))
  left.is_empty() or left.any(id => can_be_finished(sample, start + [id], edit memo))
}

test "for one collection too, an order is found whenever trying them all finds one" (seed: u32) {
  set_time_limit(120s)
  var rng = random.new(seed)
  for _ in 0..5 {
    bodies = List.filled_by(2 + rng.below(5), _ => made_up_body(edit rng))
    sample = samples.collection(["", "f0", "f0 f1"][rng.below(3)], bodies.map(body => body[..]))
    var memo = Memo {}
    match plan(sample) {
      :order(order) => expect works_when_traced(sample, order, edit memo)
      :impossible(_) => expect not can_be_finished(sample, [], edit memo)
      :gave_up => panic("a small search gave up")
    }
  }
}

// Whether some order that starts this way works, and has each of these pairs in the given order.
fn can_keep(sample: Pipeline, start: List<StepId>, pairs: [Pair], edit memo: Memo) -> Bool {
  if not works_when_traced(sample, start, edit memo) { return false }
  left = sample.given_order().filter(id => not start.has(id))
  ready = left.filter(id => not pairs.any(pair => pair.second == id and left.has(pair.first)))
  left.is_empty() or ready.any(id => can_keep(sample, start + [id], pairs, edit memo))
}

// Each line comes with whether it may write K. L is a field that it needs.
const writing_lines: List<(Text, Bool)> = [
  ("r[K] = 1", true),
  ("r[K] = r[L]", true),
  ("r[K] += 1", true),
  ("if c: r[K] = 1", true),
  ("r.setdefault(K, 1)", true),
  ("r[L]", false),
  ("r.pop(L, 0)", false),
]

test "steps that may write the same field only swap if the needs leave no other way" (seed: u32) {
  set_time_limit(120s)
  var rng = random.new(seed), bodies = List<Text>(), written = List<Set<Text>>()
  for _ in 0..3 + rng.below(4) {
    // The lines of one step have no field in common.
    var fields: List<Text> = ["'w'", "'x'", "'y'", "'z'"], body = "", writes = Set<Text>()
    rng.shuffle(edit fields)
    for at in 0..=rng.below(2) {
      (line, is_write) = writing_lines[rng.below(writing_lines.size)]
      body.add("{line.replace("K", fields[at]).replace("L", fields[at + 2])}\n")
      if is_write { writes.add(fields[at]) }
    }

    bodies.push(body)
    written.push(writes)
  }

  sample = Pipeline {
    ..samples.of("w", bodies.map(body => body[..])),
    is_one_collection: each(false, true),
  }

  :order(order) = plan(sample) else return
  var kept = List<Pair>(), swapped = List<Pair>(), memo = Memo {}
  for place, one in order {
    for other in order[place + 1..].filter(other => written[one].has_any(written[other])) {
      edit pairs = if one < other { kept } else { swapped }
      pairs.push(Pair { first: min(one, other), second: max(one, other) })
    }
  }

  for pair in swapped { expect not can_keep(sample, [], kept + [pair], edit memo) }
}

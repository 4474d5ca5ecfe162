// Searches for an order in which every known requirement is met.
//
// It starts from the curator's order. While that has a gap, it adds a rule that would close it, and
// goes back to try another if the rules contradict each other. Any order that works follows one of
// the rules on offer for each gap, so the search misses none. For one collection, that includes
// the rules that would change a settled test.
import runtime
import ./causes { Trial, Way }
import ./deciders { Deciders }
import ./knowledge { Unseen }
import ./pipeline { Gap, Loss, Pipeline, StepId }
import ./precedence { Pair, Precedence, Style }
import ./records
import ./runs
import ./settling { Memo }
import ./steps { Step }

// With removals the problem is NP-hard, and the other findings shouldn't wait on it for hours.
const max_dead_ends = 10_000

// With hundreds of steps that fight over the same fields, even a few dead ends take too long.
const max_time = 30s

// Undoing a swap takes a search of its own, and an order that's badly shuffled has thousands.
const max_retries = 25

// A step's need for a field. With none, it's for a record that the step won't refuse.
pub data Need { step: StepId, field: Text? }

pub type Plan =
  | order(List<StepId>)
  | impossible(Need)  // No order works. This is the first need that couldn't be met.
  | gave_up

// The search watches its own time, since a task that the runtime stops prints a stack trace.
data Deadline { cpu_micros: Int }
type OutOfTime {}

// Where the runtime doesn't count CPU time, as in a test, the clock stands in for it.
fn cpu_micros() -> Int { runtime.read(:cpu_micros) else Clock.monotonic_micros() }

fn Deadline.check(self) {
  if cpu_micros() >= @cpu_micros { fail OutOfTime {} }
}

// Returns the fields that make the order of two steps matter: one changes it, and the other uses
// it.
pub fn shared_fields(one: Step, other: Step) -> List<Text> {
  var fields = List<Text>()
  for field in one.named.keys() + other.named.keys() {
    if (one.changes(field) and other.touches(field))
        or (other.changes(field) and one.touches(field)) {
      fields.push_unique(field)
    }
  }

  fields
}

// Why two steps should keep the curator's order if they can, most important first.
type Tie =
  // A default has to stay behind the step that finds the real value, or the step that's missing the
  // field would be given the default.
  | both_may_supply
  | both_may_write
  // A step that tidies a name has to stay ahead of the one that looks it up, though either order
  // meets their requirements.
  | shared_field
  | uncertain

fn tie_between(one: Step, other: Step, missing: Set<Text>) -> Tie? {
  shared = shared_fields(one, other)
  written =
    shared.filter(field => one.effect(field).may_write() and other.effect(field).may_write())
  added = written.filter(field => one.effect(field).may_add() and other.effect(field).may_add())
  if added.any(field => missing.has(field)) { return :both_may_supply }
  if not written.is_empty() { return :both_may_write }
  if not shared.is_empty() { return :shared_field }
  if one.is_uncertain() or other.is_uncertain() { :uncertain } else { none }
}

// The pairs of steps that have each kind of tie.
type Ties { pairs: List<List<Pair>> }

fn Ties.of(pipeline: Pipeline, deadline: Deadline) -> Ties {
  missing = Set.of(pipeline.gaps(pipeline.given_order()).map(gap => gap.field))
  var pairs = List.filled(Tie.all.size, List<Pair>())
  for second, later in pipeline.steps {
    deadline.check()
    for first in reverse 0..second {
      tie = tie_between(pipeline.steps[first], later, missing) else continue
      pairs[Int(tie)].push(Pair { first, second })
    }
  }

  Ties { pairs }
}

// Returns the pairs whose ties matter at least as much as this one, most important first.
fn Ties.down_to(self, weakest: Tie, style: Style) -> List<Pair> {
  @pairs[..Int(weakest) + 1].flat_map(pairs => match style {
    :bring_forward => copy pairs
    :put_off => pairs.sorted_by(pair => (-pair.first, pair.second))
  })
}

// Returns the pairs that put each step with tests ahead of the uncertain steps that unsettle them.
fn tests_first(pipeline: Pipeline) -> List<Pair> {
  testers = pipeline.steps_where(step => not step.tested.is_empty() and step.unseen() == Unseen {})
  pipeline
    .steps_where(step => step.unseen() != Unseen {})
    .flat_map(second => testers.map(first => Pair { first, second }))
}

// Returns the fewest steps that have to be moved to turn the curator's order into this one.
pub fn moved_steps(order: [StepId]) -> List<StepId> {
  // The longest run of steps that are still in the curator's order, among those that end at each
  // place.
  var run_sizes = List<Int>()
  for place, id in order {
    var longest = 0
    for earlier in 0..place {
      if order[earlier] < id { longest = max(longest, run_sizes[earlier]) }
    }

    run_sizes.push(longest + 1)
  }

  var moved = List<StepId>(), wanted = run_sizes.max() else 0
  for place, id in reverse order {
    if run_sizes[place] == wanted { wanted -= 1 } else { moved.push(id) }
  }

  moved.reversed()
}

// What a search for one collection has to know.
data Collection {
  deciders: List<Deciders>,
  // An order may keep the losses that the curator's has, but mustn't add any.
  losses: List<Loss>,
  // Whether to try ruling out a branch that needs or removes a field.
  may_dodge: Bool = false,
}

fn Collection.of(pipeline: Pipeline) -> Collection {
  Collection {
    deciders: pipeline.steps.map(step => Deciders.of(step)),
    losses: settling.trace(pipeline, pipeline.given_order()).losses(),
  }
}

// What all the searches for one proposal have in common.
data Brief {
  pipeline: read Pipeline,
  // The searches go by this alone to tell whether they're for one collection.
  collection: Collection?,
  ties: Ties,
  deadline: Deadline,
}

fn Brief.of(pipeline: Pipeline, time: Duration) -> Brief {
  claim if succeeds {
    identical(result.pipeline, pipeline)
      and (result.collection is not none) == pipeline.is_one_collection
  }

  deadline = Deadline { cpu_micros: cpu_micros() + time.micros() }
  collection: Collection? = if pipeline.is_one_collection { Collection.of(pipeline) } else { none }
  Brief { pipeline, collection, ties: Ties.of(pipeline, deadline), deadline }
}

// One search, and what it has learned so far.
type Search {
  style: Style,
  // The pairs to keep in order where the rules allow it, most important first.
  preferred: List<Pair>,
  memo: Memo = Memo {},
  dead_ends_left: Int = 0,
  // How often each need couldn't be met, in this attempt and earlier ones.
  failures: Map<Need, Int> = Map(),
}

// A need that an order doesn't meet, and each way to meet it that the rules still allow.
data Fault { need: Need, ways: List<Way> }

fn Fault.new(step: StepId, field: Text?, ways: [Way], rules: Precedence) -> Fault {
  // A remover is allowed before the step, as it's there now. So two pairs can't make a cycle.
  Fault {
    need: Need { step, field },
    ways: ways.filter(way => way.pairs.all(pair => rules.allows(pair))),
  }
}

// A fault with few ways to mend it, or one that has often failed, shows a dead end soonest.
fn Search.ease(self, fault: Fault) -> F64 {
  ways = fault.ways.size
  if ways <= 1 { return F64(ways - 2) }
  F64(ways) / F64(1 + (@failures.get(fault.need) else 0))
}

fn Search.arrange(self, brief: Brief, rules: Precedence) -> List<StepId> {
  claim if succeeds { is_permutation(result, brief.pipeline.given_order()) }

  brief.deadline.check()
  var with_ties = copy rules
  for at, pair in @preferred {
    if at % 1000 == 999 { brief.deadline.check() }  // There may be millions.
    if with_ties.allows(pair) { with_ties.add(pair) }
  }

  with_ties.arrange(@style, brief.pipeline.given_order())
}

// Returns each way to close the gap by moving its step, its remover or one of the suppliers.
fn repairs(gap: Gap, suppliers: [StepId]) -> List<Way> {
  var ways = List<Way>()
  if gap.removed_by is some(remover) {
    ways.push(Way { pairs: [Pair { first: gap.step, second: remover }] })
  }

  for supplier in suppliers {
    var pairs: List<Pair> = [Pair { first: supplier, second: gap.step }]
    if gap.removed_by is some(remover) { pairs.push(Pair { first: remover, second: supplier }) }
    ways.push(Way { pairs })
  }

  ways
}

fn is_kept(order: [StepId], pair: Pair) -> Bool {
  order.first_where(id => id == pair.first or id == pair.second) == pair.first
}

fn follows(order: [StepId], way: Way) -> Bool { way.pairs.all(pair => is_kept(order, pair)) }

fn Collection.repairs(self, trial: Trial, gap: Gap) -> List<Way> {
  var ways = repairs(gap, trial.suppliers(gap.field)).filter(way => not follows(trial.order, way))
  ways.append(trial.ways_to_enable(gap))
  if gap.removed_by is some(remover) {
    ways.append(
      trial.ways_to_avoid(remover, gap.field).filter(way => @may_dodge or not way.is_hiding)
    )
  }

  // A step that's given more may supply itself.
  may_add = trial.whole.steps[gap.step].effect(gap.field).is_written
  ways.append(
    trial.ways_to_avoid(gap.step, gap.field)
      .filter(way => @may_dodge or (may_add and not way.is_hiding))
  )
  Set.of(ways).keys()
}

// Returns the needs that aren't met, apart from gaps.
fn Collection.other_needs(self, traced: Pipeline) -> List<Need> {
  new_losses = traced.losses().filter(loss => {
    not @losses.any(known => known.step == loss.step and known.field == loss.field)
  })

  traced.refusers().map(step => Need { step, field: none })
    + new_losses.map(loss => Need { step: loss.step, field: loss.field })
}

fn Search.faults(edit self, brief: Brief, rules: Precedence, order: [StepId]) -> List<Fault> {
  claim if succeeds and result.size == 0 and brief.collection is none {
    brief.pipeline.meets_needs(order)
  }

  pipeline = brief.pipeline
  collection = brief.collection else return pipeline.gaps(order)
    .map(gap => Fault(gap.step, gap.field, repairs(gap, pipeline.suppliers(gap.field)), rules))

  traced = @memo.trace(pipeline, order)
  trial = Trial { whole: pipeline, deciders: collection.deciders, order, traced }
  var faults = List<Fault>()
  for gap in traced.gaps(order) {
    brief.deadline.check()
    faults.push(Fault(gap.step, gap.field, collection.repairs(trial, gap), rules))
  }

  for need in collection.other_needs(traced) {
    brief.deadline.check()
    faults.push(Fault(need.step, need.field, trial.ways_to_avoid(need.step, need.field), rules))
  }

  faults
}

// The way that moves the fewest steps is tried first. For one collection, a way may hide a field or
// take more rules to work, and those come after the others. Of those that take more, the best is
// the one that lets the most tests find their fields.
fn Search.rank(
  edit self,
  brief: Brief,
  rules: Precedence,
  need: Need,
  way: Way,
) -> (Bool, Bool, Int, Int) {
  order = @arrange(brief, with_repair(rules, way.pairs))
  var is_unmet = false, progress = 0
  if brief.collection is some(collection) {
    traced = @memo.trace(brief.pipeline, order)
    is_unmet = collection.other_needs(traced).has(need)
      or traced.gaps(order).any(gap => gap.step == need.step and need.field == gap.field)
    if is_unmet { progress = traced.steps.sum(step => step.settled.found.size) }
  }

  (way.is_hiding, is_unmet, -progress, moved_steps(order).size)
}

fn with_repair(rules: Precedence, way: [Pair]) -> Precedence {
  var repaired = copy rules
  for pair in way { repaired.add(pair) }
  repaired
}

// An order for one collection is checked afresh at the end, so less is claimed of it here.
spec fn Brief.is_answer(self, order: [StepId]) -> Bool {
  is_permutation(order, @pipeline.given_order())
    and (@collection is not none or @pipeline.meets_needs(order))
}

fn Search.run(edit self, brief: Brief, rules: Precedence) -> Plan {
  claim if succeeds and result is :order(found) { brief.is_answer(found) }

  order = @arrange(brief, rules)

  faults = @faults(brief, rules, order)
  fault = faults.min_by(fault => @ease(fault)) else return :order(order)
  var ways = fault.ways
  if ways.is_empty() {
    if @dead_ends_left == 0 { return :gave_up }
    @dead_ends_left -= 1
    @failures.increment(fault.need)
    return :impossible(fault.need)
  }

  if ways.size > 1 {
    ways = ways
      .map(way => (@rank(brief, rules, fault.need, way), way))
      .sorted_by(ranked => ranked.0)
      .map(ranked => ranked.1)
  }

  var stuck_on: Need? = none, left = copy rules
  for way in ways {
    if not way.pairs.all(pair => left.allows(pair)) { continue }
    outcome = @run(brief, with_repair(left, way.pairs))
    :impossible(cause) = outcome else return outcome
    if stuck_on is none { stuck_on = cause }

    // Settled tests offer many ways, whose searches would otherwise repeat each other.
    if brief.collection is not none and way.pairs is [pair] {
      left.add(Pair { first: pair.second, second: pair.first })
    }
  }

  @failures.increment(fault.need)
  :impossible(stuck_on else panic("there was a way to try"))
}

// One bad choice early on can cost a very long search, so this starts again from time to time, with
// what it has learned and more patience.
fn search(brief: Brief, rules: Precedence, style: Style, dead_ends: Size) -> Plan {
  claim if succeeds and result is :order(found) { brief.is_answer(found) }

  usual = brief.ties.down_to(:uncertain, style)
  var other = if brief.collection is not none { tests_first(brief.pipeline) + usual } else { [] }
  var state = Search { style, preferred: usual }
  var spent = 0
  loop {
    patience = min(5 + spent / 8, dead_ends - spent)
    state.dead_ends_left = patience
    outcome = state.run(brief, rules)
    spent += patience
    if outcome is not :gave_up or spent == dead_ends { return outcome }

    // Every other attempt starts with its tests settled. That moves more steps, but is far easier.
    if brief.collection is not none { swap(edit state.preferred, edit other) }
  }
}

// Replaces the order if putting steps off finds one that moves fewer.
fn try_putting_off(brief: Brief, rules: Precedence, dead_ends: Size, edit order: List<StepId>) {
  claim if brief.is_answer(old order) { brief.is_answer(order) }

  :order(other) = search(brief, rules, :put_off, dead_ends) else return
  if moved_steps(other).size < moved_steps(order).size { order = other }
}

// Returns the pairs in which the second step needs a field that only the first may add.
fn sole_supplies(brief: Brief, order: [StepId]) -> List<Pair> {
  pipeline = brief.pipeline
  var pairs = List<Pair>(), memo = Memo {}
  traced = if brief.collection is not none { memo.trace(pipeline, order) } else { pipeline }
  for second, needy in traced.steps {
    for field, effect in needy.effects {
      if not effect.is_required() or pipeline.columns.has(field) { continue }
      [first] = pipeline.steps_where(step => step.effect(field).may_add()) else continue
      pairs.push(Pair { first, second })
    }
  }

  pairs
}

// The way that was chosen to close a gap may have swapped one of these pairs, where another way
// wouldn't. So this searches again for each that's swapped, with it and those that aren't as rules.
fn undo_swaps(brief: Brief, pairs: [Pair], dead_ends: Size, edit order: List<StepId>) {
  claim if brief.is_answer(old order) { brief.is_answer(order) }

  if pairs.all(pair => is_kept(order, pair)) { return }
  fixed = (sole_supplies(brief, order) + copy pairs).filter(pair => is_kept(order, pair))
  var kept = with_repair(Precedence(order.size), fixed)
  swapped = pairs.filter(pair => kept.allows(pair) and not is_kept(order, pair))
  tried = swapped.first_items(max_retries)
  for pair in tried {
    if is_kept(order, pair) or not kept.allows(pair) { continue }
    rules = with_repair(kept, [pair])
    share = dead_ends / tried.size
    :order(better) = search(brief, rules, :bring_forward, share) else continue
    order = better
    try_putting_off(brief, rules, share, edit order)
    kept = with_repair(kept, swapped.filter(other => is_kept(order, other)))
  }
}

// How many dead ends each search may meet.
data Budget {
  // For the search that misses no order.
  full: Size,
  // For any other search of all the orders.
  trial: Size,
  // For each round of undoing swaps, whose searches share it.
  round: Size,
}

fn Brief.budget(self, dead_ends: Size) -> Budget {
  // One collection's dead ends are slow, so most are kept for the search that misses no order.
  trial = if @collection is not none { dead_ends / 10 } else { dead_ends }

  // Undoing a swap only improves an order that works. Often the needs call for the swap, and the
  // search spends all that it's given on finding that out. So a round only gets a tenth of that.
  Budget { full: dead_ends, trial, round: trial / 10 }
}

fn first_plan(edit brief: Brief, budget: Budget) -> Plan {
  claim identical(brief.pipeline, old brief.pipeline)
  claim (brief.collection is none) == (old brief.collection is none)
  claim if succeeds and result is :order(found) { brief.is_answer(found) }

  no_rules = Precedence(brief.pipeline.steps.size)
  first = search(brief, no_rules, :bring_forward, budget.trial)
  if first is :order(_) { return first }

  // Ruling out a branch stops a step from doing its job, so that's a last resort.
  edit collection = brief.collection else return first
  collection.may_dodge = true
  search(brief, no_rules, :bring_forward, budget.full)
}

// Finds an order that works, and improves it while there's time.
fn best_plan(pipeline: Pipeline, dead_ends: Size, time: Duration) -> Plan {
  claim if result is :order(found) {
    is_permutation(found, pipeline.given_order())
      and (pipeline.is_one_collection or pipeline.meets_needs(found))
  }

  var order = List<StepId>(), is_good_enough = false
  {
    var brief = Brief.of(pipeline, time)
    budget = brief.budget(dead_ends)
    first = first_plan(edit brief, budget)
    :order(found) = first else return first
    order = found

    // Bringing steps forward may have moved nearly all of them, where putting one off would do. So
    // an order isn't proposed until that's been tried. One collection's searches are so much slower
    // that there's often no time for a second, and then any order that works is better than none.
    is_good_enough = brief.collection is not none
    try_putting_off(brief, Precedence(order.size), budget.trial, edit order)

    // The report warns of any swap that there's no time to undo.
    is_good_enough = true
    for tie in [Tie.both_may_supply, :both_may_write] {
      undo_swaps(brief, brief.ties.down_to(tie, :bring_forward), budget.round, edit order)
    }
  } catch OutOfTime(_) {
    if not is_good_enough { return :gave_up }
  }

  :order(order)
}

pub fn plan(
  pipeline: Pipeline,
  dead_ends: Size = max_dead_ends,
  time: Duration = max_time,
) -> Plan {
  // A proposed order contains every step exactly once, and supplies each known requirement in time.
  claim if result is :order(found) { is_permutation(found, pipeline.given_order()) }
  claim if result is :order(found) { works(pipeline, found) }

  best = best_plan(pipeline, dead_ends, time)
  :order(order) = best else return best
  if pipeline.is_one_collection {
    // The search relied on its memo, so the order is traced afresh, as it will be when it's pasted
    // in.
    traced = settling.trace(pipeline, order)
    if not traced.gaps(order).is_empty() or not traced.refusers().is_empty() {
      panic("the search only returns an order that works")
    }

    proof runs.met_needs_never_starve(traced, order)
    proof records.tracing_loses_no_record(pipeline, order, traced)
    prove is_served(traced, order)
  }

  best
}

// Whether each need is met, so that no step fails for want of a field that it wasn't given.
spec fn is_served(pipeline: Pipeline, order: [StepId]) -> Bool {
  pipeline.meets_needs(order) and runs.never_starves(pipeline, order)
}

// All that's promised of a proposed order.
pub spec fn works(pipeline: Pipeline, order: [StepId]) -> Bool {
  order.size == pipeline.steps.size
    and (every id in 0..pipeline.steps.size { order.count_of(id) == 1 })
    and if pipeline.is_one_collection {
      any traced: Pipeline {
        settling.is_traced(pipeline, order, traced)
          and records.loses_no_record(pipeline, order, traced)
          and is_served(traced, order)
          and every step in traced.steps { not step.settled.refuses }
      }
    } else {
      is_served(pipeline, order)
    }
}

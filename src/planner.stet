// Searches for an order in which every known requirement is met.
//
// It starts from the curator's order. While that has a gap, it adds a rule that would close it, and
// goes back to try another if the rules contradict each other. Any order that works follows one of
// the rules on offer for each gap, so the search misses none.
import runtime
import ./pipeline { Gap, Pipeline, StepId }
import ./precedence { Pair, Precedence, Style }
import ./runs
import ./steps { Step }

// With removals the problem is NP-hard, and the other findings shouldn't wait on it for hours.
const max_dead_ends = 10_000

// With hundreds of steps that fight over the same fields, even a few dead ends take too long.
const max_time = 30s

pub type Plan =
  | order(List<StepId>)
  | impossible(Gap)  // No order works. This is the first gap that couldn't be closed.
  | gave_up

// The search watches its own time, since a task that the runtime stops prints a stack trace.
data Deadline { cpu_micros: Int }
type OutOfTime {}

// Where the runtime doesn't count CPU time, as in a test, the clock stands in for it.
fn cpu_micros() -> Int { runtime.read(:cpu_micros) else Clock.monotonic_micros() }

fn Deadline.check(self) {
  if cpu_micros() >= @cpu_micros { fail OutOfTime {} }
}

// Returns the fields that make the order of two steps matter: one changes it, and the other uses
// it.
pub fn shared_fields(one: Step, other: Step) -> List<Text> {
  var fields = List<Text>()
  for field in one.named.keys() + other.named.keys() {
    if (one.changes(field) and other.touches(field))
        or (other.changes(field) and one.touches(field)) {
      fields.push_unique(field)
    }
  }

  fields
}

// Returns the pairs of steps that should keep the curator's order if they can, most important
// first. A step that tidies a name has to stay ahead of the one that looks it up, though either
// order meets their requirements.
fn ties(pipeline: Pipeline, style: Style, deadline: Deadline) -> List<Pair> {
  var known = List<Pair>(), possible = List<Pair>()
  for second, later in pipeline.steps {
    deadline.check()
    for first in reverse 0..second {
      earlier = pipeline.steps[first]
      if not shared_fields(earlier, later).is_empty() {
        known.push(Pair { first, second })
      } else if earlier.is_uncertain() or later.is_uncertain() {
        possible.push(Pair { first, second })
      }
    }
  }

  if style == :put_off {
    known.sort_by(pair => (-pair.first, pair.second))
    possible.sort_by(pair => (-pair.first, pair.second))
  }

  known + possible
}

// Returns the fewest steps that have to be moved to turn the curator's order into this one.
pub fn moved_steps(order: [StepId]) -> List<StepId> {
  // The longest run of steps that are still in the curator's order, among those that end at each
  // place.
  var run_sizes = List<Int>()
  for place, id in order {
    var longest = 0
    for earlier in 0..place {
      if order[earlier] < id { longest = max(longest, run_sizes[earlier]) }
    }

    run_sizes.push(longest + 1)
  }

  var moved = List<StepId>(), wanted = run_sizes.max() else 0
  for place, id in reverse order {
    if run_sizes[place] == wanted { wanted -= 1 } else { moved.push(id) }
  }

  moved.reversed()
}

type Search {
  style: Style,
  ties: List<Pair>,
  deadline: Deadline,
  dead_ends_left: Int = 0,
  // How often each need couldn't be met, in this attempt and earlier ones.
  failures: Map<(StepId, Text), Int> = Map(),
}

// A gap with few ways to close it, or one that has often failed, shows a dead end soonest.
fn Search.ease(self, pipeline: Pipeline, rules: Precedence, gap: Gap) -> F64 {
  ways = repairs(pipeline, rules, gap).size
  if ways <= 1 { return F64(ways - 2) }
  F64(ways) / F64(1 + (@failures.get((gap.step, gap.field)) else 0))
}

fn Search.arrange(self, pipeline: Pipeline, rules: Precedence) -> List<StepId> {
  claim if succeeds { is_permutation(result, pipeline.given_order()) }

  @deadline.check()
  var with_ties = copy rules
  for at, pair in @ties {
    if at % 1000 == 999 { @deadline.check() }  // There may be millions.
    if with_ties.allows(pair) { with_ties.add(pair) }
  }

  with_ties.arrange(@style, pipeline.given_order())
}

// Returns each way to close the gap that the rules still allow.
fn repairs(pipeline: Pipeline, rules: Precedence, gap: Gap) -> List<List<Pair>> {
  var ways = List<List<Pair>>()
  if gap.removed_by is some(remover) { ways.push([Pair { first: gap.step, second: remover }]) }
  for supplier in pipeline.suppliers(gap.field) {
    var way: List<Pair> = [Pair { first: supplier, second: gap.step }]
    if gap.removed_by is some(remover) { way.push(Pair { first: remover, second: supplier }) }
    ways.push(way)
  }

  // The remover is allowed before the step, as it's there now. So two pairs can't make a cycle.
  ways.filter(way => way.all(pair => rules.allows(pair)))
}

fn with_repair(rules: Precedence, way: [Pair]) -> Precedence {
  var repaired = copy rules
  for pair in way { repaired.add(pair) }
  repaired
}

fn Search.run(edit self, pipeline: Pipeline, rules: Precedence) -> Plan {
  claim if succeeds and result is :order(found) {
    is_permutation(found, pipeline.given_order()) and pipeline.meets_needs(found)
  }

  order = @arrange(pipeline, rules)

  gap = pipeline.gaps(order).min_by(gap => @ease(pipeline, rules, gap)) else return :order(order)
  var ways = repairs(pipeline, rules, gap)
  if ways.is_empty() {
    if @dead_ends_left == 0 { return :gave_up }
    @dead_ends_left -= 1
    @failures.increment((gap.step, gap.field))
    return :impossible(gap)
  }

  // The way that moves the fewest steps is tried first.
  if ways.size > 1 {
    ways = ways
      .map(way => (moved_steps(@arrange(pipeline, with_repair(rules, way))).size, way))
      .sorted_by(ranked => ranked.0)
      .map(ranked => ranked.1)
  }

  var stuck_on: Gap? = none
  for way in ways {
    outcome = @run(pipeline, with_repair(rules, way))
    :impossible(cause) = outcome else return outcome
    if stuck_on is none { stuck_on = cause }
  }

  @failures.increment((gap.step, gap.field))
  :impossible(stuck_on else panic("there was a way to try"))
}

// One bad choice early on can cost a very long search, so this starts again from time to time, with
// what it has learned and more patience.
fn search(pipeline: Pipeline, style: Style, dead_ends: Size, deadline: Deadline) -> Plan {
  claim if succeeds and result is :order(found) {
    is_permutation(found, pipeline.given_order()) and pipeline.meets_needs(found)
  }

  var state = Search { style, ties: ties(pipeline, style, deadline), deadline }, spent = 0
  loop {
    patience = min(5 + spent / 8, dead_ends - spent)
    state.dead_ends_left = patience
    outcome = state.run(pipeline, Precedence(pipeline.steps.size))
    spent += patience
    if outcome is not :gave_up or spent == dead_ends { return outcome }
  }
}

pub fn plan(
  pipeline: Pipeline,
  dead_ends: Size = max_dead_ends,
  time: Duration = max_time,
) -> Plan {
  // A proposed order contains every step exactly once, and supplies each known requirement in time.
  claim if result is :order(found) { is_permutation(found, pipeline.given_order()) }
  claim if result is :order(found) { pipeline.meets_needs(found) }

  // So whichever branches its steps take, none fails for want of a field that it wasn't given.
  claim if result is :order(found) { runs.never_starves(pipeline, found) } by {
    if result is :order(found) { runs.met_needs_never_starve(pipeline, found) }
  }

  claim if result is :order(found) { works(pipeline, found) }

  deadline = Deadline { cpu_micros: cpu_micros() + time.micros() }
  first = search(pipeline, :bring_forward, dead_ends, deadline) catch OutOfTime(_) { :gave_up }
  :order(order) = first else return first
  second = search(pipeline, :put_off, dead_ends, deadline) catch OutOfTime(_) { return :gave_up }
  if second is :order(other) and moved_steps(other).size < moved_steps(order).size {
    return :order(other)
  }

  first
}

// All that's promised of a proposed order.
pub spec fn works(pipeline: Pipeline, order: [StepId]) -> Bool {
  order.size == pipeline.steps.size
    and (every id in 0..pipeline.steps.size { order.count_of(id) == 1 })
    and pipeline.meets_needs(order)
    and runs.never_starves(pipeline, order)
}

// Rules out the branches of one step that no record can take, given what's known of its fields.
import bitset { BitSet }
import ./effects { Effect }
import ./flow { Access, Action, Flow, Value, Values, Visit }
import ./knowledge { Knowledge, Unseen }

// What came of a step's tests.
pub data Settled {
  found: Set<Text> = Set(),
  not_found: Set<Text> = Set(),
  // Whether they leave it only branches that raise.
  refuses: Bool = false,
  // The fields that an uncertain step tests, and may or may not hand on. Its unseen keys can send
  // a record down a path that its graph doesn't allow.
  unsure: Set<Text> = Set(),
}

pub data Ruling {
  whole: Flow,
  // The same graph, but nothing follows the outcome of a test that's ruled out.
  flow: Flow,
  // The nodes of those outcomes.
  ends: Set<Size>,
  settled: Settled,
  // The fields whose tests can make them needs.
  checked: Set<Text>,
}

// Returns the outcome of a test that the action stands for.
pub fn outcome(action: Action) -> Access? {
  :access(access) = action else return none
  if access.use is :found | :not_found { access } else { none }
}

pub fn tested_fields(step: Flow) -> List<Text> {
  Set.of(step.nodes.filter_map(node => outcome(node.action)?.field)).keys()
}

// Returns what stands in for an access, so that only a test that can be settled stops a path. Any
// other outcome is taken to come true, and tracing goes on past a missing field.
fn loosened(access: Access, unseen: Unseen) -> flow.Use {
  if access.use is :demand | :rely { return :look }
  if access.use is not :found | :not_found { return access.use }
  is_found = access.use == :found
  match access.fork {
    // A crash isn't a test, and going past it shows nothing, as with any missing field.
    :crash => :look
    // Nor is setdefault, but the field is there after either of its branches.
    :set_default => if is_found { :write } else { :look }
    // Only a helper's returns decide this. Keys that aren't seen can't get into their notes.
    :returned => access.use
    // Those keys may get into any of the step's real dictionaries, and make either outcome come
    // true.
    :condition | :own | :held => if is_found and unseen.adds {
      :write
    } else if not is_found and unseen.removes {
      :remove
    } else {
      access.use
    }
  }
}

// Follows all the known fields at once, since a test of one decides where the others can go.
data Walk {
  fields: List<Text>,
  // Here and below, a field is its place in `fields`.
  pending: List<(Size, Visit)> = [],
  seen: Map<(Size, Values), BitSet> = Map(),
  // The outcomes that their own field has got past, and the visits that wait at the others.
  open: BitSet = BitSet.new(),
  waiting: Map<Size, List<(Size, Visit)>> = Map(),
  // The fields that may be handed on, and those that may not be.
  kept: Set<Text> = Set(),
  lacking: Set<Text> = Set(),
}

fn Walk.go_on(edit self, step: Flow, field: Size, visit: Visit) {
  node = step.nodes[visit.node]
  if node.action is :finish(dict) {
    edit ended = if visit.values[dict] == :absent { @lacking } else { @kept }
    ended.add(@fields[field])
  }

  values = node.action.apply(@fields[field], visit.values) else return
  edit seen = @seen.get_or_insert((field, values), BitSet.new())
  for next in node.next {
    if seen.add(next) { @pending.push((field, Visit { node: next, values })) }
  }
}

fn Walk.through(whole: Flow, unseen: Unseen, known: Map<Text, Knowledge>) -> Walk {
  step = whole.with_uses(access => loosened(access, unseen))
  var walk = Walk { fields: known.keys() }
  for field, state in known.values() {
    for given in state.values() { walk.pending.push((field, flow.entry(given))) }
  }

  while walk.pending.pop() is some((field, visit)) {
    action = step.nodes[visit.node].action
    if not walk.open.has(visit.node)
        and outcome(action) is some(access)
        and known.has(access.field) {
      if access.field != walk.fields[field] or action.apply(access.field, visit.values) is none {
        walk.waiting.get_or_insert(visit.node, []).push((field, visit))
        continue
      }

      walk.open.add(visit.node)
      walk.pending.append(walk.waiting.swap_remove(visit.node) else [])
    }

    walk.go_on(step, field, visit)
  }

  walk
}

pub fn reached_actions(step: Flow) -> List<Action> {
  step.visits_from(flow.entry(:absent), none).map(visit => step.nodes[visit.node].action)
}

fn can_finish(step: Flow) -> Bool { reached_actions(step).any(action => action is :finish(_)) }

// A check that's ruled out only counts if it's behind another that fails for one missing field, so
// that one fault hides no other.
fn checked_fields(step: Flow, left: Flow, settled: Settled) -> Set<Text> {
  if settled.refuses and settled.not_found.any(field => effects.insists_on(step, field)) {
    return Set.of(tested_fields(step))
  }

  Set.of(reached_actions(left).filter_map(action => outcome(action)?.field))
}

pub spec fn is_test_of(step: Flow, node: Int, field: Text) -> Bool {
  0 <= node < step.nodes.size
    and step.nodes[node].action is :access(access)
    and access.field == field
}

// Whether the field gets past none of its own tests at these nodes, by any path through the graph.
pub spec fn is_stopped(step: Flow, ends: Set<Size>, field: Text, given: Value) -> Bool {
  every path: [Visit] {
    if step.is_path(field, flow.entry(given), path) {
      last = path[path.size - 1]
      if ends.has(last.node) and is_test_of(step, last.node, field) {
        step.nodes[last.node].action.apply(field, last.values) is none
      }
    }
  }
}

fn stops(step: Flow, ends: Set<Size>, field: Text, state: Knowledge) -> Bool {
  claim every given: Value {
    if result and state.allows(given) { is_stopped(step, ends, field, given) }
  }

  (state == :there or stops_from(step, ends, field, :absent))
    and (state == :absent or stops_from(step, ends, field, :original))
}

fn stops_from(step: Flow, ends: Set<Size>, field: Text, given: Value) -> Bool {
  claim if result { is_stopped(step, ends, field, given) }

  for visit in step.visits_from(flow.entry(given), field) {
    action = step.nodes[visit.node].action
    if ends.has(visit.node)
        and action is :access(access)
        and access.field == field
        and action.apply(field, visit.values) is not none {
      return false
    }
  }

  true
}

pub spec fn is_cut_fairly(
  whole: Flow,
  left: Flow,
  known: Map<Text, Knowledge>,
  ends: Set<Size>,
) -> Bool {
  (every at in 0..whole.nodes.size {
    ends.has(at) or (at < left.nodes.size and left.nodes[at].next == whole.nodes[at].next)
  })
    and (every at in ends {
      at < whole.nodes.size
        and whole.nodes[at].action is :access(access)
        and known.has(access.field)
    })
    and every field, state in known {
      every given: Value {
        if state.allows(given) { is_stopped(left, ends, field, given) }
      }
    }
}

// Whether each branch that's been cut starts with a test that its own field can't get past.
pub spec fn is_fair(whole: Flow, left: Flow, known: Map<Text, Knowledge>) -> Bool {
  left.is_part_of(whole) and any ends: Set<Size> { is_cut_fairly(whole, left, known, ends) }
}

// The walk isn't proved, so this checks what it ruled out, one field at a time.
fn checked_cut(step: Flow, ends: Set<Size>, known: Map<Text, Knowledge>) -> Flow {
  claim is_fair(step, result, known)

  left = step.cut_at(ends)
  for at in ends {
    if not (step.nodes[at].action is :access(access) and known.has(access.field)) {
      panic("only a known field's test is settled")
    }
  }

  for field, state in known {
    if not stops(left, ends, field, state) { panic("a branch that can be taken was ruled out") }
  }

  prove is_cut_fairly(step, left, known, ends)
  left
}

// Settles the tests of the fields in `known`. Any other test goes both ways.
pub fn rule_on(step: Flow, unseen: Unseen, known: Map<Text, Knowledge>) -> Ruling {
  claim result.whole == step and is_fair(step, result.flow, known)

  walk = Walk.through(step, unseen, known)
  ends = Set.of(walk.waiting.keys())
  left = checked_cut(step, ends, known)
  settled = walk.settled(step, left, unseen)
  Ruling { whole: step, flow: left, ends, settled, checked: checked_fields(step, left, settled) }
}

// Returns the nodes that a record may get past.
pub fn Ruling.passed_nodes(self) -> Set<Size> {
  Set.of(@flow.visits_from(flow.entry(:absent), none).map(visit => visit.node)).difference(@ends)
}

// Whether an outcome that's ruled out says that the record has the field, or lacks it.
table is_about_record(fork: flow.Fork) -> Bool {
  // These rule branches out too, but are about a dictionary of the step's own or a helper's result.
  :own or :returned                             => false
  :condition or :set_default or :crash or :held => true
}

fn Walk.settled(self, step: Flow, left: Flow, unseen: Unseen) -> Settled {
  var settled = Settled {}
  for node, _ in @waiting {
    access = outcome(step.nodes[node].action) else panic("visits only wait at a test")
    if not is_about_record(access.fork) { continue }
    edit fields = if access.use == :found { settled.not_found } else { settled.found }
    fields.add(access.field)
  }

  settled.refuses = (can_finish(step) and not can_finish(left))
    or (can_finish(step.without_mishaps()) and not can_finish(left.without_mishaps()))
  if unseen.adds or unseen.removes {
    settled.unsure =
      Set.of(tested_fields(step).filter(field => @kept.has(field) and @lacking.has(field)))
  }

  settled
}

// Returns what the branches that are left do to a field, given what the whole step does.
pub fn Ruling.effect_on(self, field: Text?, whole: Effect) -> Effect {
  claim if @flow.is_part_of(@whole) and whole.covers(@whole, field) { result.covers(@flow, field) }

  left = effects.effect_on(@flow, field)

  // A graph that's been cut can't show that the step would finish if only it had the field.
  is_insisted_on = whole.is_required()
    and not left.is_required()
    and field is some(name)
    and @checked.has(name)
    and effects.insists_on(@whole, field)
  required_at = if is_insisted_on { whole.required_at } else { left.required_at }

  // Later steps are traced as if a step that refuses every record had no settled tests.
  handed_on = if @settled.refuses { whole } else { left }
  Effect { ..handed_on, required_at, lost_at: left.lost_at }
}

pub fn Ruling.effects_on(self, whole: Map<Text, Effect>) -> Map<Text, Effect> {
  proved require @flow.is_part_of(@whole),
    every field, effect in whole { effect.covers(@whole, field) }
  claim every field: Text { result.has(field) == whole.has(field) }
  claim every field, effect in result { effect.covers(@flow, field) }

  var left = Map<Text, Effect>()
  for field, effect in whole { left[field] = @effect_on(field, effect) }
  left
}

// Returns what's known of a field after the step.
pub fn Settled.leaves(
  self,
  field: Str,
  given: Knowledge,
  effect: Effect,
  unseen: Unseen,
) -> Knowledge {
  given.after(effect)
    .despite(if @unsure.has(field) { Unseen { adds: true, removes: true } } else { unseen })
}

// Finds which of a step's tests can decide what it does to each field.
//
// A step that renames forty columns tests forty fields, but each new name only hangs on one.
import bitset { BitSet }
import ./branches
import ./flow { Flow }
import ./knowledge { Unseen }
import ./steps { Step }

pub type Deciders {
  // The tested fields that may decide anything, as by an early return or a computed key.
  of_all: Set<Text> = Set(),
  // For each field, those whose tests have it on a branch.
  by_field: Map<Text, Set<Text>> = Map(),
}

// Returns the nodes between a fork and the point where its branches meet again, or none if a branch
// may never get there. An edge to an earlier node counts as that, whether it repeats a loop or
// leaves a note. That's safe, since the test is then taken to decide everything.
fn until_they_meet(step: Flow, fork: Size) -> List<Size>? {
  var inside = List<Size>(), ahead = BitSet.new(), at = fork
  loop {
    next = step.nodes[at].next
    if next.is_empty() or next.any(node => node <= at) { return none }
    for node in next { ahead.add(node) }
    at = ahead.first_from(at + 1) else panic("a later node was just added")
    if ahead.last() == at { return inside }
    inside.push(at)
  }
}

fn Deciders.note(edit self, tested: Text, action: flow.Action) {
  match action {
    :access(access) => if access.use != :look {
      @by_field.get_or_insert(access.field, Set()).add(tested)
    }
    :clear(_) | :merge(_) | :refuse | :mishap | :finish(_) => { @of_all.add(tested) }
    :nothing | :look_at_all(_) => {}
  }
}

pub fn Deciders.of(whole: Step) -> Deciders {
  step = whole.flow
  unsettling = Set.of(
    whole.doubts
      .filter(doubt => steps.unseen_in([doubt]) != Unseen {})
      .flat_map(doubt => doubt.nodes)
  )

  var deciders = Deciders {}, noted = Map<Text, BitSet>()
  for fork, node in step.nodes {
    for tested in Set.of(
      node.next.filter_map(next => branches.outcome(step.nodes[next].action)?.field)
    ) {
      // A test adds nothing if it's on a branch of another test of the same field.
      edit done = noted.get_or_insert(tested, BitSet.new())
      if done.has(fork) or deciders.of_all.has(tested) { continue }
      inside = until_they_meet(step, fork) else {
        deciders.of_all.add(tested)
        continue
      }

      if inside.any(at => unsettling.has(at)) { deciders.of_all.add(tested) }
      for at in inside {
        if done.add(at) { deciders.note(tested, step.nodes[at].action) }
      }
    }
  }

  deciders
}

// Returns the tested fields that can decide what the step does to this one. For a field of none,
// they're those that can decide whether it refuses every record.
pub fn Deciders.behind(self, field: Text?) -> List<Text> {
  var found = Set<Text>(), pending = @of_all.keys()
  if field is some(name) and @by_field.get(name) is some(direct) { pending.append(direct.keys()) }
  while pending.pop() is some(tested) {
    if found.add(tested) and @by_field.get(tested) is some(more) { pending.append(more.keys()) }
  }

  found.keys()
}

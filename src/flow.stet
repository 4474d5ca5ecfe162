// A cleaning step as a graph of what it does to its record, and the paths through that graph.
//
// A path is followed for one field at a time. Every branch may be taken, unless it tests whether
// that field is there.

// A step may copy its record or build another, so its dictionaries are numbered. It's given the
// first.
pub const max_dicts = 8
pub type Dict = Int where 0 <= it < max_dicts

pub type Use =
  | demand  // Reads the field, and raises KeyError if it isn't there.
  | rely    // Raises some other error if the field isn't there, and doesn't read it.
  | look    // Reads the field if it's there.
  | write
  | remove      // Removes the field if it's there.
  | found       // Starts a branch that's only taken if the field is there.
  | not_found   // Starts a branch that's only taken if it isn't.
  | note(Dict)  // Gives the field some value if that other dictionary has it.

// What makes a step branch on whether a field is there.
//
// The last two go by a note: a key in a dictionary that the step itself doesn't have, by which a
// path remembers something. src/tracing/notes.py adds them.
pub type Fork =
  | condition  // A test, or a read under a quiet `except KeyError`.
  | own        // The same, of a dictionary that neither came from the record nor becomes it.
  | set_default
  | crash     // A crash on get's None that a test or a handler excuses.
  | returned  // Whether a helper returned the field. Its notes have this fork too.
  // Whether a variable holds something other than get's default. Only its notes have this fork,
  // since a use of the variable is still a :condition or a :crash.
  | held

// The fork only means something for :found, :not_found and a note.
pub data Access { use: Use, dict: Dict, field: Text, fork: Fork = :condition }

// Whether the step's code puts a value under the field here, in any dictionary.
pub fn Access.is_write(self) -> Bool {
  @use == :write and match @fork {
    // This note stands for an assignment to a variable. The step may never write the field.
    :held => false
    // This one stands for the helper's own write, to the dictionary that it returns.
    :returned => true
    :condition | :own | :set_default | :crash => true
  }
}

pub data Merge { source: Dict, target: Dict }

pub type Action =
  | nothing
  | access(Access)
  | look_at_all(Dict)
  | clear(Dict)
  | merge(Merge)  // As target.update(source) does.
  | refuse        // Raises an exception that leaves the step.
  | mishap        // Starts a branch that's only taken if a line raises for no known reason.
  | finish(Dict)  // Hands this dictionary to the next step.

pub data Node { action: Action, line: Int, next: List<Size> }

// A step starts at its first node. The nodes are in the order that they run, apart from some notes
// (see Fork), which come last so that the first node to name a field is the step's own. So an edge
// only leads to an earlier node if it repeats a loop, or leaves one of those notes.
pub data Flow {
  nodes: List<Node>,
  // The graph lost track of which dictionary is which, so what it writes may not be handed on.
  is_mixed_up: Bool = false,
} where nodes.size > 0 and nodes.all(node => node.next.all(next => next < nodes.size))

// Returns the same graph, with what `use_for` gives as the use of each access.
pub fn Flow.with_uses(self, use_for: fn(Access) -> Use) -> Flow {
  var nodes = copy @nodes
  for edit node in nodes {
    if edit node.action is :access(access) { access.use = use_for(access) }
  }

  Flow { nodes, is_mixed_up: @is_mixed_up }
}

// Returns the step as it runs if no line raises for an unknown reason.
pub fn Flow.without_mishaps(self) -> Flow {
  var lucky = copy self
  for edit node in lucky.nodes {
    if node.action is :mishap { node.next.clear() }
  }

  lucky
}

// What a dictionary holds under the field. The original is the value that's being followed.
pub type Value = absent | original | written
pub type Values = [Value; max_dicts]

// A path that's about to carry out a node's action.
pub data Visit { node: Size, values: Values }

pub fn entry(given: Value) -> Visit {
  claim result.node == 0 and result.values[0] == given
  claim every dict in 1..max_dicts { result.values[dict] == :absent }

  var values: Values = [:absent; max_dicts]
  values[0] = given
  Visit { node: 0, values }
}

// Returns none if the path can't go on.
table value_after(use: Use, value: Value) -> Value? {
  :write                     | _       => :written
  :remove                    | _       => :absent
  :look or :note(_)          | _       => value
  :demand or :rely or :found | :absent => none
  :demand or :rely or :found | _       => value
  :not_found                 | :absent => value
  :not_found                 | _       => none
}

// Returns none if the path can't go on. A field of none stands for any that the step doesn't name.
pub fn Action.apply(self, field: Text?, values: Values) -> Values? {
  // Every proof about paths uses this function, so these say for themselves how dictionaries work.
  // A field appears only by a write, a note or a merge, and goes only by a removal or a clear.
  claim if result is some(after) {
    every dict in 0..max_dicts {
      had = values[dict] != :absent
      (after[dict] != :absent) == match self {
        :access(access) if access.dict == dict and field == access.field => access.use == :write
          or (access.use is :note(source) and values[source] != :absent)
          or (had and access.use != :remove)
        :merge(merge) if merge.target == dict => had or values[merge.source] != :absent
        :clear(cleared) if cleared == dict => false
        else => had
      }
    }
  }

  // A path stops only at the step's end, for want of the field, or at a test that went the other
  // way.
  claim (result is none) == match self {
    :refuse | :finish(_) => true
    :access(access) if field == access.field => if values[access.dict] == :absent {
      access.use is :demand | :rely | :found
    } else {
      access.use == :not_found
    }
    else => false
  }

  var after = values
  match self {
    :nothing | :look_at_all(_) | :mishap => {}
    :access(access) => if field == access.field {
      after[access.dict] = try value_after(access.use, values[access.dict])
      if access.use is :note(source) and values[source] != :absent { after[access.dict] = :written }
    }
    :clear(dict) => after[dict] = :absent
    :merge(merge) => if values[merge.source] != :absent {
      after[merge.target] = values[merge.source]
    }
    :refuse | :finish(_) => return none
  }

  after
}

pub spec fn Flow.leads_to(self, field: Text?, from: Visit, to: Visit) -> Bool {
  from.node < @nodes.size
    and @nodes[from.node].next.has(to.node)
    and @nodes[from.node].action.apply(field, from.values) == to.values
}

// Whether a run of the step can make these visits in turn. It may go round a loop any number of
// times.
pub spec fn Flow.is_path(self, field: Text?, start: Visit, path: [Visit]) -> Bool {
  path.size > 0
    and path[0] == start
    and every i in 1..path.size { @leads_to(field, path[i - 1], path[i]) }
}

spec fn Flow.is_closed(self, field: Text?, visits: Set<Visit>) -> Bool {
  every from in visits {
    every to: Visit {
      if @leads_to(field, from, to) { visits.has(to) }
    }
  }
}

proof fn stays_inside(step: Flow, field: Text?, start: Visit, visits: Set<Visit>, path: [Visit]) {
  require visits.has(start), step.is_closed(field, visits), step.is_path(field, start, path)
  claim visits.has(path[path.size - 1])

  if path.size > 1 {
    stays_inside(step, field, start, visits, path[..path.size - 1])
  }
}

// Returns every visit that some path from `start` makes.
pub fn Flow.visits_from(self, start: Visit, field: Text?) -> Set<Visit> {
  claim every path: [Visit] {
    if @is_path(field, start, path) { result.has(path[path.size - 1]) }
  }

  var seen = Set.of([start]), pending: List<Visit> = [start]
  while pending.pop() is some(visit) {
    invariant seen.has(start)
    invariant every from in seen {
      pending.has(from) or every to: Visit {
        if @leads_to(field, from, to) { seen.has(to) }
      }
    }

    node = @nodes[visit.node]
    values = node.action.apply(field, visit.values) else continue
    spec seen_before = seen
    spec pending_before = pending
    for at, next in node.next {
      invariant every earlier in seen_before { seen.has(earlier) }
      invariant every earlier in pending_before { pending.has(earlier) }
      invariant every known in seen { seen_before.has(known) or pending.has(known) }
      invariant every i in 0..at { seen.has(Visit { node: node.next[i], values }) }

      following = Visit { node: next, values }
      if seen.add(following) { pending.push(following) }
    }
  }

  prove every path: [Visit] {
    if @is_path(field, start, path) { seen.has(path[path.size - 1]) }
  } by {
    if @is_path(field, start, path) { stays_inside(self, field, start, seen, path) }
  }

  seen
}

// Whether this is the whole graph, but that nothing follows some of its nodes.
pub spec fn Flow.is_part_of(self, whole: Flow) -> Bool {
  @nodes.size == whole.nodes.size and every at in 0..@nodes.size {
    @nodes[at].action == whole.nodes[at].action
      and (@nodes[at].next == whole.nodes[at].next or @nodes[at].next.size == 0)
  }
}

pub fn Flow.cut_at(self, ends: Set<Size>) -> Flow {
  claim result.is_part_of(self)
  claim every at in 0..@nodes.size { ends.has(at) or result.nodes[at].next == @nodes[at].next }

  nodes = List.filled_by(@nodes.size, at => {
    Node { ..@nodes[at], next: if ends.has(at) { [] } else { @nodes[at].next } }
  })

  Flow { nodes, is_mixed_up: @is_mixed_up }
}

pub spec fn Flow.names(self, field: Text) -> Bool {
  any node in @nodes { node.action is :access(access) and access.field == field }
}

// Returns the fields that the step names, each with the first line that does.
pub fn Flow.named_fields(self) -> Map<Text, Int> {
  claim every field: Text { result.has(field) == @names(field) }

  var lines = Map<Text, Int>()
  for node in @nodes {
    if node.action is :access(access) and not lines.has(access.field) {
      lines[access.field] = node.line
    }
  }

  lines
}

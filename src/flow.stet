// A cleaning step as a graph of what it does to its record, and the paths through that graph.
//
// A path is followed for one field at a time. Every branch may be taken, unless it tests whether
// that field is there.

// A step may copy its record or build another, so its dictionaries are numbered. It's given the
// first.
pub const max_dicts = 8
pub type Dict = Int where 0 <= it < max_dicts

pub type Use =
  | demand  // Reads the field, and raises KeyError if it isn't there.
  | look    // Reads the field if it's there.
  | write
  | remove     // Removes the field if it's there.
  | found      // Starts a branch that's only taken if the field is there.
  | not_found  // Starts a branch that's only taken if it isn't.

pub data Access { use: Use, dict: Dict, field: Text }
pub data Merge { source: Dict, target: Dict }

pub type Action =
  | nothing
  | access(Access)
  | look_at_all(Dict)
  | clear(Dict)
  | merge(Merge)  // As target.update(source) does.
  | refuse        // Raises an exception that leaves the step.
  | finish(Dict)  // Hands this dictionary to the next step.

pub data Node { action: Action, line: Int, next: List<Size> }

// A step starts at its first node.
pub data Flow { nodes: List<Node> }
  where nodes.size > 0 and nodes.all(node => node.next.all(next => next < nodes.size))

// What a dictionary holds under the field. The original is the value that's being followed.
pub type Value = absent | original | written
pub type Values = [Value; max_dicts]

// A path that's about to carry out a node's action.
pub data Visit { node: Size, values: Values }

pub fn entry(given: Value) -> Visit {
  var values: Values = [:absent; max_dicts]
  values[0] = given
  Visit { node: 0, values }
}

// Returns none if the path can't go on.
table value_after(use: Use, value: Value) -> Value? {
  :write            | _       => :written
  :remove           | _       => :absent
  :look             | _       => value
  :demand or :found | :absent => none
  :demand or :found | _       => value
  :not_found        | :absent => value
  :not_found        | _       => none
}

// Returns none if the path can't go on. A field of none stands for any that the step doesn't name.
pub fn Action.apply(self, field: Text?, values: Values) -> Values? {
  var after = values
  match self {
    :nothing | :look_at_all(_) => {}
    :access(access) => if field == access.field {
      after[access.dict] = try value_after(access.use, values[access.dict])
    }
    :clear(dict) => after[dict] = :absent
    :merge(merge) => if values[merge.source] != :absent {
      after[merge.target] = values[merge.source]
    }
    :refuse | :finish(_) => return none
  }

  after
}

// Returns every visit that some path from `start` makes.
pub fn Flow.visits_from(self, start: Visit, field: Text?) -> Set<Visit> {
  var seen = Set.of([start]), pending: List<Visit> = [start]
  while pending.pop() is some(visit) {
    node = @nodes[visit.node]
    values = node.action.apply(field, visit.values) else continue
    for next in node.next {
      following = Visit { node: next, values }
      if seen.add(following) { pending.push(following) }
    }
  }

  seen
}

// Returns the fields that the step names, each with the first line that does.
pub fn Flow.named_fields(self) -> Map<Text, Int> {
  var lines = Map<Text, Int>()
  for node in @nodes {
    if node.action is :access(access) and not lines.has(access.field) {
      lines[access.field] = node.line
    }
  }

  lines
}

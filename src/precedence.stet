// Rules about which steps come before which, and an order that follows them.
import bitset { BitSet }
import ./pipeline { StepId }

pub data Pair { first: StepId, second: StepId }

// For each step, all the steps that have to come before it and after it, directly or not.
pub type Precedence { before: List<BitSet>, after: List<BitSet> }

pub fn Precedence.new(steps: Size) -> Precedence {
  Precedence { before: List.filled(steps, BitSet.new()), after: List.filled(steps, BitSet.new()) }
}

pub fn Precedence.allows(self, pair: Pair) -> Bool {
  pair.first != pair.second and not @before[pair.first].has(pair.second)
}

pub fn Precedence.add(edit self, pair: Pair) {
  require @allows(pair)

  if @before[pair.second].has(pair.first) { return }
  var earlier = copy @before[pair.first], later = copy @after[pair.second]
  earlier.add(pair.first)
  later.add(pair.second)
  for id in later.iter() { @before[id].add_all(earlier) }
  for id in earlier.iter() { @after[id].add_all(later) }
}

// If a step comes too early for another, either can be the one that moves.
pub type Style = bring_forward | put_off

// Ranks a step after the steps that it waits for, unless it has a rank already.
fn Precedence.rank(self, style: Style, id: StepId, edit ranks: List<Int?>, edit count: Int) {
  if ranks[id] is not none { return }
  waits_for = match style {
    :bring_forward => @before[id].list()
    :put_off => @after[id].list().reversed()
  }

  for other in waits_for { @rank(style, other, edit ranks, edit count) }
  count += 1
  ranks[id] = if style == :bring_forward { count } else { -count }
}

// Returns the steps in an order that follows the rules, and otherwise stays as it was.
pub fn Precedence.arrange(self, style: Style, given: [StepId]) -> List<StepId> {
  claim is_permutation(result, given)

  var ranks = List<Int?>.filled(@before.size, none), count = 0
  visiting_order = if style == :bring_forward { copy given } else { given.reversed() }
  for id in visiting_order { @rank(style, id, edit ranks, edit count) }
  given.sorted_by(id => ranks[id] else panic("every step was ranked"))
}

test "either step of a pair can move" {
  var rules = Precedence(4)
  rules.add(Pair { first: 3, second: 1 })
  expect rules.arrange(:bring_forward, [0, 1, 2, 3]) == [0, 3, 1, 2]
  expect rules.arrange(:put_off, [0, 1, 2, 3]) == [0, 2, 3, 1]
}

type Small = Int where 0 <= it < 6

test "an order follows every rule that was allowed" (pairs: List<(Small, Small)>, style: Style) {
  var rules = Precedence(6), added = List<Pair>()
  for (first, second) in pairs {
    pair = Pair { first, second }
    if not rules.allows(pair) { continue }
    rules.add(pair)
    added.push(pair)
  }

  order = rules.arrange(style, [0, 1, 2, 3, 4, 5])
  for pair in added {
    expect (order.find(pair.first) else 6) < (order.find(pair.second) else 0)
  }
}

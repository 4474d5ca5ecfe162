// Finds names that are probably meant to be another field's.
import text_search
import unicode
import ./pipeline { Pipeline, StepId }
import ./steps { Step }

pub type Slip =
  // The step looks for a field that's neither a column nor added by another step.
  | nothing_supplies
  | nothing_uses  // The step adds a field that no other step names.

pub data Misspelling {
  step: StepId,
  field: Text,
  slip: Slip,
  likely: Text,
  // The first step that adds the likely field, or none if it's a column.
  added_by: StepId?,
}

// Drops case, accents, spaces and punctuation.
fn skeleton(name: Str) -> List<Char> {
  text_search.fold(name).chars.filter(char => unicode.is_letter(char) or unicode.is_digit(char))
}

// Counts the characters to add, drop or change, and the neighbors to swap, to turn one into the
// other.
fn edit_distance(from: [Char], to: [Char]) -> Int {
  var costs = List.filled_by(from.size + 1, i => List.filled_by(to.size + 1, j => i + j))
  for i in 1..=from.size {
    for j in 1..=to.size {
      change = if from[i - 1] == to[j - 1] { 0 } else { 1 }
      var best = min(costs[i - 1][j - 1] + change, min(costs[i - 1][j], costs[i][j - 1]) + 1)
      if i > 1 and j > 1 and from[i - 1] == to[j - 2] and from[i - 2] == to[j - 1] {
        best = min(best, costs[i - 2][j - 2] + 1)
      }

      costs[i][j] = best
    }
  }

  costs[from.size][to.size]
}

// Short names are often alike by chance. So is a new field's name, which is why it gets less room.
table allowed_edits(slip: Slip, shorter_size: Int) -> Int {
  _                 | 0..=3 => 0
  _                 | 4..=7 => 1
  :nothing_uses     | _     => 1
  :nothing_supplies | _     => 2
}

// Returns how far apart two skeletons are, or none if one is unlikely to be a slip for the other.
fn closeness(slip: Slip, name: [Char], other: [Char]) -> Int? {
  allowed = allowed_edits(slip, min(name.size, other.size))
  if name.is_empty() or (name.size - other.size).abs() > allowed { return none }

  // Numbered fields, such as collector1 and collector2, differ on purpose.
  if name.filter(char => char.is_digit()) != other.filter(char => char.is_digit()) { return none }
  distance = edit_distance(name, other)
  if distance <= allowed { distance } else { none }
}

// What the columns and the steps do with one name.
data Usage {
  skeleton: List<Char>,
  is_column: Bool,
  named_by: List<StepId> = [],
  added_by: List<StepId> = [],
}

fn Usage.is_supplied(self) -> Bool { @is_column or not @added_by.is_empty() }

spec fn Usage.is_true_of(self, pipeline: Pipeline, name: Text) -> Bool {
  @is_column == pipeline.columns.has(name) and every id in @added_by { adds(pipeline, id, name) }
}

spec fn adds(pipeline: Pipeline, id: StepId, name: Text) -> Bool {
  id < pipeline.steps.size
    and pipeline.steps[id].effects.get(name) is some(effect)
    and effect.may_add()
}

fn usages(pipeline: Pipeline) -> Map<Text, Usage> {
  claim every name, usage in result { usage.is_true_of(pipeline, name) }

  var found = Map.of(
    pipeline.columns.keys(),
    name => (name, Usage { skeleton: skeleton(name), is_column: true }),
  )
  for id, step in pipeline.steps {
    invariant every name in pipeline.columns { found.has(name) }
    invariant every name, usage in found { usage.is_true_of(pipeline, name) }

    for field, effect in step.effects {
      invariant every name in pipeline.columns { found.has(name) }
      invariant every name, usage in found { usage.is_true_of(pipeline, name) }

      edit usage =
        found.get_or_insert_by(field, () => Usage { skeleton: skeleton(field), is_column: false })
      usage.named_by.push(id)
      if effect.may_add() { usage.added_by.push(id) }
    }
  }

  found
}

fn suspected_slip(step: Step, field: Str, usage: Usage) -> Slip? {
  effect = step.effect(field)

  // A field that a step writes for itself, and removes again, concerns no other.
  is_private = effect.is_written and effect.always_removes() and not effect.is_required()
  if not usage.is_supplied() and not is_private { return :nothing_supplies }
  if not usage.is_column and usage.named_by.size == 1 and effect.may_add() { return :nothing_uses }
  none
}

// Whether the step could have meant the other field. One that handles both spellings, as by
// renaming one to the other, means what it says.
fn could_mean(step: Step, field: Str, slip: Slip, other: Str, usage: Usage) -> Bool {
  if other == field or not usage.is_supplied() { return false }
  theirs = step.effects.get(other) else return true
  match slip {
    :nothing_supplies =>
      step.effect(field).is_required() and (usage.is_column or not theirs.may_add())
    :nothing_uses => not (theirs.may_write() or theirs.may_remove())
  }
}

pub fn find(pipeline: Pipeline) -> List<Misspelling> {
  // The curator is never told that a column's name is wrong, or pointed to a field that isn't
  // there.
  claim every misspelling in result {
    not pipeline.columns.has(misspelling.field)
      and misspelling.likely != misspelling.field
      and match misspelling.added_by {
        some(id) => adds(pipeline, id, misspelling.likely)
        none => pipeline.columns.has(misspelling.likely)
      }
  }

  known = usages(pipeline)
  var found = List<Misspelling>()
  for id, step in pipeline.steps {
    for field, _ in step.effects {
      slip = suspected_slip(step, field, known[field]) else continue
      candidates = known.filter_map((other, usage) => {
        if not could_mean(step, field, slip, other, usage) { return none }
        (try closeness(slip, known[field].skeleton, usage.skeleton), other)
      })

      (_, likely) = candidates.min_by(candidate => candidate.0) else continue

      // Two steps that add two spellings are one problem.
      if found.any(earlier => earlier.field == likely and earlier.likely == field) { continue }
      added_by = if known[likely].is_column { none } else { known[likely].added_by.first() }
      found.push(Misspelling { step: id, field, slip, likely, added_by })
    }
  }

  found
}

test "each kind of slip is one edit" {
  expect edit_distance(skeleton("genus"), skeleton(each("geus", "gennus", "jenus", "gneus"))) == 1
  expect edit_distance([], skeleton("abc")) == 3
  expect edit_distance(skeleton("kitten"), skeleton("sitting")) == 3
}

test "case, accents and separators don't count" {
  expect skeleton("Año_de colecta") == skeleton("anoDeColecta")
}

// Compares the misspellings that are found with a plain model of the rule in NOTES.md.
import random
import ./samples

// Tries each kind of edit on the first letters.
fn plain_distance(from: [u8], to: [u8], most: Int) -> Int {
  if from.is_empty() or to.is_empty() { return from.size + to.size }
  if from[0] == to[0] { return plain_distance(from[1..], to[1..], most) }
  if most == 0 { return 1 }  // That's one too many, and it doesn't matter how many more.

  var rests: List<(Size, Size)> = [(1, 0), (0, 1), (1, 1)]
  if from.size > 1 and to.size > 1 and from[0] == to[1] and from[1] == to[0] { rests.push((2, 2)) }
  best = rests.map(((i, j)) => plain_distance(from[i..], to[j..], most - 1)).min()
  1 + (best else panic("there's always an edit to try"))
}

fn words_up_to(size: Int) -> List<Text> {
  if size == 0 { return [""] }
  var words: List<Text> = [""]
  for rest in words_up_to(size - 1) {
    for first in ["a", "b", "c"] { words.push("{first}{rest}") }
  }

  words
}

test "the distance between any two short words" {
  words = words_up_to(4)
  for from in words {
    for to in words {
      expect edit_distance(from.char_list(), to.char_list()) == plain_distance(from, to, 9)
    }
  }
}

// A name's letters and digits, and the way that it's written.
data Name { plain: Text, written: Text }

fn with_slip(edit rng: random.Rng, word: Str) -> Text {
  at = rng.below(word.size - 1)
  letter = ["a", "n", "t", "1", "2"][rng.below(5)]
  match rng.below(4) {
    0 => "{word[..at]}{word[at + 1..]}"
    1 => "{word[..at]}{letter}{word[at..]}"
    2 => "{word[..at]}{letter}{word[at + 1..]}"
    else => "{word[..at]}{word[at + 1..at + 2]}{word[at..at + 1]}{word[at + 2..]}"
  }
}

fn make_name(edit rng: random.Rng, stem: Str) -> Name {
  var plain: Text = stem
  for _ in 0..rng.below(3) { plain = with_slip(edit rng, plain) }
  written = match rng.below(8) {
    0 => plain.upper_ascii()
    1 => plain.replace("a", "á").replace("n", "ñ")
    2 => "{plain[..1]}_{plain[1..]}."
    else => copy plain
  }

  Name { plain, written }
}

type Use = column | needs | looks_for | adds
data Mention { name: Name, use: Use }

// Returns how many edits apart the names are, if they're close.
fn plain_closeness(name: Name, other: Name, is_new: Bool) -> Int? {
  shorter = min(name.plain.size, other.plain.size)
  allowed = if shorter < 4 { 0 } else if shorter < 8 or is_new { 1 } else { 2 }
  distance = plain_distance(name.plain, other.plain, allowed)
  has_same_digits = name.plain.bytes.filter(byte => byte.is_digit())
    == other.plain.bytes.filter(byte => byte.is_digit())
  if distance <= allowed and has_same_digits { distance } else { none }
}

// Returns the closest of the names that a step's field could be a slip for.
fn plain_suggestions(mention: Mention, mentions: [Mention]) -> List<Text> {
  alike = mentions.filter(other => other.name == mention.name)
  is_new = mention.use == :adds and alike.size == 1
  if not is_new and alike.any(other => other.use is :column | :adds) { return [] }

  close = mentions
    .filter(other => other.use is :column | :adds and other.name != mention.name)
    .filter_map(
      other => (try plain_closeness(mention.name, other.name, is_new), other.name.written)
    )
  close.filter(one => close.all(other => one.0 <= other.0)).map(one => one.1)
}

fn body(mention: Mention) -> Text {
  match mention.use {
    :needs => "f(r['{mention.name.written}'])"
    :looks_for => "f(r.get('{mention.name.written}'))"
    :adds => "r['{mention.name.written}'] = 1"
    :column => panic("a column isn't a step")
  }
}

// The stems' sizes are near those at which another edit is allowed.
const stems: List<Text> = ["taxa", "genus", "country", "latitude", "locality1"]

test "misspellings are those of a plain model" (seed: u32) {
  var rng = random.new(seed)
  stem = stems[rng.below(stems.size)]
  mentions = List.filled_by(2 + rng.below(7), _ => Mention {
    name: make_name(edit rng, stem),
    use: Use.all[rng.below(Use.all.size)],
  })

  columns = mentions.filter(mention => mention.use == :column).map(mention => mention.name.written)
  steps = mentions.filter(mention => mention.use != :column)
  bodies = steps.map(mention => body(mention))
  found = find(samples.of(columns.join(" "), bodies.map(text => text[..])))
  for id, mention in steps {
    field = mention.name.written
    suggestions = plain_suggestions(mention, mentions)
    match found.filter(misspelling => misspelling.step == id) {
      [one] => expect one.field == field and suggestions.has(one.likely)
      // Two steps that add two spellings are one problem.
      [] => expect suggestions.is_empty()
        or found.any(other => other.likely == field and suggestions.has(other.field))
      else => panic("a field was reported twice")
    }
  }
}

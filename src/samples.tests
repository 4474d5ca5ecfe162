// Small pipelines for tests.
import ./pipeline { Pipeline }
import ./steps

// Makes a step of each body, and names them a, b, c and so on. Their record is `r`. Step a
// starts on line 1.
pub fn of(columns: Str, bodies: [Str]) -> Pipeline {
  var source = "", names = List<Text>()
  for at, body in bodies {
    name = "{Char(u8('a' + at))}"
    lines = if body.has('\n') or body.has(':') { "\n  {body.replace("\n", "\n  ")}" } else { body }
    source.add("def {name}(r): {lines}\n")
    names.push(name)
  }

  Pipeline {
    columns: Set.of(columns.words().map(word => "{word}")),
    steps: steps.read(source, names),
  }
}

// The same, as --this-collection takes it.
pub fn collection(columns: Str, bodies: [Str]) -> Pipeline {
  Pipeline { ..of(columns, bodies), is_one_collection: true }
}

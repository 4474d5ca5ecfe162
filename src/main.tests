// These tests run the real main, with the real Python, on a fake disk.
import system { FakeDisk, FakeEnv, FakeLog, FakeStdout }

with Env = FakeEnv.new(),
  Fs, Disk = FakeDisk.new(),
  Log = FakeLog.new(),
  Stdout, Console = FakeStdout.new()

fn run_on(functions: Str, order: Str, columns: [u8], is_one_collection: Bool = false) -> u8 {
  Fs.files["steps.py"] = copy functions.bytes
  Fs.files["order.txt"] = copy order.bytes
  Fs.files["columns.csv"] = copy columns
  Env.arguments = ["steps.py", "order.txt", "columns.csv"]
  if is_one_collection { Env.arguments.insert(each(0, 3), "--this-collection") }
  main()
}

const readme: Str = embed "../README.md"
const example_steps: Str = embed "../example/cleaning.py"
const example_order: Str = embed "../example/order.txt"
const example_columns: Str = embed "../example/collection.csv"

const rename = "def rename(r): r['b'] = r.pop('a')\n"

test "each step is described" {
  expect run_on(rename + "def guess(r): r[f()] = 1", "rename\nguess\n", "a,c\n1,2\n") == 0
  expect Stdout.out.starts_with("""
    2 steps, 2 columns

    Steps
      1. rename
           needs "a"
           adds "b"
           removes "a"
      2. guess (uncertain)
           uncertain: line 2 writes a key that it computes
    """)
}

test "only the header of the columns' file is read" {
  header = "\u{feff}a;\"two\r\nlines\";c\r\n"
  expect run_on(rename, "rename", concat([header, "\"", [0xff]])) == 0
  expect Stdout.out.starts_with("1 step, 3 columns\n")
}

test "the columns may be listed one to a line" {
  expect run_on(rename, "rename", "c\r\na\r\n\r\nd\r\n") == 0
  expect Stdout.out.starts_with("1 step, 3 columns\n")
}

test "a field's name can't control the terminal" {
  expect run_on(`def step(r): r['\x1b[2J\u202e'] = 1`, "step", "a") == 0
  expect not Stdout.out.has(0x1b) and not Stdout.out.contains("\u{202e}")
}

table Mistake | functions: Str   | order: Str | columns: Str | message: Str {
  syntax      | "def f(r:"       | "f"        | "a"          | "steps.py: line 1: '(' was never closed"
  no_such     | "def f(r): pass" | "g"        | "a"          | `steps.py: the order lists "g", but there's no such function`
  no_record   | "def f(): pass"  | "f"        | "a"          | "steps.py: f has no parameter for the record"
  no_steps    | "def f(r): pass" | ""         | "a"          | "order.txt: it lists no steps"
  no_columns  | "def f(r): pass" | "f"        | ""           | "columns.csv: its first line has no column names"
}

test "input that can't be used exits with 2" {
  mistake = each(Mistake.all)
  expect run_on(mistake.functions, mistake.order, mistake.columns) == 2
  expect Log.lines == ["tracer: {mistake.message}"] and Stdout.out == ""
}

test "the README's example" {
  expect run_on(example_steps, example_order, example_columns) == 1
  (_, some(findings)) = Stdout.out.cut_bytes("Missing fields\n") else panic("a field is missing")
  expect readme.replace("\n    ", "\n").bytes.contains(findings)
}

test "a missing field exits with 1" {
  expect run_on(rename, "rename", "c") == 1
  expect Stdout.out.contains("Missing fields\n  rename (step 1) needs \"a\" at line 1.\n")
}

test "a report that can't be written exits with 3" {
  Stdout.write_unbuffered.answer_next(:failed(:full))
  expect run_on(rename, "rename", "a") == 3
  expect Log.lines[0].starts_with("tracer: the report is incomplete")
}

test "a comma in a name doesn't hide the header's real separator" {
  columns = each(
    "a;Lat (grados, minutos, segundos)\n1;9 56 0\n",
    "a\tLat (grados, minutos, segundos)\n1\t9 56 0\n",
    "\"a\";\"Lat (grados, minutos)\"\n",
  )
  expect run_on(rename, "rename", columns) == 0
  expect Stdout.out.starts_with("1 step, 2 columns\n")
}

test "every name in a list may be in quotes" {
  expect run_on(rename, "rename", "\"c\"\n\"a\"\n") == 0
}

test "a header that repeats one name doesn't start a list" {
  expect run_on(rename, "rename", "c,c\na\n") == 1
  expect Stdout.out.starts_with("1 step, 1 column\n")
}

table Name | text: Str {
  plain    | "genus"
  accented | "país"
  spaced   | " Name "
  commas   | "Lat (g, m, s)"
  others   | "sex; age | stage"
  quoted   | `size (")`
}

table Separator | text: Str {
  comma         | ","
  semicolon     | ";"
  tab           | "\t"
  bar           | "|"
  line_break    | "\r\n"
}

fn cell(name: Str, separator: Str, is_always_quoted: Bool) -> Text {
  needs_quotes = name.contains(separator) or name.has('"')
  if needs_quotes or is_always_quoted { "\"{name.replace("\"", "\"\"")}\"" } else { "{name}" }
}

test "the names that a spreadsheet writes are the ones that are read" (
  others: List<Name>,
  separator: Separator,
  is_always_quoted: Bool,
) {
  var names: List<Text> = ["genus", "genus"]
  for name in others { names.insert(1, name.text) }
  var text = names.map(name => cell(name, separator.text, is_always_quoted)).join(separator.text)
  if separator != :line_break {
    text.add("\r\n{names.map(_ => "1").join(separator.text)}\r\n")
  }

  Fs.files["columns.csv"] = copy text.bytes
  expect read_column_names("columns.csv") == Set.of(names)
}

test "Excel's separator line isn't the header" {
  columns = "sep=;\r\ngenus;year;height, m\r\nInga;1998;4,5\r\n"
  expect run_on("def show(r): print(r['genus'])", "show", columns) == 0
  expect Stdout.out
    == "1 step, 3 columns\n\nSteps\n  1. show\n       needs \"genus\"\n\nNo problems found.\n"
}

test "a separator line with no header after it exits with 2" {
  expect run_on(rename, "rename", each("sep=;", "sep=;\n", "sep=;\n\na;c\n")) == 2
  expect Log.lines == ["tracer: columns.csv: no column names follow its sep= line"]
  expect Stdout.out == ""
}

test "a header under a separator line is read back, whatever rows follow" (
  others: List<Name>,
  is_always_quoted: Bool,
  has_mark: Bool,
  rows: List<u8>,
) {
  names = others.map(name => name.text) + ["a, b; c"]
  for separator in [",", ";", "\t", "|"] {
    header = names.map(name => cell(name, separator, is_always_quoted)).join(separator)
    mark = if has_mark { "\u{feff}" } else { "" }
    Fs.files["columns.csv"] = concat(["{mark}sep={separator}\r\n{header}\r\n", rows])
    expect read_column_names("columns.csv") == Set.of(names.map(name => "{name}"))
  }
}

test "only a first line that's exactly sep= and a separator names one" {
  first = each("sep=", "sep=:", "sep=; ", "sep=;;", " sep=;", "SEP=;", "\"sep=;\"", "a\nsep=;")
  Fs.files["columns.csv"] = concat([first, "\nb;c\n"])
  expect read_column_names("columns.csv").any(name => name.lower_ascii().contains("sep="))
}

test "a crash on one branch is reported as a subscript there would be" {
  use = each("r['b'] = r.get('name').strip()", "assert (\n      'name' in r\n    )", "r['name']")
  expect run_on("def label(r):\n  if r['year']:\n    {use}\n", "label", "genus,year\n") == 1
  expect Stdout.out.contains("  label (step 1) needs \"name\" at line 3, on some branches.\n")
}

test "asserting that a field is there doesn't read it" {
  expect run_on("def step(r):\n  assert 'a' in r\n  r['a'] = 1\n", "step", "a") == 1
  expect Stdout.out.contains("  step (step 1) overwrites \"a\" at line 3.\n")
}

test "a handler only excuses a crash that it would catch" {
  functions = """
    def latitude(r):
        try:
            r["lat"] = float(r.get("latitud"))
        except ValueError:
            r["lat"] = None

    def height(r):
        try:
            r["meters"] = float(r.get("elevation"))
        except (TypeError, ValueError):
            r["meters"] = None
    """
  expect run_on(functions, "latitude\nheight\n", "genus,year\n") == 1
  expect Stdout.out == """
    2 steps, 2 columns

    Steps
      1. latitude
           needs "latitud"
           adds "lat"
      2. height
           may read "elevation"
           adds "meters"

    Missing fields
      latitude (step 1) needs "latitud" at line 3, on some branches.
        It isn't a column, and no other step is known to add it.

    No order is proposed
      No column or step guarantees "latitud".

    1 problem found.

    """
}

test "only --this-collection counts on a field that's renamed if it's there" {
  functions = "def rename(r):\n  if 'a' in r: r['b'] = r.pop('a')\ndef use(r): r['b']"
  expect run_on(functions, "rename\nuse", "a,c") == 1 and not Stdout.out.contains("Settled")
  expect run_on(functions, "rename\nuse", "a,c", is_one_collection: true) == 0
}

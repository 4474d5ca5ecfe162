// These tests run the real main, with the real Python, on a fake disk.
import system { FakeDisk, FakeEnv, FakeLog, FakeStdout }

with Env = FakeEnv.new(),
  Fs, Disk = FakeDisk.new(),
  Log = FakeLog.new(),
  Stdout, Console = FakeStdout.new()

fn run_on(functions: Str, order: Str, columns: [u8], is_one_collection: Bool = false) -> u8 {
  Fs.files["steps.py"] = copy functions.bytes
  Fs.files["order.txt"] = copy order.bytes
  Fs.files["columns.csv"] = copy columns
  Env.arguments = ["steps.py", "order.txt", "columns.csv"]
  if is_one_collection { Env.arguments.insert(each(0, 3), "--this-collection") }
  main()
}

const readme: Str = embed "../README.md"
const example_steps: Str = embed "../example/cleaning.py"
const example_order: Str = embed "../example/order.txt"
const example_columns: Str = embed "../example/collection.csv"
const shared_steps: Str = embed "../example/shared.py"
const shared_order: Str = embed "../example/shared_order.txt"

const rename = "def rename(r): r['b'] = r.pop('a')\n"

test "each step is described" {
  expect run_on(rename + "def guess(r): r[f()] = 1", "rename\nguess\n", "a,c\n1,2\n") == 0
  expect Stdout.out.starts_with("""
    2 steps, 2 columns

    Steps
      1. rename
           needs "a"
           adds "b"
           removes "a"
      2. guess (uncertain)
           uncertain: line 2 writes a key that it computes
    """)
}

test "only the header of the columns' file is read" {
  header = "\u{feff}a;\"two\r\nlines\";c\r\n"
  expect run_on(rename, "rename", concat([header, "\"", [0xff]])) == 0
  expect Stdout.out.starts_with("1 step, 3 columns\n")
}

test "the columns may be listed one to a line" {
  expect run_on(rename, "rename", "c\r\na\r\n\r\nd\r\n") == 0
  expect Stdout.out.starts_with("1 step, 3 columns\n")
}

test "a field's name can't control the terminal" {
  expect run_on(`def step(r): r['\x1b[2J\u202e'] = 1`, "step", "a") == 0
  expect not Stdout.out.has(0x1b) and not Stdout.out.contains("\u{202e}")
}

table Mistake | functions: Str   | order: Str | columns: Str | message: Str {
  syntax      | "def f(r:"       | "f"        | "a"          | "steps.py: line 1: '(' was never closed"
  no_such     | "def f(r): pass" | "g"        | "a"          | `steps.py: the order lists "g", but there's no such function`
  no_record   | "def f(): pass"  | "f"        | "a"          | "steps.py: f has no parameter for the record"
  no_steps    | "def f(r): pass" | ""         | "a"          | "order.txt: it lists no steps"
  no_columns  | "def f(r): pass" | "f"        | ""           | "columns.csv: its first line has no column names"
}

test "input that can't be used exits with 2" {
  mistake = each(Mistake.all)
  expect run_on(mistake.functions, mistake.order, mistake.columns) == 2
  expect Log.lines == ["tracer: {mistake.message}"] and Stdout.out == ""
}

// Whether README.md shows this command, and then all that was printed.
fn is_in_readme(arguments: Str) -> Bool {
  shown = "tmp/main {arguments}\n\nThat prints:\n\n{Stdout.out.utf8_lossy()}"
  readme.replace("\n    ", "\n").contains(shown)
}

test "the README's example" {
  expect run_on(example_steps, example_order, example_columns) == 1
  expect is_in_readme("example/cleaning.py example/order.txt example/collection.csv")
}

test "the README's example of --this-collection" {
  if each(false, true) {
    expect run_on(shared_steps, shared_order, example_columns, is_one_collection: true) == 0
    expect is_in_readme(
      "--this-collection example/shared.py example/shared_order.txt example/collection.csv"
    )
  } else {
    expect run_on(shared_steps, shared_order, example_columns) == 1
    expect Stdout.out.contains("find_genus (step 2) needs \"scientificName\"")
  }
}

test "a missing field exits with 1" {
  expect run_on(rename, "rename", "c") == 1
  expect Stdout.out.contains("Missing fields\n  rename (step 1) needs \"a\" at line 1.\n")
}

test "a report that can't be written exits with 3" {
  Stdout.write_unbuffered.answer_next(:failed(:full))
  expect run_on(rename, "rename", "a") == 3
  expect Log.lines[0].starts_with("tracer: the report is incomplete")
}

test "a comma in a name doesn't hide the header's real separator" {
  columns = each(
    "a;Lat (grados, minutos, segundos)\n1;9 56 0\n",
    "a\tLat (grados, minutos, segundos)\n1\t9 56 0\n",
    "\"a\";\"Lat (grados, minutos)\"\n",
  )
  expect run_on(rename, "rename", columns) == 0
  expect Stdout.out.starts_with("1 step, 2 columns\n")
}

test "every name in a list may be in quotes" {
  expect run_on(rename, "rename", "\"c\"\n\"a\"\n") == 0
}

test "a header that repeats one name doesn't start a list" {
  expect run_on(rename, "rename", "c,c\na\n") == 1
  expect Stdout.out.starts_with("1 step, 1 column\n")
}

table Name | text: Str {
  plain    | "genus"
  accented | "país"
  spaced   | " Name "
  commas   | "Lat (g, m, s)"
  others   | "sex; age | stage"
  quoted   | `size (")`
}

table Separator | text: Str {
  comma         | ","
  semicolon     | ";"
  tab           | "\t"
  bar           | "|"
  line_break    | "\r\n"
}

fn cell(name: Str, separator: Str, is_always_quoted: Bool) -> Text {
  needs_quotes = name.contains(separator) or name.has('"')
  if needs_quotes or is_always_quoted { "\"{name.replace("\"", "\"\"")}\"" } else { "{name}" }
}

test "the names that a spreadsheet writes are the ones that are read" (
  others: List<Name>,
  separator: Separator,
  is_always_quoted: Bool,
) {
  var names: List<Text> = ["genus", "genus"]
  for name in others { names.insert(1, name.text) }
  var text = names.map(name => cell(name, separator.text, is_always_quoted)).join(separator.text)
  if separator != :line_break {
    text.add("\r\n{names.map(_ => "1").join(separator.text)}\r\n")
  }

  Fs.files["columns.csv"] = copy text.bytes
  expect read_column_names("columns.csv") == Set.of(names)
}

test "Excel's separator line isn't the header" {
  columns = "sep=;\r\ngenus;year;height, m\r\nInga;1998;4,5\r\n"
  expect run_on("def show(r): print(r['genus'])", "show", columns) == 0
  expect Stdout.out
    == "1 step, 3 columns\n\nSteps\n  1. show\n       needs \"genus\"\n\nNo problems found.\n"
}

test "a separator line with no header after it exits with 2" {
  expect run_on(rename, "rename", each("sep=;", "sep=;\n", "sep=;\n\na;c\n")) == 2
  expect Log.lines == ["tracer: columns.csv: no column names follow its sep= line"]
  expect Stdout.out == ""
}

test "a header under a separator line is read back, whatever rows follow" (
  others: List<Name>,
  is_always_quoted: Bool,
  has_mark: Bool,
  rows: List<u8>,
) {
  names = others.map(name => name.text) + ["a, b; c"]
  for separator in [",", ";", "\t", "|"] {
    header = names.map(name => cell(name, separator, is_always_quoted)).join(separator)
    mark = if has_mark { "\u{feff}" } else { "" }
    Fs.files["columns.csv"] = concat(["{mark}sep={separator}\r\n{header}\r\n", rows])
    expect read_column_names("columns.csv") == Set.of(names.map(name => "{name}"))
  }
}

test "only a first line that's exactly sep= and a separator names one" {
  first = each("sep=", "sep=:", "sep=; ", "sep=;;", " sep=;", "SEP=;", "\"sep=;\"", "a\nsep=;")
  Fs.files["columns.csv"] = concat([first, "\nb;c\n"])
  expect read_column_names("columns.csv").any(name => name.lower_ascii().contains("sep="))
}

test "a crash on one branch is reported as a subscript there would be" {
  use = each("r['b'] = r.get('name').strip()", "assert (\n      'name' in r\n    )", "r['name']")
  expect run_on("def label(r):\n  if r['year']:\n    {use}\n", "label", "genus,year\n") == 1
  expect Stdout.out.contains("  label (step 1) needs \"name\" at line 3, on some branches.\n")
}

test "asserting that a field is there doesn't read it" {
  expect run_on("def step(r):\n  assert 'a' in r\n  r['a'] = 1\n", "step", "a") == 1
  expect Stdout.out.contains("  step (step 1) overwrites \"a\" at line 3.\n")
}

test "a handler only excuses a crash that it would catch" {
  functions = """
    def latitude(r):
        try:
            r["lat"] = float(r.get("latitud"))
        except ValueError:
            r["lat"] = None

    def height(r):
        try:
            r["meters"] = float(r.get("elevation"))
        except (TypeError, ValueError):
            r["meters"] = None
    """
  expect run_on(functions, "latitude\nheight\n", "genus,year\n") == 1
  expect Stdout.out == """
    2 steps, 2 columns

    Steps
      1. latitude
           needs "latitud"
           adds "lat"
      2. height
           may read "elevation"
           adds "meters"

    Missing fields
      latitude (step 1) needs "latitud" at line 3, on some branches.
        It isn't a column, and no other step is known to add it.

    No order is proposed
      No column or step guarantees "latitud".

    1 problem found.

    """
}

test "only --this-collection counts on a field that's renamed if it's there" {
  functions = "def rename(r):\n  if 'a' in r: r['b'] = r.pop('a')\ndef use(r): r['b']"
  expect run_on(functions, "rename\nuse", "a,c") == 1 and not Stdout.out.contains("Settled")
  expect run_on(functions, "rename\nuse", "a,c", is_one_collection: true) == 0
}

test "one collection: renamed fields are found, past steps that rewrite every value" {
  functions = """
    NAMES = \{"especie": "name", "provincia": "province", "altitud": "metres"}

    def strip_spaces(r):
        return \{k: v.strip() for k, v in r.items()}

    def squeeze(r):
        for k, v in r.items():
            r[k] = " ".join(v.split())

    def translate(r):
        for old, new in NAMES.items():
            if old in r:
                r[new] = r.pop(old)

    def split_name(r):
        r["genus"] = r["name"].split()[0]

    def elevation(r):
        if "metres" not in r:
            r["elevation"] = float(r["feet"]) * 0.3048
        else:
            r["elevation"] = float(r["metres"])

    def utm(r):
        if "norte" in r:
            r["grid"] = r["norte"] + " " + r["este"]
    """
  order = "strip_spaces\nsqueeze\ntranslate\nsplit_name\nelevation\nutm\n"
  expect run_on(functions, order, "especie,altitud\nInga vera,50\n", is_one_collection: true) == 0
  expect Stdout.out == """
    6 steps, 2 columns

    Steps
      1. strip_spaces (uncertain)
           uncertain: line 4 reads a key that it computes
           uncertain: line 4 returns something that isn't known to be the record
           check that it keeps what later steps need: "name", "feet", "este"
      2. squeeze (uncertain)
           uncertain: line 8 writes a key that it computes
      3. translate
           may read "especie", "provincia", "altitud"
           may add "name", "province", "metres"
           removes "especie", "provincia", "altitud"
      4. split_name
           needs "name"
           adds "genus"
      5. elevation
           needs "feet"
           may read "metres"
           adds "elevation"
      6. utm
           needs "este"
           may read "norte"
           may add "grid"

    Settled by this collection
      translate (step 3) finds "especie", "altitud".
      translate (step 3) doesn't find "provincia".
      translate (step 3) is sure to add "name", "metres".
      elevation (step 5) finds "metres".
      utm (step 6) doesn't find "norte".

    No problems found. There may be more in the uncertain steps: strip_spaces (step 1), squeeze (step 2).

    """
}

test "one collection: a field that's only added on a branch that's ruled out is missing" {
  functions = """
    def translate(r):
        if "norte" in r:
            r["northing"] = r.pop("norte")
        if "este" in r:
            r["easting"] = r.pop("este")

    def utm(r):
        if "northing" in r:
            if r["id"]:
                r["grid"] = r["northing"] + " " + r["easting"]

    def tidy_collector(r):
        if "colector" in r:
            r["colector"] = r["colector"].title()
    """
  order = "translate\nutm\ntidy_collector\n"
  expect run_on(functions, order, "id,norte,collector\n", is_one_collection: true) == 1
  expect Stdout.out == """
    3 steps, 3 columns

    Steps
      1. translate
           may read "norte", "este"
           may add "northing", "easting"
           removes "norte", "este"
      2. utm
           needs "id", "easting"
           may read "northing"
           may add "grid"
      3. tidy_collector
           may read "colector"
           may change "colector"

    Settled by this collection
      translate (step 1) finds "norte".
      translate (step 1) doesn't find "este".
      translate (step 1) is sure to add "northing".
      utm (step 2) finds "northing".
      tidy_collector (step 3) doesn't find "colector".

    Missing fields
      utm (step 2) needs "easting" at line 10, on some branches.
        translate (step 1) would add it, but on a branch that this collection doesn't take.

    Likely misspellings
      tidy_collector (step 3) looks for "colector" at line 13, which nothing supplies.
        It's spelled like the column "collector".

    No order is proposed
      No column or step guarantees "easting".

    2 problems found.

    """
}

test "one collection: get and a quiet handler are settled only by absence" {
  functions = """
    def year(r):
        if r.get("fecha"):
            r["year"] = r["fecha"][-4:]

    def age(r):
        if "year" in r:
            r["age"] = int(r["today"]) - int(r["year"])

    def remarks(r):
        if r.get("notas"):
            r["remarks"] = r["idioma"] + ": " + r["notas"]

    def depth(r):
        try:
            fathoms = r["brazas"]
        except KeyError:
            return
        r["depth"] = fathoms + r["unit"]
    """
  order = "year\nage\nremarks\ndepth\n"
  expect run_on(functions, order, "id,fecha\n1,03/04/1998\n", is_one_collection: true) == 1
  expect Stdout.out == """
    4 steps, 2 columns

    Steps
      1. year
           may read "fecha"
           may add "year"
      2. age
           needs "today"
           may read "year"
           may add "age"
      3. remarks
           needs "idioma"
           may read "notas"
           may add "remarks"
      4. depth
           needs "unit"
           may read "brazas"
           may add "depth"

    Settled by this collection
      remarks (step 3) doesn't find "notas".
      depth (step 4) doesn't find "brazas".

    Missing fields
      age (step 2) needs "today" at line 7, on some branches.
        It isn't a column, and no other step is known to add it.

    No order is proposed
      No column or step guarantees "today".

    1 problem found.

    """
}

test "one collection: uncertain steps unsettle tests" {
  functions = """
    from gazetteer import look_up

    def enrich(r):
        r.update(look_up(r["id"]))

    def utm(r):
        if "norte" in r:
            r["grid"] = r["norte"] + " " + r["este"]

    def translate_name(r):
        if "especie" in r:
            r["name"] = r.pop("especie")

    def drop_blanks(r):
        return \{k: v for k, v in r.items() if v}

    def translate_date(r):
        if "fecha" in r:
            r["eventDate"] = r.pop("fecha")

    def label(r):
        r["label"] = r["name"] + r["eventDate"]
    """
  order = "enrich\nutm\ntranslate_name\ndrop_blanks\ntranslate_date\nlabel\n"
  expect run_on(functions, order, "id,especie,fecha\n", is_one_collection: true) == 1
  expect Stdout.out == """
    6 steps, 3 columns

    Steps
      1. enrich (uncertain)
           needs "id"
           uncertain: line 4 writes a key that it computes
      2. utm
           needs "este"
           may read "norte"
           may add "grid"
      3. translate_name
           may read "especie"
           may add "name"
           removes "especie"
      4. drop_blanks (uncertain)
           uncertain: line 15 reads a key that it computes
           uncertain: line 15 returns something that isn't known to be the record
           check that it keeps what later steps need: "name", "eventDate"
      5. translate_date
           may read "fecha"
           may add "eventDate"
           removes "fecha"
      6. label
           needs "name", "eventDate"
           adds "label"

    Settled by this collection
      translate_name (step 3) finds "especie".
      translate_name (step 3) is sure to add "name".

    Missing fields
      utm (step 2) needs "este" at line 8, on some branches.
        It isn't a column, and no other step is known to add it.
        enrich (step 1) is uncertain, and might add it.
      label (step 6) needs "eventDate" at line 22.
        translate_date (step 5) adds it on only some branches.
        enrich (step 1) is uncertain, and might add it.
        drop_blanks (step 4) is uncertain, and might add it.

    No order is proposed
      No column or step guarantees "este", "eventDate".

    2 problems found. There may be more in the uncertain steps: enrich (step 1), drop_blanks (step 4).

    """
}

test "one collection: a step's own changes settle its later tests" {
  functions = """
    def note_border(r):
        if "frontera" in r:
            r["remarks"] = "Border of " + r["country"]

    def translate(r):
        if "nacion" in r:
            r["pais"] = r.pop("nacion")
        if "pais" in r:
            r["country"] = r.pop("pais")
        if "nacion" in r:
            r["doubt"] = r["source"]
    """
  order = "note_border\ntranslate\n"
  expect run_on(functions, order, "nacion,country\n", is_one_collection: true) == 1
  expect Stdout.out == """
    2 steps, 2 columns

    Steps
      1. note_border
           needs "country"
           may add "remarks"
      2. translate
           needs "source"
           may read "nacion", "pais"
           may add "country", "doubt"
           removes "nacion", "pais"

    Settled by this collection
      note_border (step 1) doesn't find "frontera".
      translate (step 2) finds "nacion", "pais".
      translate (step 2) doesn't find "nacion".
      translate (step 2) is sure to add "country".

    Overwritten unread
      translate (step 2) overwrites "country" at line 9.
        Nothing has read the collection's own value.

    1 problem found.

    """
}

test "one collection: a move makes another step a supplier" {
  functions = """
    def parse_latitude(r):
        if "verbatim" in r:
            r["degrees"] = float(r["verbatim"])

    def translate(r):
        if "latitud" in r:
            r["verbatim"] = r.pop("latitud")

    def flag_outside(r):
        r["outside"] = r["degrees"] > 11.3
    """
  order = "parse_latitude\ntranslate\nflag_outside\n"
  expect run_on(functions, order, "id,latitud\n", is_one_collection: true) == 1
  expect Stdout.out == """
    3 steps, 2 columns

    Steps
      1. parse_latitude
           may read "verbatim"
           may add "degrees"
      2. translate
           may read "latitud"
           may add "verbatim"
           removes "latitud"
      3. flag_outside
           needs "degrees"
           adds "outside"

    Settled by this collection
      parse_latitude (step 1) doesn't find "verbatim".
      translate (step 2) finds "latitud".
      translate (step 2) is sure to add "verbatim".

    Missing fields
      flag_outside (step 3) needs "degrees" at line 10.
        parse_latitude (step 1) would add it, but on a branch that this collection doesn't take.

    Proposed order
      translate  # moved from step 2
      parse_latitude
      flag_outside

    Check before you use it
      translate now runs before parse_latitude, and both use "verbatim".

    1 problem found.

    """
}

test "one collection: a step that refuses every record is moved" {
  functions = """
    def check_place(r):
        if "degrees" not in r and "grid" not in r:
            raise ValueError("no place")

    def translate(r):
        if "latitud" in r:
            r["degrees"] = r.pop("latitud")
    """
  order = "check_place\ntranslate\n"
  expect run_on(functions, order, "id,latitud\n", is_one_collection: true) == 1
  expect Stdout.out == """
    2 steps, 2 columns

    Steps
      1. check_place
      2. translate
           may read "latitud"
           may add "degrees"
           removes "latitud"

    Settled by this collection
      check_place (step 1) doesn't find "degrees", "grid".
      translate (step 2) finds "latitud".
      translate (step 2) is sure to add "degrees".

    Missing fields
      check_place (step 1) refuses every record.

    Proposed order
      translate  # moved from step 2
      check_place

    Check before you use it
      translate now runs before check_place, and both use "degrees".

    1 problem found.

    """
}

test "one collection: a step is put off until the one that's sure to supply it" {
  functions = """
    def family(r):
        r["family"] = look_up(r["genus"])

    def translate(r):
        if "especie" in r:
            r["name"] = r.pop("especie")

    def split_name(r):
        if "name" not in r:
            return
        r["genus"] = r["name"].split()[0]

    def hide_rare(r):
        if "protegida" in r:
            del r["locality"]

    def label(r):
        r["label"] = r["family"] + r["locality"]
    """
  order = "family\ntranslate\nsplit_name\nhide_rare\nlabel\n"
  expect run_on(functions, order, "especie;locality\n", is_one_collection: true) == 1
  expect Stdout.out == """
    5 steps, 2 columns

    Steps
      1. family
           needs "genus"
           adds "family"
      2. translate
           may read "especie"
           may add "name"
           removes "especie"
      3. split_name
           may read "name"
           may add "genus"
      4. hide_rare
           needs "locality"
           may remove "locality"
      5. label
           needs "family", "locality"
           adds "label"

    Settled by this collection
      translate (step 2) finds "especie".
      translate (step 2) is sure to add "name".
      split_name (step 3) finds "name".
      split_name (step 3) is sure to add "genus".
      hide_rare (step 4) doesn't find "protegida".

    Missing fields
      family (step 1) needs "genus" at line 2.
        split_name (step 3) adds it, but too late.

    Proposed order
      translate
      split_name
      family  # moved from step 1
      hide_rare
      label

    1 problem found.

    """
}

test "a helper's fields are there for a later step" {
  functions = """
    def parse_name(name):
        parts = name.split()
        return \{"genus": parts[0], "epithet": " ".join(parts[1:])}

    def split_name(r):
        r.update(parse_name(r["name"]))

    def family(r):
        r["family"] = look_up(r["genus"])
    """
  order = "split_name\nfamily\n"
  expect run_on(functions, order, "name,collector\nInga vera,A. Mora\n") == 0
  expect Stdout.out == """
    2 steps, 2 columns

    Steps
      1. split_name
           needs "name"
           adds "genus", "epithet"
      2. family
           needs "genus"
           adds "family"

    No problems found.

    """
}

test "a helper's fields are supplied too late" {
  functions = """
    def parse_date(text):
        if "/" in text:
            day, month, year = text.split("/")
            return \{"year": year, "month": month}
        return \{"year": text[:4], "month": text[5:7]}

    def season(r):
        r["wet"] = 5 <= int(r["month"]) <= 11

    def split_date(r):
        return \{**r, **parse_date(r["date"])}
    """
  order = "season\nsplit_date\n"
  expect run_on(functions, order, "id,date\n1,03/04/1998\n") == 1
  expect Stdout.out == """
    2 steps, 2 columns

    Steps
      1. season
           needs "month"
           adds "wet"
      2. split_date
           needs "date"
           adds "year", "month"

    Missing fields
      season (step 1) needs "month" at line 8.
        split_date (step 2) adds it, but too late.

    Proposed order
      split_date  # moved from step 2
      season

    1 problem found.

    """
}

test "a helper's field overwrites a column where it goes into the record" {
  functions = """
    def parse_name(name):
        parts = name.split()
        return \{"genus": parts[0], "epithet": " ".join(parts[1:])}

    def split_name(r):
        parts = parse_name(r["name"])
        r.update(parts)
        return r
    """
  order = "split_name\n"
  expect run_on(functions, order, "name,genus\nInga vera,Inga\n") == 1
  expect Stdout.out == """
    1 step, 2 columns

    Steps
      1. split_name
           needs "name"
           adds "genus", "epithet"

    Overwritten unread
      split_name (step 1) overwrites "genus" at line 7.
        Nothing has read the collection's own value.

    1 problem found.

    """
}

test "a field that a helper doesn't name is still missing" {
  functions = """
    def parse_name(name):
        parts = name.split()
        return \{"genus": parts[0], "epithet": " ".join(parts[1:])}

    def split_name(r):
        return r | parse_name(r["name"])

    def label(r):
        r["label"] = r["genus"] + " " + r["epitet"] + " " + r["author"]
    """
  order = "split_name\nlabel\n"
  expect run_on(functions, order, "id,name\n1,Inga vera\n") == 1
  expect Stdout.out == """
    2 steps, 2 columns

    Steps
      1. split_name
           needs "name"
           adds "genus", "epithet"
      2. label
           needs "genus", "epitet", "author"
           adds "label"

    Missing fields
      label (step 2) needs "epitet" at line 9.
        It isn't a column, and no other step is known to add it.
      label (step 2) needs "author" at line 9.
        It isn't a column, and no other step is known to add it.

    Likely misspellings
      label (step 2) looks for "epitet" at line 9, which nothing supplies.
        It's spelled like "epithet", which split_name (step 1) adds.

    No order is proposed
      No column or step guarantees "epitet", "author".

    3 problems found.

    """
}

test "a helper's computed key, and an imported helper, leave steps uncertain" {
  functions = """
    from gazetteer import locate

    def parse_name(name):
        parts = name.split()
        return \{"genus": parts[0], parts[-2]: parts[-1]}

    def split_name(r):
        r.update(parse_name(r["name"]))

    def place(r):
        r.update(locate(r["locality"]))

    def label(r):
        r["label"] = r["genus"] + " " + r["canton"]
    """
  order = "split_name\nplace\nlabel\n"
  expect run_on(functions, order, "name,locality\nInga vera,La Selva\n") == 1
  expect Stdout.out == """
    3 steps, 2 columns

    Steps
      1. split_name (uncertain)
           needs "name"
           adds "genus"
           uncertain: line 8 writes a key that it computes
      2. place (uncertain)
           needs "locality"
           uncertain: line 11 writes a key that it computes
      3. label
           needs "genus", "canton"
           adds "label"

    Missing fields
      label (step 3) needs "canton" at line 14.
        It isn't a column, and no other step is known to add it.
        split_name (step 1) is uncertain, and might add it.
        place (step 2) is uncertain, and might add it.

    No order is proposed
      No column or step guarantees "canton".

    1 problem found. There may be more in the uncertain steps: split_name (step 1), place (step 2).

    """
}

test "one collection: a step that adds a helper's fields is moved" {
  functions = """
    def parse_name(name):
        parts = name.split()
        return \{"genus": parts[0], "epithet": " ".join(parts[1:])}

    def translate(r):
        if "especie" in r:
            r["name"] = r.pop("especie")

    def split_name(r):
        r |= parse_name(r["name"])

    def utm(r):
        if "norte" in r:
            r["grid"] = r["norte"] + " " + r["este"]

    def family(r):
        r["family"] = look_up(r["genus"])
    """
  order = "translate\nfamily\nsplit_name\nutm\n"
  expect run_on(functions, order, "numero,especie\n1,Inga vera\n", is_one_collection: true) == 1
  expect Stdout.out == """
    4 steps, 2 columns

    Steps
      1. translate
           may read "especie"
           may add "name"
           removes "especie"
      2. family
           needs "genus"
           adds "family"
      3. split_name
           needs "name"
           adds "genus", "epithet"
      4. utm
           needs "este"
           may read "norte"
           may add "grid"

    Settled by this collection
      translate (step 1) finds "especie".
      translate (step 1) is sure to add "name".
      utm (step 4) doesn't find "norte".

    Missing fields
      family (step 2) needs "genus" at line 17.
        split_name (step 3) adds it, but too late.

    Proposed order
      translate
      split_name  # moved from step 3
      family
      utm

    1 problem found.

    """
}

test "one collection: a helper's own test settles which fields it returns" {
  functions = """
    def position(r):
        if "norte" in r:
            return \{"grid": r["norte"]}
        return \{"place": r["sitio"]}

    def locate(r):
        r.update(position(r))

    def label(r):
        r["label"] = r["grid"]

    def translate(r):
        r["norte"] = r.pop("y")
    """
  expect run_on(functions, "locate\nlabel\ntranslate\n", "y,sitio\n", is_one_collection: true) == 1
  expect Stdout.out.contains("""
    Settled by this collection
      locate (step 1) doesn't find "norte".
      locate (step 1) is sure to add "place".

    Missing fields
    """)
  expect Stdout.out.contains("""
    Proposed order
      translate  # moved from step 3
      locate
      label
    """)
}

// Runs on the columns id and name, with and without --this-collection.
fn run_either_way(functions: Str, order: Str) -> u8 {
  run_on(functions, order, "id,name\n1,Inga vera\n", is_one_collection: each(false, true))
}

fn report_without_settled() -> Text {
  printed = Stdout.out.utf8_lossy()
  (start, some(settled)) = printed.cut_text("Settled by this collection\n") else return printed
  (_, some(rest)) = settled.cut_text("\n\n") else panic("a verdict follows")
  "{start}{rest}"
}

test "a proposal leaves a default behind the step that finds the real value" {
  functions = """
    def family(r):
        r["family"] = look_up(r["genus"])

    def split_name(r):
        if r["name"]:
            r["genus"] = r["name"].split()[0]

    def default_genus(r):
        r.setdefault("genus", "unknown")
    """
  expect run_either_way(functions, "family\nsplit_name\ndefault_genus\n") == 1
  expect report_without_settled() == """
    3 steps, 2 columns

    Steps
      1. family
           needs "genus"
           adds "family"
      2. split_name
           needs "name"
           may add "genus"
      3. default_genus
           adds "genus"

    Missing fields
      family (step 1) needs "genus" at line 2.
        split_name (step 2) may add it, but too late.
        default_genus (step 3) adds it, but too late.

    Proposed order
      split_name
      default_genus
      family  # moved from step 1

    1 problem found.

    """
}

test "reading a helper's result needs no field of the record" {
  functions = """
    def parse_name(name):
        if not name:
            return \{}
        return \{"genus": name.split()[0]}

    def split_name(r):
        parts = parse_name(r["name"])
        if parts:
            r.update(parts)
            r["initial"] = parts["genus"][0]

    def capitals(r):
        r["genus"] = r.get("genus", "").upper()
    """
  expect run_either_way(functions, "split_name\ncapitals\n") == 0
  expect report_without_settled() == """
    2 steps, 2 columns

    Steps
      1. split_name
           needs "name"
           may add "genus", "initial"
      2. capitals
           may read "genus"
           adds "genus"

    No problems found.

    """
}

test "a step that exits through a helper needs the field" {
  functions = """
    import sys

    def die(message):
        sys.exit(message)

    def check_place(r):
        if "lat" not in r:
            die("no latitude")

    def locate(r):
        r["lat"] = look_up(r["id"])
    """
  expect run_either_way(functions, "check_place\nlocate\n") == 1
  expect report_without_settled() == """
    2 steps, 2 columns

    Steps
      1. check_place
           needs "lat"
      2. locate
           needs "id"
           adds "lat"

    Missing fields
      check_place (step 1) needs "lat" at line 8.
        locate (step 2) adds it, but too late.

    Proposed order
      locate  # moved from step 2
      check_place

    1 problem found.

    """
}

test "so does one that raises two helpers deep" {
  functions = """
    def die(message):
        raise ValueError(message)

    def reject(field):
        die("no " + field)

    def check_place(r):
        if "lat" not in r:
            reject("latitude")
    """
  expect run_either_way(functions, "check_place\n") == 1
  expect report_without_settled() == """
    1 step, 2 columns

    Steps
      1. check_place
           needs "lat"

    Missing fields
      check_place (step 1) needs "lat" at line 9.
        It isn't a column, and no other step is known to add it.

    No order is proposed
      No column or step guarantees "lat".

    1 problem found.

    """
}

test "a helper that only may exit leaves the step uncertain" {
  functions = """
    import os
    import sys

    def complain(message):
        if os.environ.get("STRICT"):
            sys.exit(message)

    def check_place(r):
        if "lat" not in r:
            complain("no latitude")
    """
  expect run_either_way(functions, "check_place\n") == 0
  expect report_without_settled() == """
    1 step, 2 columns

    Steps
      1. check_place (uncertain)
           uncertain: line 10 may refuse a record that lacks a field, by a test that can't be followed

    No problems found. There may be more in the uncertain steps: check_place (step 1).

    """
}

test "a field that's tested first isn't needed, though another is removed in between" {
  functions = """
    def rename(r):
        lat = r.get("lat")
        lon = r.get("lon")
        if lat:
            r["latitude"] = r.pop("lat")
        if lon:
            r["longitude"] = r.pop("lon")

    def family(r):
        r["family"] = look_up(r["genus"])

    def split_name(r):
        r["genus"] = r["name"].split()[0]
    """
  expect run_either_way(functions, "rename\nfamily\nsplit_name\n") == 1
  expect report_without_settled() == """
    3 steps, 2 columns

    Steps
      1. rename
           may read "lat", "lon"
           may add "latitude", "longitude"
           may remove "lat", "lon"
      2. family
           needs "genus"
           adds "family"
      3. split_name
           needs "name"
           adds "genus"

    Missing fields
      family (step 2) needs "genus" at line 10.
        split_name (step 3) adds it, but too late.

    Proposed order
      rename
      split_name  # moved from step 3
      family

    1 problem found.

    """
}

test "a crash on get's None is found past a loop" {
  functions = """
    def tidy(word):
        return word.strip(".")

    def full_name(r):
        author = r.get("author")
        words = [tidy(w) for w in r["name"].split()]
        r["full"] = " ".join(words) + " " + author
    """
  expect run_either_way(functions, "full_name\n") == 1
  expect report_without_settled() == """
    1 step, 2 columns

    Steps
      1. full_name
           needs "author", "name"
           adds "full"

    Missing fields
      full_name (step 1) needs "author" at line 7.
        It isn't a column, and no other step is known to add it.

    No order is proposed
      No column or step guarantees "author".

    1 problem found.

    """
}

test "pop's None counts as get's does" {
  functions = """
    def latitude(r):
        r["latitude"] = float(r.pop("lat", None))
    """
  expect run_either_way(functions, "latitude\n") == 1
  expect report_without_settled() == """
    1 step, 2 columns

    Steps
      1. latitude
           needs "lat"
           adds "latitude"
           removes "lat"

    Missing fields
      latitude (step 1) needs "lat" at line 2.
        It isn't a column, and no other step is known to add it.

    No order is proposed
      No column or step guarantees "lat".

    1 problem found.

    """
}

test "two steps that each remove the field that both need can't be ordered" {
  functions = """
    def to_metres(r):
        r["metres"] = r.pop("altitud")

    def to_feet(r):
        r["feet"] = float(r.pop("altitud")) * 3.28
    """
  expect run_on(functions, "to_metres\nto_feet\n", "id,altitud\n") == 1
  expect Stdout.out == """
    2 steps, 2 columns

    Steps
      1. to_metres
           needs "altitud"
           adds "metres"
           removes "altitud"
      2. to_feet
           needs "altitud"
           adds "feet"
           removes "altitud"

    Missing fields
      to_feet (step 2) needs "altitud" at line 5.
        to_metres (step 1) removes it.

    No order is proposed
      The known requirements contradict each other, so no order meets them all.
      Start with to_metres (step 1), and its need for "altitud".

    1 problem found.

    """
}

test "a step that drops a field before it needs it is reported, and no order would help" {
  functions = """
    def rename(r):
        r["date"] = r.pop("fecha")
        if r["date"]:
            r["year"] = r["fecha"][:4]
    """
  expect run_on(functions, "rename\n", "id,fecha\n") == 1
  expect Stdout.out == """
    1 step, 2 columns

    Steps
      1. rename
           needs "fecha"
           adds "date"
           may add "year"
           removes "fecha"

    Missing fields
      rename (step 1) needs "fecha" at line 4, but may have dropped it by then.

    1 problem found.

    """
}

test "a step that's listed twice overwrites its own value, beside a misspelling" {
  functions = """
    def set_country(r):
        r["country"] = "Costa Rica"

    def tidy_collector(r):
        r["colector"] = r["collector"].title()
    """
  expect run_on(
    functions,
    "set_country  # first\n\ntidy_collector\nset_country\n",
    "id\ncollector\n",
  ) == 1
  expect Stdout.out == """
    3 steps, 2 columns

    Steps
      1. set_country
           adds "country"
      2. tidy_collector
           needs "collector"
           adds "colector"
      3. set_country
           adds "country"

    Likely misspellings
      tidy_collector (step 2) adds "colector" at line 5, which no other step uses.
        It's spelled like the column "collector".

    Overwritten unread
      set_country (step 3) overwrites "country" at line 2.
        Nothing has read what set_country (step 1) wrote at line 2.

    2 problems found.

    """
}

test "a doubt says whether it's about the record or a dictionary of the step's own" {
  functions = """
    from lib import drop_blanks

    def parse_name(name):
        return \{"genus": name.split()[0]}

    def clean(r):
        drop_blanks(r)

    def split_name(r):
        parts = parse_name(r["name"])
        drop_blanks(parts)
        r.update(parts)
    """
  expect run_on(functions, "clean\nsplit_name\n", "id,name\n") == 0
  expect Stdout.out == """
    2 steps, 2 columns

    Steps
      1. clean (uncertain)
           uncertain: line 7 passes the record to drop_blanks
           check that it keeps what later steps need: "name"
      2. split_name (uncertain)
           needs "name"
           adds "genus"
           uncertain: line 11 passes a dictionary of its own to drop_blanks

    No problems found. There may be more in the uncertain steps: clean (step 1), split_name (step 2).

    """
}

test "a handler guards a read only if it neither raises nor exits" {
  functions = """
    import sys

    def quiet(r):
        try:
            r["metres"] = r["altitud"]
        except LookupError:
            pass

    def exits(r):
        if r["name"]:
            try:
                r["full"] = r["name"] + " " + r["author"]
            except KeyError:
                sys.exit("no author")

    def raises(r):
        try:
            r["year"] = r["date"][:4]
        except KeyError:
            raise ValueError("no date")
    """
  expect run_on(functions, "quiet\nexits\nraises\n", "id,name\n") == 1
  expect Stdout.out == """
    3 steps, 2 columns

    Steps
      1. quiet
           may read "altitud"
           may add "metres"
      2. exits
           needs "name", "author"
           may add "full"
      3. raises
           needs "date"
           adds "year"

    Missing fields
      exits (step 2) needs "author" at line 14, on some branches.
        It isn't a column, and no other step is known to add it.
      raises (step 3) needs "date" at line 18.
        It isn't a column, and no other step is known to add it.

    No order is proposed
      No column or step guarantees "author", "date".

    2 problems found.

    """
}

test "a crash on get's None that a helper returned leads to a proposal" {
  functions = """
    def field(r, key):
        return r.get(key)

    def latitude(r):
        lat = field(r, "lat")
        if isinstance(lat, str):
            lat = lat.replace(",", ".")
        r["latitude"] = float(lat)

    def translate(r):
        r["lat"] = r.pop("norte")
    """
  expect run_on(functions, "latitude\ntranslate\n", "id,norte\n") == 1
  expect Stdout.out == """
    2 steps, 2 columns

    Steps
      1. latitude
           needs "lat"
           adds "latitude"
      2. translate
           needs "norte"
           adds "lat"
           removes "norte"

    Missing fields
      latitude (step 1) needs "lat" at line 8.
        translate (step 2) adds it, but too late.

    Proposed order
      translate  # moved from step 2
      latitude

    1 problem found.

    """
}

test "one collection: a check on a branch makes no need, though its test is settled" {
  functions = """
    def place(r):
        if "provincia" in r:
            return \{"province": r["provincia"]}
        return \{}

    def locate(r):
        height = r.pop("altitud", None)
        r.update(place(r))
        if height:
            r["metres"] = float(height)

    def check(r):
        if r["province"] and "lat" not in r:
            raise ValueError("no latitude")
    """
  expect run_on(functions, "locate\ncheck\n", "id,provincia\n", is_one_collection: true) == 0
  expect Stdout.out == """
    2 steps, 2 columns

    Steps
      1. locate
           may read "altitud", "provincia"
           may add "province", "metres"
           removes "altitud"
      2. check
           needs "province"

    Settled by this collection
      locate (step 1) finds "provincia".
      locate (step 1) doesn't find "altitud".
      locate (step 1) is sure to add "province".
      check (step 2) doesn't find "lat".

    No problems found.

    """
}

test "a name in the order that isn't a function exits with 2" {
  functions = """
    def split_name(r):
        r["genus"] = r["name"].split()[0]
    """
  expect run_on(functions, "split_nane\n", "id,name\n") == 2
  expect Stdout.out == "" and Log.lines[0].contains("split_nane")
}

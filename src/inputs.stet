// Reads the curator's order of steps, and the collection's column names.
import csv
import unicode

pub table Problem | message: Str {
  not_utf8        | "it isn't UTF-8 text"
  no_steps        | "it lists no steps"
  no_columns      | "its first line has no column names"
  no_header       | "no column names follow its sep= line"
}

// Reads a function's name from each line. A # starts a comment.
pub fn parse_order(text: Str) -> List<Text> {
  var names = List<Text>()
  for line in text.trim_prefix("\u{feff}").lines() {
    name = unicode.trim(line.cut('#').0)

    // Python compares its names in this form.
    if not name.is_empty() { names.push(unicode.nfkc(name)) }
  }

  if names.is_empty() { fail Problem.no_steps }
  names
}

const separators: List<csv.Separator> = [',', ';', '\t', '|']

// Returns none if the text isn't a row with this separator.
fn cells(text: Str, separator: csv.Separator) -> List<Text>? {
  rows = csv.rows(text, separator) catch _ { return none }
  rows.first()
}

// A name may have another separator in it, so the line under the header settles which is meant.
fn separator_of(header: Str, next_line: Str) -> csv.Separator {
  splitting = separators.filter(separator => (cells(header, separator)?.size else 0) > 1)
  fitting = splitting.filter(separator => {
    cells(header, separator)?.size == cells(next_line, separator)?.size
  })

  if fitting is [only] { return only }
  if splitting is [only] { return only }
  csv.guess_separator(header)
}

// Excel may start a file with a line such as sep=;
pub fn named_separator(first_line: [u8]) -> csv.Separator? {
  some([named]) = first_line.strip_prefix("sep=") else return none
  separators.first_where(separator => separator == named)
}

fn header_text(header: [u8]) -> Str {
  text = header.utf8() else fail Problem.not_utf8

  // UTF-16 without a byte-order mark passes for UTF-8 that's full of zero bytes.
  if text.has(0) { fail Problem.not_utf8 }
  text
}

// Reads the header of a delimited file. Names are kept exactly, since they become the records'
// keys.
pub fn parse_columns(header: [u8], next_line: [u8] = []) -> List<Text> {
  text = header_text(header)
  rows = csv.rows(text, separator_of(text, next_line.utf8_lossy()))
  rows.first() else fail Problem.no_columns
}

// Reads the header under a line that named its separator.
pub fn parse_columns_by(header: [u8], separator: csv.Separator) -> List<Text> {
  rows = csv.rows(header_text(header), separator)
  rows.first() else fail Problem.no_header
}

// Reads a line of a list of names, which may be in quotes as a header's may.
pub fn parse_listed_name(line: [u8]) -> Text {
  text = line.utf8() else fail Problem.not_utf8
  if cells(text, ',') is some([name]) { name } else { text }
}

// Whether a line opens or closes a quoted cell that has a line break in it.
pub fn has_unpaired_quote(line: [u8]) -> Bool { line.count(byte => byte == '"') % 2 == 1 }

test "an order may have comments and blank lines" {
  expect parse_order("\u{feff}# first\r\n a  # moved\n\nb\na") == ["a", "b", "a"]
  expect parse_order("an\u{303}o") == ["año"]
  expect parse_order("# nothing\n") fails Problem.no_steps
}

test "columns may be separated in any of the usual ways" {
  separator = each(",", ";", "\t", "|")
  expect parse_columns("id{separator}país{separator}\"a, b\"") == ["id", "país", "a, b"]
}

test "a column's name is kept exactly" {
  expect parse_columns("id, Name ") == ["id", " Name "]
  expect parse_columns("id") == ["id"]
}

test "a header that can't be read is refused" {
  expect parse_columns("") fails Problem.no_columns
  expect parse_columns([0xed]) fails Problem.not_utf8
  expect parse_columns(['a', 0, 'b', 0]) fails Problem.not_utf8
  expect parse_columns("a,\"b") fails csv.ParseError { .. }
}

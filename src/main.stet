// tracer [--this-collection] FUNCTIONS ORDER COLUMNS
//
// Reads the three files, and prints a report. It exits with 0 if it found no problems, 1 if it
// found some, 2 if an input can't be used and 3 if the report couldn't be written.
import cli
import csv
import io
import system
import ./inputs
import ./pipeline { Pipeline }
import ./python { SourceError }
import ./report
import ./steps { Step }

// Works out which fields each cleaning step needs, adds and removes.
data Options {
  functions: cli.File,  // a Python file with the cleaning functions, which is never run
  order: cli.File,  // a function's name on each line, in the order that they run
  columns: cli.File,  // a file with a CSV or tab-separated header, or a column's name on each line
  // follow only the branches that records with exactly these columns can take
  this_collection: Bool,
}

Options is cli.Cli {
  functions as "FUNCTIONS", order as "ORDER", columns as "COLUMNS"
}

type BadInput { message: Text }

fn read_order(file: cli.File) -> List<Text> {
  text = io.read_text(file.path()) catch e { fail BadInput { message: e.unquoted() } }
  inputs.parse_order(text) catch e { fail BadInput { message: "{file}: {e.message}" } }
}

fn read_header(edit reader: io.Reader) -> List<u8> {
  var header = reader.read_line() else return []
  var is_in_quotes = inputs.has_unpaired_quote(header)
  while is_in_quotes and reader.read_line() is some(line) {
    is_in_quotes = not inputs.has_unpaired_quote(line)
    header.push('\n')
    header.extend(line)
  }

  header
}

// The file may be the whole collection, so this stops at the line under a header. But a first line
// with only one name starts a list, with a name on each line.
fn read_column_names(path: Path) -> Set<Text> {
  var reader = io.reader(path)
  header = read_header(edit reader)
  if inputs.named_separator(header) is some(separator) {
    return Set.of(inputs.parse_columns_by(read_header(edit reader), separator))
  }

  var next_line = reader.read_line()
  names = inputs.parse_columns(header, next_line else [])
  var columns = Set.of(names)
  if names.size > 1 { return columns }
  while next_line is some(line) {
    if not line.is_empty() { columns.add(inputs.parse_listed_name(line)) }
    next_line = reader.read_line()
  }

  columns
}

fn read_columns(file: cli.File) -> Set<Text> {
  read_column_names(file.path()) catch e {
    fail BadInput {
      message: match e {
        io.Error(error) => error.unquoted()
        inputs.Problem(problem) => "{file}: {problem.message}"
        csv.ParseError(error) => "{file}: {error}"
      },
    }
  }
}

fn describe(error: SourceError) -> Text {
  match error {
    :invalid(invalid) => if invalid.line is some(line) {
      "line {line}: {invalid.message}"
    } else {
      invalid.message
    }
    :undefined(name) => "the order lists {report.quoted(name)}, but there's no such function"
    :takes_no_record(name) => "{name} has no parameter for the record"
  }
}

fn read_steps(file: cli.File, names: [Text]) -> List<Step> {
  claim if succeeds {
    any steps.read(_, listed) returned traced { listed == names and identical(result, traced) }
  }

  source = io.read(file.path()) catch e { fail BadInput { message: e.unquoted() } }
  steps.read(source, names) catch e { fail BadInput { message: "{file}: {describe(e)}" } }
}

fn run(options: Options) -> u8 {
  // The report is about the columns and steps that were read, in the order that was read.
  claim before read_steps(_, names) {
    any read_order(_) returned listed { names == listed }
  }

  claim before report.render(pipeline) {
    (any read_columns(_) returned columns { identical(pipeline.columns, columns) })
      and pipeline.is_one_collection == options.this_collection
      and any read_steps(_, _) returned traced { identical(pipeline.steps, traced) }
  }

  // It's printed as it was made, and the exit code says what it found.
  claim if succeeds and result != 3 {
    any report.render(_) returned found {
      io.printed() == found.text.bytes and result == if found.problems == 0 { 0 } else { 1 }
    }
  }

  columns = read_columns(options.columns)
  pipeline = Pipeline {
    columns,
    steps: read_steps(options.functions, read_order(options.order)),
    is_one_collection: options.this_collection,
  }

  found = report.render(pipeline)
  io.write_stdout(found.text) catch e {
    return io.report(3, "tracer: the report is incomplete: {e}")
  }

  if found.problems == 0 { 0 } else { 1 }
}

fn main() -> u8 {
  options = cli.read<Options>("tracer") catch e { return cli.report(e) }
  run(options) catch e { io.report(2, "tracer: {system.unquoted_line(e.message)}") }
}

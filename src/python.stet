// Asks Python's ast module what the curator's functions do. python.py answers the port.
import ./flow { Flow }

// Why a step is uncertain.
pub type Reason =
  | computed_read
  | computed_write
  | computed_removal
  | unfollowed_check
  | not_followed(Text)

pub data Doubt {
  line: Int,
  reason: Reason,
  // Whether the line only rewrites values under the record's own keys.
  keeps_keys: Bool,
  // The line only runs straight after one of these nodes of the graph.
  nodes: List<Size>,
}

pub data Function { flow: Flow, doubts: List<Doubt> }

pub type SourceError = invalid(Invalid) | undefined(Text) | takes_no_record(Text)
pub data Invalid { line: Int?, message: Text }

pub port Python {
  // Returns a function for each name. The source is parsed, and never run.
  read_functions(source: [u8], names: [Text]) readonly -> List<Function> fails SourceError
}

// What's known of a field, in every record of one collection.
import ./flow { Value }

pub type Knowledge =
  | absent
  | unknown
  | presumed  // It counts as guaranteed, but an uncertain step may have removed it.
  | there

// Returns what a step may be given under the field.
pub fn Knowledge.values(self) -> List<Value> {
  match self {
    :absent => [:absent]
    :unknown | :presumed => [:absent, :original]
    :there => [:original]
  }
}

// What an uncertain step may do to keys that its graph doesn't show.
pub data Unseen { adds: Bool = false, removes: Bool = false }

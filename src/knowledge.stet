// What's known of a field, in every record of one collection.
import ./effects { Effect }
import ./flow { Value }

pub type Knowledge =
  | absent
  | unknown
  | presumed  // It counts as guaranteed, but an uncertain step may have removed it.
  | there

pub fn Knowledge.is_guaranteed(self) -> Bool { self is :presumed | :there }

// Returns what a step may be given under the field.
pub fn Knowledge.values(self) -> List<Value> {
  match self {
    :absent => [:absent]
    :unknown | :presumed => [:absent, :original]
    :there => [:original]
  }
}

pub spec fn Knowledge.allows(self, given: Value) -> Bool {
  (given == :absent and self != :there) or (given == :original and self != :absent)
}

// What an uncertain step may do to keys that its graph doesn't show.
pub data Unseen { adds: Bool = false, removes: Bool = false }

// A field that's missing stays as it was, since a step doesn't guarantee what it needs.
pub fn Knowledge.after(self, effect: Effect) -> Knowledge {
  given = effect.when_present
  if effect.guarantees() or (@is_guaranteed() and not effect.may_remove()) {
    is_rewritten = given.written and not given.original and not effect.when_absent.absent
    is_sure = effect.guarantees() or is_rewritten or self == :there
    return if is_sure and effect.lost_at is none { :there } else { :presumed }
  }

  may_gain = self != :there and effect.when_absent.has_value()
  may_keep = self != :absent and given.has_value()
  if may_gain or may_keep { :unknown } else { :absent }
}

pub fn Knowledge.despite(self, unseen: Unseen) -> Knowledge {
  match self {
    :absent if unseen.adds => :unknown
    :there if unseen.removes => :presumed
    else => self
  }
}

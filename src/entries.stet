// What's reported to the trail, and the entries that it keeps.
import ./fields { Change, FieldPath, Fields, Value }
import ./lists { DeclaredLists }

// Each customer's entries are numbered from 1, in the order that they were recorded.
pub type EntryId = Int where it >= 1

pub data Record { type: Text, id: Text }

// What an application says that somebody did.
pub data Report {
  actor: Text,
  action: Text,
  correlation: Text?,
  record: Record,
  before: Fields,
  after: Fields,
}

pub data Entry {
  at: Moment,
  record: Record,
  cause: Cause,
  changes: List<Change>,
  lists: DeclaredLists = DeclaredLists {},
}

// An entry as one reader may see it. `masked` has the fields that changed, but whose values they
// may not see, and `keyed` has the lists whose keys are in the paths that they do see.
pub data Visible {
  id: Int,
  at: Moment,
  record: Record,
  cause: Cause,
  changes: List<Change>,
  masked: List<FieldPath>,
  keyed: List<FieldPath>,
}

// A record as its latest report left it, with just the fields that one reader may see.
pub data Snapshot {
  record: Record,
  entry: Int,
  at: Moment,
  fields: List<Field>,
  keyed: List<FieldPath>,
}

pub data Field { path: FieldPath, value: Value }

// A gap has no actor, so there's nobody that it could be pinned on.
pub type Cause = reported(Action) | gap(Gap)

pub type Kind = change | gap

pub fn Cause.kind(self) -> Kind {
  if self is :gap(_) { :gap } else { :change }
}

pub fn Cause.as_action(self) -> Action? {
  if self is :reported(action) { action } else { none }
}

pub fn Cause.as_gap(self) -> Gap? {
  if self is :gap(gap) { gap } else { none }
}

pub data Action { actor: Text, name: Text, correlation: Text?, group: Int }

// The record was edited at some time between its previous entry and this one.
pub data Gap { previous: Int, since: Moment }

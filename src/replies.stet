// How entries, records and groups are written in JSON.
import json { Json }
import ./entries { Kind, Snapshot, Visible }
import ./fields { Change, FieldPath, Value }
import ./groups { Group }
import ./pointers

data RecordReply { type: Text, id: Text }

// A value is left out if the field wasn't there, which isn't the same as null.
data ChangeReply { field: Text, before: json.RawJson?, after: json.RawJson? }

// A change has an actor, an action and a group, and a gap has `previous` and `since`.
pub data EntryReply {
  id: Int,
  kind: Kind,
  at: Moment,
  record: RecordReply,
  actor: Text?,
  action: Text?,
  correlation: Text?,
  group: Int?,
  previous: Int?,
  since: Moment?,
  changes: List<ChangeReply>,
  masked: List<Text>,
  keyed: List<Text>?,  // left out when it's empty
}

pub EntryReply is Json

pub fn entry(shown: Visible) -> EntryReply {
  (action, gap) = (shown.cause.as_action(), shown.cause.as_gap())
  EntryReply {
    id: shown.id,
    kind: shown.cause.kind(),
    at: shown.at,
    record: RecordReply { type: shown.record.type, id: shown.record.id },
    actor: action?.actor,
    action: action?.name,
    correlation: action?.correlation,
    group: action?.group,
    previous: gap?.previous,
    since: gap?.since,
    changes: shown.changes.map(change_reply),
    masked: shown.masked.map(pointers.format).sorted(),
    keyed: keyed_reply(shown.keyed),
  }
}

fn keyed_reply(lists: [FieldPath]) -> List<Text>? {
  if lists.is_empty() { none } else { lists.map(pointers.format).sorted() }
}

fn change_reply(change: Change) -> ChangeReply {
  ChangeReply {
    field: pointers.format(change.path),
    before: change.before.map(value_reply),
    after: change.after.map(value_reply),
  }
}

fn value_reply(value: Value) -> json.RawJson {
  source: Text = match value {
    :text(text) => json.quote(text)
    :literal(literal) => literal
    :object => `{}`
    :list => `[]`
  }

  json.RawJson.read_json(source) else panic("each of those is JSON")
}

data FieldReply { field: Text, value: json.RawJson }

pub data SnapshotReply {
  record: RecordReply,
  entry: Int,
  at: Moment,
  fields: List<FieldReply>,
  keyed: List<Text>?,  // left out when it's empty
}

pub SnapshotReply is Json

pub fn snapshot(shown: Snapshot) -> SnapshotReply {
  SnapshotReply {
    record: RecordReply { type: shown.record.type, id: shown.record.id },
    entry: shown.entry,
    at: shown.at,
    fields: shown.fields.map(field => FieldReply {
      field: pointers.format(field.path),
      value: value_reply(field.value),
    }),
    keyed: keyed_reply(shown.keyed),
  }
}

// It has either a correlation id or an actor.
pub data GroupReply {
  id: Int,
  correlation: Text?,
  actor: Text?,
  first_at: Moment,
  last_at: Moment,
  size: Int,
}

pub GroupReply is Json

pub fn group(id: Int, found: Group) -> GroupReply {
  GroupReply {
    id,
    correlation: if found.thread is :correlation(correlation) { correlation } else { none },
    actor: if found.thread is :actor(actor) { actor } else { none },
    first_at: found.first_at,
    last_at: found.last_at,
    size: found.size,
  }
}

// How entries and groups are written in JSON.
import json { Json }
import ./entries { Kind, Visible }
import ./fields { Change, Value }
import ./groups { Group }
import ./pointers

data RecordReply { type: Text, id: Text }

// A value is left out if the field wasn't there, which isn't the same as null.
data ChangeReply { field: Text, before: json.RawJson?, after: json.RawJson? }

// A change has an actor, an action and a group, and a gap has `previous` and `since`.
pub data EntryReply {
  id: Int,
  kind: Kind,
  at: Moment,
  record: RecordReply,
  actor: Text?,
  action: Text?,
  correlation: Text?,
  group: Int?,
  previous: Int?,
  since: Moment?,
  changes: List<ChangeReply>,
  masked: List<Text>,
  keyed: List<Text>?,  // left out when it's empty
}

pub EntryReply is Json

pub fn entry(shown: Visible) -> EntryReply {
  (action, gap) = (shown.cause.as_action(), shown.cause.as_gap())
  EntryReply {
    id: shown.id,
    kind: shown.cause.kind(),
    at: shown.at,
    record: RecordReply { type: shown.record.type, id: shown.record.id },
    actor: action?.actor,
    action: action?.name,
    correlation: action?.correlation,
    group: action?.group,
    previous: gap?.previous,
    since: gap?.since,
    changes: shown.changes.map(change_reply),
    masked: shown.masked.map(pointers.format).sorted(),
    keyed: if shown.keyed.is_empty() { none } else { shown.keyed.map(pointers.format).sorted() },
  }
}

fn change_reply(change: Change) -> ChangeReply {
  ChangeReply {
    field: pointers.format(change.path),
    before: change.before.map(value_reply),
    after: change.after.map(value_reply),
  }
}

fn value_reply(value: Value) -> json.RawJson {
  source: Text = match value {
    :text(text) => json.quote(text)
    :literal(literal) => literal
    :object => `{}`
    :list => `[]`
  }

  json.RawJson.read_json(source) else panic("each of those is JSON")
}

// It has either a correlation id or an actor.
pub data GroupReply {
  id: Int,
  correlation: Text?,
  actor: Text?,
  first_at: Moment,
  last_at: Moment,
  size: Int,
}

pub GroupReply is Json

pub fn group(id: Int, found: Group) -> GroupReply {
  GroupReply {
    id,
    correlation: if found.thread is :correlation(correlation) { correlation } else { none },
    actor: if found.thread is :actor(actor) { actor } else { none },
    first_at: found.first_at,
    last_at: found.last_at,
    size: found.size,
  }
}

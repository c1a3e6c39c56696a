// How entries are written in JSON.
import json { Json }
import ./fields { Change, Value }
import ./history { Entry }
import ./pointers

data RecordReply { type: Text, id: Text }

// A value is left out if the field wasn't there, which isn't the same as null.
data ChangeReply { field: Text, before: json.RawJson?, after: json.RawJson? }

pub data EntryReply {
  id: Int,
  at: Moment,
  record: RecordReply,
  actor: Text,
  action: Text,
  changes: List<ChangeReply>,
}

pub EntryReply is Json

pub fn entry(id: Int, shown: Entry) -> EntryReply {
  EntryReply {
    id,
    at: shown.at,
    record: RecordReply { type: shown.record.type, id: shown.record.id },
    actor: shown.actor,
    action: shown.action,
    changes: shown.changes.map(change_reply),
  }
}

fn change_reply(change: Change) -> ChangeReply {
  ChangeReply {
    field: pointers.format(change.path),
    before: change.before.map(value_reply),
    after: change.after.map(value_reply),
  }
}

fn value_reply(value: Value) -> json.RawJson {
  source: Text = match value {
    :text(text) => json.quote(text)
    :literal(literal) => literal
    :object => `{}`
    :list => `[]`
  }

  json.RawJson.read_json(source) else panic("each of those is JSON")
}

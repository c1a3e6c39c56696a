// The index that spares a search from reading every entry. Nothing from a record's fields is in it,
// since a search that's quicker for a right guess would give a masked value away.
import server/store
import ./entries { Entry }
import ./filters { Conditions }

pub type Tag =
  | gap
  | actor(Text)
  | action(Text)
  | correlation(Text)
  | group(Int)
  | record_type(Text)
  | record_id(Text)

pub spec fn Tag.is_on(self, entry: Entry) -> Bool {
  match self {
    :gap => entry.cause is :gap(_)
    :actor(actor) => entry.cause is :reported(action) and action.actor == actor
    :action(name) => entry.cause is :reported(action) and action.name == name
    :correlation(id) => entry.cause is :reported(action) and action.correlation == id
    :group(id) => entry.cause is :reported(action) and action.group == id
    :record_type(name) => entry.record.type == name
    :record_id(id) => entry.record.id == id
  }
}

pub spec fn Tag.is_asked_for(self, wanted: Conditions) -> Bool {
  match self {
    :gap => wanted.kind == :gap
    :actor(actor) => wanted.actor == actor
    :action(name) => wanted.action == name
    :correlation(id) => wanted.correlation == id
    :group(id) => wanted.group == id
    :record_type(name) => wanted.record_type == name
    :record_id(id) => wanted.record_id == id
  }
}

pub type TagKey = (Text, Text, Text)

pub fn Tag.key(self, customer: Str) -> TagKey {
  match self {
    :gap => (customer, "gap", "")
    :actor(actor) => (customer, "actor", actor)
    :action(action) => (customer, "action", action)
    :correlation(id) => (customer, "correlation", id)
    :group(id) => (customer, "group", "{id}")
    :record_type(name) => (customer, "record_type", name)
    :record_id(id) => (customer, "record_id", id)
  }
}

pub data EntryIndexes { tag: store.Index<TagKey> }

pub EntryIndexes is store.Indexes<(Text, Int), Entry> {
  fn add_keys(edit self, key: (Text, Int), entry: Entry) {
    claim every tag: Tag {
      if tag.is_on(entry) { @tag.has(tag.key(key.0)) }
    }

    for tag in of_entry(entry) { @tag.add(tag.key(key.0)) }
  }
}

fn of_entry(entry: Entry) -> List<Tag> {
  claim every tag: Tag { result.has(tag) == tag.is_on(entry) }

  var tags: List<Tag> = [:record_type(entry.record.type), :record_id(entry.record.id)]
  match entry.cause {
    :gap(_) => tags.push(:gap)
    :reported(action) => {
      tags.append([:actor(action.actor), :action(action.name), :group(action.group)])
      if action.correlation is some(id) { tags.push(:correlation(id)) }
    }
  }

  tags
}

// An entry can only meet the conditions if it has all of these.
pub fn required_by(wanted: Conditions) -> List<Tag> {
  claim every tag: Tag { result.has(tag) == tag.is_asked_for(wanted) }

  var tags = List<Tag>()
  if wanted.kind == :gap { tags.push(:gap) }
  if wanted.actor is some(actor) { tags.push(:actor(actor)) }
  if wanted.action is some(action) { tags.push(:action(action)) }
  if wanted.correlation is some(id) { tags.push(:correlation(id)) }
  if wanted.group is some(id) { tags.push(:group(id)) }
  if wanted.record_type is some(name) { tags.push(:record_type(name)) }
  if wanted.record_id is some(id) { tags.push(:record_id(id)) }
  tags
}

// Puts related actions in groups. A gap isn't an action, so it's never in one.
import server/store
import ./access { Reader, Writer }
import ./entries { Report }

// What a group's actions have in common: the application's correlation id, or else their actor.
pub type Thread = correlation(Text) | actor(Text)

pub data Group { thread: Thread, first_at: Moment, last_at: Moment, size: Int }

const longest_pause = 5m

type ThreadKey = (Text, Text, Text)

fn Thread.key(self, customer: Str) -> ThreadKey {
  match self {
    :correlation(id) => (customer, "correlation", id)
    :actor(name) => (customer, "actor", name)
  }
}

pub data GroupIndexes { thread: store.Index<ThreadKey> }

pub GroupIndexes is store.Indexes<(Text, Int), Group> {
  fn add_keys(edit self, key: (Text, Int), group: Group) { @thread.add(group.thread.key(key.0)) }
}

// By customer and id. A group has the id of its first entry.
pub type Groups {
  rows: store.Table<(Text, Int), Group, store.OnDisk, GroupIndexes> = store.Table(),
}

pub Groups is store.Tables

pub fn Groups.new() -> Groups { Groups {} }

fn Group.is_open(self, now: Moment) -> Bool {
  match @thread {
    :correlation(_) => true
    :actor(_) => now - @last_at <= longest_pause
  }
}

// Adds the entry that's being recorded for a report to its group, and returns the group's id.
pub fn Groups.join(edit self, writer: Writer, report: Report, entry: Int, now: Moment) -> Int {
  thread: Thread = if report.correlation is some(id) {
    :correlation(id)
  } else {
    :actor(report.actor)
  }

  newest =
    @rows.all_with_key(it => it.thread, thread.key(writer.customer)).reversed().limit(1).to_list()
  if newest.first() is some((key, group)) and group.is_open(now) {
    @rows.put(key, Group { ..group, last_at: now, size: group.size + 1 })
    return key.1
  }

  @rows.insert((writer.customer, entry), Group { thread, first_at: now, last_at: now, size: 1 })
  entry
}

// Returns groups with their ids, beginning with the one that was started last.
pub fn Groups.newest(self, reader: Reader, before: Int?, limit: Int) -> List<(Int, Group)> {
  @rows.all()
    .under(reader.customer)
    .before(before.map(id => (copy reader.customer, id)))
    .reversed()
    .limit(limit)
    .map(row => (row.key().1, row.value()))
}

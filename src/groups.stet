// Puts related actions in groups. A gap isn't an action, so it's never in one.
import server/store
import ./access { Reader, Writer }
import ./entries { Report }

// What a group's actions have in common: the application's correlation id, or else their actor.
pub type Thread = correlation(Text) | actor(Text)

pub data Group { thread: Thread, first_at: Moment, last_at: Moment, size: Int }

const longest_pause = 5m

type ThreadKey = (Text, Text, Text)

fn Thread.key(self, customer: Str) -> ThreadKey {
  match self {
    :correlation(id) => (customer, "correlation", id)
    :actor(name) => (customer, "actor", name)
  }
}

pub data GroupIndexes { thread: store.Index<ThreadKey> }

pub GroupIndexes is store.Indexes<(Text, Int), Group> {
  fn add_keys(edit self, key: (Text, Int), group: Group) { @thread.add(group.thread.key(key.0)) }
}

// By customer and id. A group has the id of its first entry.
pub type Groups {
  rows: store.Table<(Text, Int), Group, store.OnDisk, GroupIndexes> = store.Table(),
}

pub Groups is store.Tables

pub fn Groups.new() -> Groups { Groups {} }

fn Group.is_open(self, now: Moment) -> Bool {
  match @thread {
    :correlation(_) => true
    :actor(_) => now - @last_at <= longest_pause
  }
}

// Adds the entry that's being recorded for a report to its group, and returns the group's id.
pub fn Groups.join(edit self, writer: Writer, report: Report, entry: Int, now: Moment) -> Int {
  thread: Thread = if report.correlation is some(id) {
    :correlation(id)
  } else {
    :actor(report.actor)
  }

  newest =
    @rows.all_with_key(it => it.thread, thread.key(writer.customer)).reversed().limit(1).to_list()
  if newest.first() is some((key, group)) and group.is_open(now) {
    @rows.put(key, Group { ..group, last_at: now, size: group.size + 1 })
    return key.1
  }

  @rows.insert((writer.customer, entry), Group { thread, first_at: now, last_at: now, size: 1 })
  entry
}

// Groups with their ids. `next` is none if there are no older ones.
pub data GroupPage { groups: List<(Int, Group)>, next: Int? }

// Returns the groups that were started before the cursor's, beginning with the last.
pub fn Groups.page(self, reader: Reader, cursor: Int?, limit: Int) -> GroupPage {
  require limit >= 1

  // It has the customer's own groups, each once, and none from an earlier page.
  claim result.groups.size <= limit
  claim every (id, group) in result.groups {
    @rows.row((reader.customer, id)) == group and (if cursor is some(end) { id < end })
  }

  claim every j in 0..result.groups.size {
    every i in 0..j { result.groups[i].0 > result.groups[j].0 }
  }

  // The next page begins where this one ends, and has any group that this one leaves out.
  claim if result.next is some(next) {
    result.groups.size == limit and result.groups.last()?.0 == next
  }

  claim every id: Int {
    if @rows.row((reader.customer, id)) is not none and (if cursor is some(end) { id < end }) {
      (any found in result.groups { found.0 == id }) or (result.next is some(next) and id < next)
    }
  }

  var groups = List<(Int, Group)>()
  older = @rows.all().under(reader.customer).before(cursor.map(id => (copy reader.customer, id)))
  for row in older.reversed() {
    invariant groups.size <= limit
    invariant every (id, group) in groups {
      @rows.row((reader.customer, id)) == group and (if cursor is some(end) { id < end })
    }

    invariant every j in 0..groups.size {
      every i in 0..j { groups[i].0 > groups[j].0 }
    }

    invariant every id: Int {
      if _rest.rows_left().has((reader.customer, id)) {
        every found in groups { id < found.0 }
      } else if @rows.row((reader.customer, id)) is not none
          and (if cursor is some(end) { id < end }) {
        any found in groups { found.0 == id }
      }
    }

    if groups.size == limit { return GroupPage { next: groups[limit - 1].0, groups } }
    groups.push((row.key().1, row.value()))
  }

  GroupPage { groups, next: none }
}

// `State.rules` requires this of every change, so a group can't vanish between two pages.
pub spec fn Groups.keeps_groups_of(self, before: Groups) -> Bool {
  every key: (Text, Int) { before.rows.row(key) is none or @rows.row(key) is not none }
}

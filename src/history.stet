// Every customer's entries. Their tables are private, and an entry only leaves this module as a
// Visible, and a record as a Snapshot. So the code that filters, counts and replies never has a
// masked value to give away.
part history_snapshot, history_walk

import server/store
import ./access { Reader, Writer }
import ./comparing { Comparison, compare }
import ./entries { Action, Entry, EntryId, Field, Gap, Record, Report, Snapshot, Visible }
import ./fields { Change, FieldPath, Fields }
import ./filters { Conditions, Filter }
import ./groups { Groups }
import ./item_marks { EverDeclared }
import ./lists { Declaration, DeclaredLists }
import ./masking { Masked }
import ./patterns { Pattern }
import ./tags { EntryIndexes, Tag }
import ./timeline { IdRange, Timeline, are_in }
import ./walks { Collector, Order, Route }

// How a record's last entry left it.
data Latest { entry: Int, at: Moment, fields: Fields }

pub type History {
  // by customer and id
  entries: store.Table<(Text, Int), Entry, store.OnDisk, EntryIndexes> = store.Table(),

  // by customer, record type and record id
  latest: store.Table<(Text, Text, Text), Latest, store.OnDisk> = store.Table(),

  timeline: Timeline = Timeline(),
  pub readonly groups: Groups = Groups(),

  // By record type. These are applied as entries are read, so they cover the older ones too.
  pub sensitive: store.Table<Text, List<Pattern>> = store.Table(),

  // By record type. These are applied as reports arrive, so older entries keep their paths.
  pub readonly declarations: store.Table<Text, List<Declaration>> = store.Table(),

  // By record type, the fields of the declarations that have been removed. Masking goes by these
  // too.
  pub readonly former_lists: store.Table<Text, List<Pattern>> = store.Table(),
}

pub History is store.Tables

pub fn History.new() -> History { History {} }

// Replaces a type's declarations.
pub fn History.declare(edit self, record_type: Str, take declarations: List<Declaration>) {
  claim @remembers_lists_of(old self)

  in_force = Set.of(declarations.map(list => list.field))
  former = Set.of(@ever_declared(record_type)).difference(in_force)
  @former_lists.put(record_type, former.keys())
  @declarations.put(record_type, declarations)
}

// Returns the field of every declaration that the type has, or has had.
fn History.ever_declared(self, record_type: Str) -> List<Pattern> {
  claim every field: Pattern { result.has(field) == @has_declared(record_type, field) }

  var all = @declarations.read(record_type, in_force => in_force.map(list => list.field)) else []
  all.append(@former_lists.get(record_type) else [])
  all
}

spec fn History.has_declared(self, record_type: Str, field: Pattern) -> Bool {
  (@former_lists.row(record_type) else []).has(field)
    or (@declarations.row(record_type) else []).any(list => list.field == field)
}

// `State.rules` requires this of every change.
pub spec fn History.remembers_lists_of(self, before: History) -> Bool {
  every record_type: Text {
    every field: Pattern {
      if before.has_declared(record_type, field) { @has_declared(record_type, field) }
    }
  }
}

pub data Added { entry: EntryId, group: Int, gap: EntryId? }

// Records a report. If it starts from something other than the record's last known state, that
// difference is recorded first, as a gap.
pub fn History.add(
  edit self,
  writer: Writer,
  report: Report,
  now: Moment,
  given: ProofOnly<History>,
) -> Added {
  spec customer = writer.customer
  spec known = (old @latest).row((customer, report.record.type, report.record.id))
  spec last_id = (old self).last_id(customer)
  spec declared = (old @declarations).row(report.record.type) else []

  // This shows the rule in main.stet what the report was compared with.
  proved require every key: (Text, Text, Text) { @keeps_latest_of(given, key) }

  // The actor is charged with just the changes that were reported, whatever came before.
  claim @entries.row((customer, result.entry)) is some(entry)
    and entry.at == now
    and entry.cause is :reported(action)
    and action.actor == report.actor
    and action.name == report.action
    and action.correlation == report.correlation
    and action.group == result.group
    and entry.record == report.record
    and holds(entry, compare(report.before, report.after, declared))

  // There's a gap just when the report doesn't start where the last one ended, and comparing the
  // two finds a change. So no declaration can cause one for a report that starts exactly there.
  claim (result.gap is not none)
    == (known is some(last)
      and last.fields != report.before
      and not compare(last.fields, report.before, declared).changes.is_empty())

  // The gap holds every unexplained change, names nobody, and points to the last report.
  claim if result.gap is some(id) {
    known is some(last)
      and @entries.row((customer, id)) is some(gap)
      and gap.at == now
      and gap.cause == :gap(Gap { previous: last.entry, since: last.at })
      and gap.record == report.record
      and holds(gap, compare(last.fields, report.before, declared))
  }

  // They go at the end, with the gap first.
  claim if result.gap is some(id) {
    id == last_id + 1 and result.entry == last_id + 2
  } else {
    result.entry == last_id + 1
  }

  // Nothing else is recorded, so no other entry can charge the gap's changes to anyone.
  claim every owner: Text {
    every id: Int {
      (owner == customer and last_id < id <= result.entry)
        or identical(@entries.row((owner, id)), (old @entries).row((owner, id)))
    }
  }

  // Nor does a report change what's masked or declared.
  claim identical(@sensitive, old @sensitive)
  claim identical(@declarations, old @declarations)
  claim identical(@former_lists, old @former_lists)

  // The next report on this record will be compared with this one's result.
  claim @latest.row((customer, report.record.type, report.record.id)) is some(last)
    and last.entry == result.entry
    and last.at == now
    and identical(last.fields, report.after)
  claim @latest.differs_only_at(old @latest, (customer, report.record.type, report.record.id))

  claim if (old self).is_valid() { @is_valid() }
  claim if (old self).is_on_timeline() { @is_on_timeline() }

  Report { actor, action, correlation, record, before, after } = report
  record_key = (copy writer.customer, copy record.type, copy record.id)
  declarations = @declarations.get(record.type) else []

  var gap: EntryId? = none
  if @latest.get(record_key) is some(last) and last.fields != before {
    // There are no changes if only the order of a list's items differs, and it goes by key.
    unreported = compare(last.fields, before, declarations)
    if not unreported.changes.is_empty() {
      gap = @append(writer.customer, Entry {
        at: now,
        record,
        cause: :gap(Gap { previous: last.entry, since: last.at }),
        changes: take unreported.changes,
        lists: take unreported.lists,
      })
    }
  }

  group = @groups.join(writer, report, @next_id(writer.customer), now)
  reported = compare(before, after, declarations)
  entry = @append(writer.customer, Entry {
    at: now,
    record,
    cause: :reported(Action { actor, name: action, correlation, group }),
    changes: take reported.changes,
    lists: take reported.lists,
  })

  @latest.put(record_key, Latest { entry, at: now, fields: after })
  prove if (old self).is_valid() { @has_true_times() }
  prove if (old self).is_valid() { @knows_latest() }
  Added { entry, group, gap }
}

pub fn History.for_proofs(self) -> ProofOnly<History> { proof_only(self) }

spec fn holds(entry: Entry, compared: Comparison) -> Bool {
  entry.changes == compared.changes and identical(entry.lists, compared.lists)
}

spec fn History.last_id(self, customer: Str) -> Int { @entries.count_in(:under(customer)) }

fn History.next_id(self, customer: Str) -> EntryId { @entries.count_under(customer) + 1 }

fn History.append(edit self, customer: Str, take entry: Entry) -> EntryId {
  id = @next_id(customer)
  @timeline.add(customer, id, entry.at)
  @entries.insert((customer, id), entry)
  id
}

// About how many changes are read, or entries written, in one call of `extend_timeline`.
const catch_up_batch = 50_000

// Puts more of the entries that an older release saved on the timeline, and returns whether any may
// be left. They go in the order of their keys, so nothing may be posted until that's done.
pub fn History.extend_timeline(edit self) -> Bool {
  var work = 0
  for row in @entries.all().after(@timeline.last_key()) {
    ((customer, id), entry) = (row.key(), row.value())
    @timeline.add(customer, id, entry.at)
    work += 1 + entry.changes.size
    if work >= catch_up_batch { return true }
  }

  false
}

pub fn History.entry(self, reader: Reader, id: Int) -> Visible? {
  spec stored = @entries.row((reader.customer, id))
  claim (result is none) == (stored is none)
  claim if result is some(shown) { stored is some(entry) and @is_view(shown, reader, id, entry) }

  @view(reader, id, try @entries.get((reader.customer, id)))
}

fn History.view(self, reader: Reader, id: Int, entry: Entry) -> Visible {
  claim @is_view(result, reader, id, entry)
  claim result == @masked_form(reader, id, entry)

  Masked { changes, masked, keyed } = @mask(reader, entry.record.type, entry.changes, entry.lists)
  Visible { id, at: entry.at, record: entry.record, cause: entry.cause, changes, masked, keyed }
}

// `noted` has the lists that were declared when the changes were worked out.
fn History.mask(
  self,
  reader: Reader,
  record_type: Str,
  changes: [Change],
  noted: DeclaredLists,
) -> Masked {
  marks = if reader.is_auditor { [] } else { @sensitive.get(record_type) else [] }
  if marks.is_empty() {
    return masking.mask(changes, marks, EverDeclared { in_force: noted })
  }

  masking.mask(changes, marks, @lists_in(record_type, changes, noted))
}

fn History.lists_in(
  self,
  record_type: Str,
  changes: [Change],
  noted: DeclaredLists,
) -> EverDeclared {
  claim identical(result.in_force, noted)

  // It has every list that a declaration names, or ever did.
  claim every field: Pattern {
    if @has_declared(record_type, field) { result.has_lists_named(field, changes) }
  }

  EverDeclared.find(noted, changes, @ever_declared(record_type))
}

// An auditor sees every change. Anyone else sees those that aren't sensitive, and the outermost
// sensitive field that each of the others is in, named once.
spec fn History.is_view(self, shown: Visible, reader: Reader, id: Int, entry: Entry) -> Bool {
  marks = @sensitive.row(entry.record.type) else []
  declared = @lists_for(reader, entry)
  shown.id == id
    and shown.at == entry.at
    and shown.cause == entry.cause
    and shown.record == entry.record
    and shown.changes == entry.changes.filter(change => {
      reader.is_auditor or not masking.is_sensitive(change.path, marks, declared)
    })
    and shown.keyed.strictly_sorted((a, b) => a < b)
    and (every list: fields.FieldPath {
      shown.keyed.has(list)
        == (entry.lists.shows_keys_of(list)
          and (reader.is_auditor or not masking.is_sensitive(list, marks, declared)))
    })
    and shown.masked.strictly_sorted((a, b) => a < b)
    and every field: fields.FieldPath {
      shown.masked.has(field)
        == (not reader.is_auditor
          and entry.changes.any(
            change => masking.sensitive_field(change.path, marks, declared) == field
          ))
    }
}

// The lists that an entry is masked by. With nothing to mask, the code doesn't look for more.
spec fn History.lists_for(self, reader: Reader, entry: Entry) -> EverDeclared {
  if reader.is_auditor or (@sensitive.row(entry.record.type) else []).is_empty() {
    EverDeclared { in_force: entry.lists }
  } else {
    @lists_in(entry.record.type, entry.changes, entry.lists)
  }
}

// What `view` returns, for the claims that compare two histories.
spec fn History.masked_form(self, reader: Reader, id: Int, entry: Entry) -> Visible {
  left = if not reader.is_auditor and @sensitive.row(entry.record.type) is some(marks) {
    masking.mask(entry.changes, marks, @lists_for(reader, entry))
  } else {
    masking.mask(entry.changes, [], EverDeclared { in_force: entry.lists })
  }

  Visible {
    id,
    at: entry.at,
    record: entry.record,
    cause: entry.cause,
    changes: left.changes,
    masked: left.masked,
    keyed: left.keyed,
  }
}

// All of a customer's entries, oldest first, as the reader sees them. The claims about pages and
// counts describe them in terms of this alone.
pub spec fn History.seen_by(self, reader: Reader) -> [Visible] {
  opaque

  claim if @is_valid() { walks.is_numbered(result) }
  claim every shown in result {
    @entries.row((reader.customer, shown.id)) is some(entry)
      and shown == @masked_form(reader, shown.id, entry)
  }

  claim every id: Int {
    if @is_valid() and @entries.row((reader.customer, id)) is some(entry) {
      1 <= id <= result.size and result[id - 1] == @masked_form(reader, id, entry)
    }
  }

  var seen: [Visible] = []
  for done in 0..min(@last_id(reader.customer), Int.max_value()) {
    invariant if @is_valid() { seen.size == done and walks.is_numbered(seen) }
    invariant every shown in seen {
      @entries.row((reader.customer, shown.id)) is some(entry)
        and shown == @masked_form(reader, shown.id, entry)
    }

    if @entries.row((reader.customer, done + 1)) is some(entry) {
      seen = seen + [@masked_form(reader, done + 1, entry)]
    }
  }

  seen
}

pub spec fn History.masks_like(self, other: History) -> Bool {
  identical(@sensitive, other.sensitive)
    and identical(@declarations, other.declarations)
    and identical(@former_lists, other.former_lists)
}

// While the marks and declarations stay the same, new entries only add to the end of what a reader
// sees.
pub proof fn views_only_grow(before: History, after: History, reader: Reader) {
  require before.is_valid(), after.is_valid(), before.masks_like(after)
  require every key: (Text, Int) {
    before.entries.row(key) is none or identical(after.entries.row(key), before.entries.row(key))
  }

  claim before.seen_by(reader).is_prefix_of(after.seen_by(reader))

  (was, now) = (before.seen_by(reader), after.seen_by(reader))
  prove every i, shown in was {
    after.entries.row((reader.customer, i + 1)) is not none and i < now.size and now[i] == shown
  }
}

// Two histories look the same to an administrator if their entries do once they're masked.
// `masking.secrets_are_hidden` shows when that is.
pub proof fn views_hide_secrets(one: History, other: History, reader: Reader) {
  require one.is_valid(), other.is_valid(), one.masks_like(other)
  require not reader.is_auditor
  require every id: Int {
    match (one.entries.row((reader.customer, id)), other.entries.row((reader.customer, id))) {
      (some(a), some(b)) => identical(a, b)
        or (b == Entry { ..a, changes: b.changes, lists: b.lists }
          and one.sensitive.row(a.record.type) is some(marks)
          and masking.mask(a.changes, marks, one.lists_for(reader, a))
            == masking.mask(b.changes, marks, other.lists_for(reader, b)))
      (a, b) => a is none and b is none
    }
  }

  claim one.seen_by(reader) == other.seen_by(reader)

  (a, b) = (one.seen_by(reader), other.seen_by(reader))
  prove every i, shown in a {
    other.entries.row((reader.customer, i + 1)) is not none and i < b.size and b[i] == shown
  }

  prove every i in 0..b.size {
    one.entries.row((reader.customer, i + 1)) is not none and i < a.size
  }
}

// `State.rules` requires these two of every change. Paging relies on both.
pub fn History.keeps_entries_of(self, before: History) -> Bool {
  @entries.all_old_rows(before.entries, _ => false)
}

pub fn History.only_extends(self, before: History) -> Bool {
  @entries.all_changes(before.entries, ((customer, id), _, _) => {
    before.entries.count_under(customer) < id <= @entries.count_under(customer)
  })
}

// Outside its declared lists, a record's last known field only takes a value that one of its new
// entries shows. `State.rules` requires this of every change, so none can hide a gap by altering
// them ahead of a report.
pub spec fn History.explains_latest_since(self, before: History) -> Bool {
  every key: (Text, Text, Text) {
    every path: fields.FieldPath {
      if before.latest.row(key) is some(known)
          and @latest.row(key) is some(last)
          and not lists.is_below_any(path, before.declarations.row(key.1) else [])
          and known.fields.get(path) != last.fields.get(path) {
        any id: Int {
          id > before.last_id(key.0)
            and @entries.row((key.0, id)) is some(entry)
            and entry.record.type == key.1
            and entry.record.id == key.2
            and any change in entry.changes {
              change.path == path and change.after == last.fields.get(path)
            }
        }
      }
    }
  }
}

// By the rule in main.stet, every change leaves one of these two true of each record.
pub spec fn History.keeps_latest_of(self, before: History, key: (Text, Text, Text)) -> Bool {
  identical(@latest.row(key), before.latest.row(key))
}

pub spec fn History.has_as_latest(
  self,
  key: (Text, Text, Text),
  report: Report,
  added: Added,
) -> Bool {
  @latest.row(key) is some(last)
    and report.record.type == key.1
    and report.record.id == key.2
    and last.entry == added.entry
    and identical(last.fields, report.after)
}

// What searches and gaps take for granted. `State.rules` proves that every change keeps it true.
pub spec fn History.is_valid(self) -> Bool {
  @is_numbered() and @timeline.is_valid() and @has_true_times() and @knows_latest()
}

// A customer's entries have the ids from 1 up, with none left out.
spec fn History.is_numbered(self) -> Bool {
  every customer: Text {
    every id: Int {
      (@entries.row((customer, id)) is not none) == (1 <= id <= @last_id(customer))
    }
  }
}

spec fn History.has_true_times(self) -> Bool {
  every customer: Text {
    every id: Int {
      if @timeline.time_of(customer, id) is some(at) { @entries.row((customer, id))?.at == at }
    }
  }
}

// This is false of an older release's data, until `extend_timeline` is done.
pub spec fn History.is_on_timeline(self) -> Bool {
  every customer: Text {
    every id: Int {
      if @entries.row((customer, id)) is not none { @timeline.time_of(customer, id) is not none }
    }
  }
}

// `latest` has just the records that have entries, and points to the last entry of each. So no
// record is forgotten, and a gap's `previous` and `since` are those of the report before it.
spec fn History.knows_latest(self) -> Bool {
  (every customer: Text {
    every id: Int {
      if @entries.row((customer, id)) is some(entry) {
        @latest.row((customer, entry.record.type, entry.record.id)) is some(last)
          and id <= last.entry
      }
    }
  })
    and every key: (Text, Text, Text) {
      if @latest.row(key) is some(last) {
        @entries.row((key.0, last.entry)) is some(entry)
          and entry.record.type == key.1
          and entry.record.id == key.2
          and entry.at == last.at
          and entry.cause is :reported(_)
      }
    }
}

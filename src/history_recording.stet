// Records a report, and the gap before it.
part of history

pub data Added { entry: EntryId, group: Int, gap: EntryId? }

// Records a report. If it starts from something other than the record's last known state, that
// difference is recorded first, as a gap.
pub fn History.add(
  edit self,
  writer: Writer,
  report: Report,
  now: Moment,
  given: ProofOnly<History>,
) -> Added {
  spec customer = writer.customer
  spec known = (old @latest).row((customer, report.record.type, report.record.id))
  spec last_id = (old self).last_id(customer)
  spec declared = (old @declarations).row(report.record.type) else []

  // This shows the rule in main.stet what the report was compared with.
  proved require every key: (Text, Text, Text) { @keeps_latest_of(given, key) }

  // The actor is charged with just the changes that were reported, whatever came before.
  claim @entries.row((customer, result.entry)) is some(entry)
    and entry.at == now
    and entry.cause is :reported(action)
    and action.actor == report.actor
    and action.name == report.action
    and action.correlation == report.correlation
    and action.group == result.group
    and entry.record == report.record
    and holds(entry, compare(report.before, report.after, declared))

  // There's a gap just when the report doesn't start where the last one ended, and comparing the
  // two finds a change. So no declaration can cause one for a report that starts exactly there.
  claim (result.gap is not none)
    == (known is some(last)
      and last.fields != report.before
      and not compare(last.fields, report.before, declared).changes.is_empty())

  // The gap holds every unexplained change, names nobody, and points to the last report.
  claim if result.gap is some(id) {
    known is some(last)
      and @entries.row((customer, id)) is some(gap)
      and gap.at == now
      and gap.cause == :gap(Gap { previous: last.entry, since: last.at })
      and gap.record == report.record
      and holds(gap, compare(last.fields, report.before, declared))
  }

  // They go at the end, with the gap first.
  claim if result.gap is some(id) {
    id == last_id + 1 and result.entry == last_id + 2
  } else {
    result.entry == last_id + 1
  }

  // Nothing else is recorded, so no other entry can charge the gap's changes to anyone.
  claim every owner: Text {
    every id: Int {
      (owner == customer and last_id < id <= result.entry)
        or identical(@entries.row((owner, id)), (old @entries).row((owner, id)))
    }
  }

  // Nor does a report change what's masked or declared.
  claim identical(@sensitive, old @sensitive)
  claim identical(@declarations, old @declarations)
  claim identical(@former_lists, old @former_lists)

  // The next report on this record will be compared with this one's result.
  claim @latest.row((customer, report.record.type, report.record.id)) is some(last)
    and last.entry == result.entry
    and last.at == now
    and identical(last.fields, report.after)
  claim @latest.differs_only_at(old @latest, (customer, report.record.type, report.record.id))

  claim if (old self).is_valid() { @is_valid() }
  claim if (old self).is_on_timeline() { @is_on_timeline() }

  Report { actor, action, correlation, record, before, after } = report
  record_key = (copy writer.customer, copy record.type, copy record.id)
  declarations = @declarations.get(record.type) else []

  var gap: EntryId? = none
  if @latest.get(record_key) is some(last) and last.fields != before {
    // There are no changes if only the order of a list's items differs, and it goes by key.
    unreported = compare(last.fields, before, declarations)
    if not unreported.changes.is_empty() {
      gap = @append(writer.customer, Entry {
        at: now,
        record,
        cause: :gap(Gap { previous: last.entry, since: last.at }),
        changes: take unreported.changes,
        lists: take unreported.lists,
      })
    }
  }

  group = @groups.join(writer, report, @next_id(writer.customer), now)
  reported = compare(before, after, declarations)
  entry = @append(writer.customer, Entry {
    at: now,
    record,
    cause: :reported(Action { actor, name: action, correlation, group }),
    changes: take reported.changes,
    lists: take reported.lists,
  })

  @latest.put(record_key, Latest { entry, at: now, fields: after })
  prove if (old self).is_valid() { @has_true_times() }
  prove if (old self).is_valid() { @knows_latest() }
  Added { entry, group, gap }
}

pub fn History.for_proofs(self) -> ProofOnly<History> { proof_only(self) }

spec fn holds(entry: Entry, compared: Comparison) -> Bool {
  entry.changes == compared.changes and identical(entry.lists, compared.lists)
}

fn History.next_id(self, customer: Str) -> EntryId { @entries.count_under(customer) + 1 }

fn History.append(edit self, customer: Str, take entry: Entry) -> EntryId {
  id = @next_id(customer)
  @timeline.add(customer, id, entry.at)
  @entries.insert((customer, id), entry)
  id
}

// By the rule in main.stet, every change leaves one of these two true of each record.
pub spec fn History.keeps_latest_of(self, before: History, key: (Text, Text, Text)) -> Bool {
  identical(@latest.row(key), before.latest.row(key))
}

pub spec fn History.has_as_latest(
  self,
  key: (Text, Text, Text),
  report: Report,
  added: Added,
) -> Bool {
  @latest.row(key) is some(last)
    and report.record.type == key.1
    and report.record.id == key.2
    and last.entry == added.entry
    and identical(last.fields, report.after)
}

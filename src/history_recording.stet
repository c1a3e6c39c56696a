// Records a report, and the gap before it.
part of history

pub data Added { entry: EntryId, group: Int, gap: EntryId? }

// Records a report. If it starts from something other than the record's last known state, that
// difference is recorded first, as a gap.
pub fn History.record_report(edit self, writer: Writer, report: Report, now: Moment) -> Added {
  known = @latest_of(writer.customer, report.record)
  @add(writer, report, known, now)
}

// `known` is a parameter so that `only_reports_moved_latest` can say what a report was compared
// with. A claim about calls only sees `self` as the call left it.
fn History.add(edit self, writer: Writer, report: Report, known: Latest?, now: Moment) -> Added {
  spec customer = writer.customer
  spec last_id = (old self).last_id(customer)
  spec in_force = (old @declarations).row(report.record.type) else []

  proved require identical(known, @latest.row((customer, report.record.type, report.record.id)))

  // The actor is charged with just the changes that were reported, whatever came before.
  claim @entries.row((customer, result.entry)) is some(entry)
    and entry.at == now
    and entry.cause is :reported(action)
    and action.actor == report.actor
    and action.name == report.action
    and action.correlation == report.correlation
    and action.group == result.group
    and entry.record == report.record
    and holds(entry, compare(report.before, report.after, in_force))

  // There's a gap just when the report doesn't start where the last one ended, and comparing the
  // two finds a change. So no declaration can cause one for a report that starts exactly there.
  claim (result.gap is not none)
    == (known is some(last)
      and last.fields != report.before
      and not compare(last.fields, report.before, in_force).changes.is_empty())

  // The gap holds every unexplained change, names nobody, and points to the last report.
  claim if result.gap is some(id) {
    known is some(last)
      and @entries.row((customer, id)) is some(gap)
      and gap.at == now
      and gap.cause == :gap(Gap { previous: last.entry, since: last.at })
      and gap.record == report.record
      and holds(gap, compare(last.fields, report.before, in_force))
  }

  // They go at the end, with the gap first.
  claim if result.gap is some(id) {
    id == last_id + 1 and result.entry == last_id + 2
  } else {
    result.entry == last_id + 1
  }

  // Nothing else is recorded, so no other entry can charge the gap's changes to anyone.
  claim every owner: Text {
    every id: Int {
      (owner == customer and last_id < id <= result.entry)
        or identical(@entries.row((owner, id)), (old @entries).row((owner, id)))
    }
  }

  // Nor does a report change what's masked or declared.
  claim identical(@marks, old @marks)
  claim identical(@declarations, old @declarations)
  claim identical(@former_lists, old @former_lists)

  // The next report on this record will be compared with this one's result.
  claim @latest.row((customer, report.record.type, report.record.id)) is some(last)
    and last.entry == result.entry
    and last.at == now
    and identical(last.fields, report.after)
  claim @latest.differs_only_at(old @latest, (customer, report.record.type, report.record.id))

  claim if (old self).is_valid() { @is_valid() }
  claim if (old self).is_on_timeline() { @is_on_timeline() }

  Report { actor, action, correlation, record, before, after } = report
  record_key = (copy writer.customer, copy record.type, copy record.id)
  declarations = @declarations.get(record.type) else []

  var gap: EntryId? = none
  if known is some(last) and last.fields != before {
    // There are no changes if only the order of a list's items differs, and it goes by key.
    unreported = compare(last.fields, before, declarations)
    if not unreported.changes.is_empty() {
      gap = @append(writer.customer, Entry {
        at: now,
        record,
        cause: :gap(Gap { previous: last.entry, since: last.at }),
        changes: take unreported.changes,
        lists: take unreported.lists,
      })
    }
  }

  group = @groups.join(writer, report, @next_id(writer.customer), now)
  reported = compare(before, after, declarations)
  entry = @append(writer.customer, Entry {
    at: now,
    record,
    cause: :reported(Action { actor, name: action, correlation, group }),
    changes: take reported.changes,
    lists: take reported.lists,
  })

  @latest.put(record_key, Latest { entry, at: now, fields: after })
  prove if (old self).is_valid() { @has_true_times() }
  prove if (old self).is_valid() { @knows_latest() }
  Added { entry, group, gap }
}

spec fn holds(entry: Entry, compared: Comparison) -> Bool {
  entry.changes == compared.changes and identical(entry.lists, compared.lists)
}

fn History.next_id(self, customer: Str) -> EntryId { @entries.count_under(customer) + 1 }

fn History.append(edit self, customer: Str, take entry: Entry) -> EntryId {
  id = @next_id(customer)
  @timeline.add(customer, id, entry.at)
  @entries.insert((customer, id), entry)
  id
}

// Whether each record's last known state is as it was, or else is the result of a report that was
// compared with just that. main.stet claims this of every change to the store.
pub spec fn History.only_reports_moved_latest(self, before: History) -> Bool {
  every key: (Text, Text, Text) {
    @keeps_latest_of(before, key)
      or any History.add(_, writer, report, known, _) returned added {
        writer.customer == key.0
          and before.has_latest(key, known)
          and @ends_with_report(key, report, added)
      }
  }
}

spec fn History.keeps_latest_of(self, before: History, key: (Text, Text, Text)) -> Bool {
  identical(@latest.row(key), before.latest.row(key))
}

spec fn History.has_latest(self, key: (Text, Text, Text), known: Latest?) -> Bool {
  identical(@latest.row(key), known)
}

spec fn History.ends_with_report(
  self,
  key: (Text, Text, Text),
  report: Report,
  added: Added,
) -> Bool {
  @latest.row(key) is some(last)
    and report.record.type == key.1
    and report.record.id == key.2
    and last.entry == added.entry
    and identical(last.fields, report.after)
}

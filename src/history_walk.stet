// Reads the entries that match a search, and as few others as it can.
part of history

// Gives the collector the entries that match the filter, as the reader sees them. Returns whether
// it had room for them all.
pub fn History.walk(
  self,
  reader: Reader,
  filter: Filter,
  route: Route,
  edit collector: any Collector,
) -> Bool {
  spec seen = @seen_by(reader)
  spec matches = route.matches(seen, filter)

  proved require collector.taken().is_empty()

  // It takes the matches in order, skips none, and only stops early if the collector is full.
  claim if @is_valid() and index_was_right() {
    collector.taken().is_prefix_of(matches) and result == (collector.taken().size == matches.size)
  }

  claim result or not collector.has_room()

  // A search with no tag doesn't depend on the index.
  claim if every tag: Tag { not tag.is_asked_for(filter.wanted) } { index_was_right() }

  customer = reader.customer
  order = route.order
  proof @matches_are_stored(reader, filter, route)
  ids = @ids_to_read(customer, filter, route) else {
    prove if @is_valid() and matches.size > 0 { @entries.row((customer, matches[0].id)) is none }
    return true
  }

  prove if @is_valid() {
    every shown in matches { ids.has(shown.id) }
  }

  first = (copy customer, ids.first)
  last = (copy customer, ids.last)
  rarest = tags.required_by(filter.wanted)
    .sorted_by(tag => @entries.count_by(it => it.tag, tag.key(customer)))

  spec var past = id_before(ids, order)
  if rarest.first() is some(tag) {
    prove tag.is_asked_for(filter.wanted)
    prove if @is_valid() {
      every shown in matches { @has_tag(customer, shown.id, tag) }
    }

    tagged = @entries.all_with_key(it => it.tag, tag.key(customer)).from(first).through(last)
    rows = if order is :newest { tagged.reversed() } else { tagged }
    for row in rows {
      invariant if @is_valid() and index_was_right() {
        order.has_taken(collector.taken(), matches, past)
      }

      key = row.key()
      rely_on_index(
        proof_only(
          key.0 == customer
            and ids.has(key.1)
            and order.has_before(past, key.1)
            and @skips_no_tag(customer, tag, order, past, key.1)
        )
      )
      shown = @view(reader, key.1, row.value())
      prove if index_was_right() {
        @entries.row((customer, key.1)) is some(entry)
          and shown == @masked_form(reader, key.1, entry)
      }

      proof if @is_valid() and index_was_right() {
        route.takes_step(seen, filter, collector.taken(), past, shown)
      }

      if not offer(filter, shown, edit collector) { return false }
      spec past = key.1
    }

    rely_on_index(proof_only(@skips_no_tag(customer, tag, order, past, id_after(ids, order))))
    prove if @is_valid() and index_was_right() { collector.taken().size == matches.size }
  } else {
    all = @entries.all().from(first).through(last)
    rows = if order is :newest { all.reversed() } else { all }
    for row in rows {
      invariant every id: Int {
        _rest.rows_left().has((customer, id))
          == (ids.has(id)
            and order.has_before(past, id)
            and @entries.row((customer, id)) is not none)
      }

      invariant if @is_valid() { order.has_taken(collector.taken(), matches, past) }

      key = row.key()
      prove key.0 == customer and order.has_before(past, key.1)
      shown = @view(reader, key.1, row.value())
      proof if @is_valid() {
        route.takes_step(seen, filter, collector.taken(), past, shown)
      }

      if not offer(filter, shown, edit collector) { return false }
      spec past = key.1
    }

    prove if @is_valid() { collector.taken().size == matches.size }
  }

  true
}

// Returns false if it's a match, and there's no room for it.
fn offer(filter: Filter, take shown: Visible, edit collector: any Collector) -> Bool {
  claim result or not collector.has_room()

  if not filter.matches(shown) { return true }
  if not collector.has_room() { return false }
  collector.add(shown)
  true
}

// Returns none if there's nothing left to read.
fn History.ids_to_read(self, customer: Str, filter: Filter, route: Route) -> IdRange? {
  // It doesn't go back over the cursor.
  claim if result is some(ids) { route.reaches(ids.first) and route.reaches(ids.last) }

  // It leaves out no entry that's in the period and beyond the cursor.
  claim every id: Int {
    if @is_valid()
        and @entries.row((customer, id)) is some(entry)
        and filter.allows_time(entry.at)
        and route.reaches(id) {
      result is some(ids) and ids.has(id)
    }
  }

  Conditions { from, until, .. } = filter.wanted
  var ids = if from is none and until is none {
    IdRange { first: 1, last: @entries.count_under(customer) }
  } else {
    try @timeline.ids_between(customer, from, until)
  }

  match (route.order, route.past) {
    (_, none) => {}
    (:newest, some(past)) => ids.last = min(ids.last, past - 1)
    (:oldest, some(past)) => ids.first = max(ids.first, try past.checked_add(1))
  }

  if ids.first <= ids.last { ids } else { none }
}

// The prover doesn't know which rows an index on disk gives. So `walk` says here what it takes for
// granted: that they're the customer's, in range and in order, and that none with the tag is left
// out. Nothing checks that as it runs. search.tests compares the real index with a plain model.
fn rely_on_index(_fact: ProofOnly<Bool>) {}

pub spec fn index_was_right() -> Bool {
  every rely_on_index(fact) returned _ { fact }
}

// Whether no entry between `past` and `next` has the tag.
spec fn History.skips_no_tag(
  self,
  customer: Str,
  tag: Tag,
  order: Order,
  past: Int,
  next: Int,
) -> Bool {
  every id: Int {
    if order.has_before(past, id) and order.has_before(id, next) { not @has_tag(customer, id, tag) }
  }
}

spec fn History.has_tag(self, customer: Str, id: Int, tag: Tag) -> Bool {
  @entries.row((customer, id)) is some(entry) and tag.is_on(entry)
}

spec fn id_before(ids: IdRange, order: Order) -> Int {
  if order is :newest { ids.last + 1 } else { ids.first - 1 }
}

spec fn id_after(ids: IdRange, order: Order) -> Int {
  if order is :newest { ids.first - 1 } else { ids.last + 1 }
}

// Masking leaves alone all that the timeline and the index go by.
proof fn History.matches_are_stored(self, reader: Reader, filter: Filter, route: Route) {
  claim every shown in route.matches(@seen_by(reader), filter) {
    @entries.row((reader.customer, shown.id)) is some(entry)
      and entry.cause == shown.cause
      and entry.record == shown.record
      and filter.allows_time(entry.at)
      and route.reaches(shown.id)
  }
}

// Reads the entries that match a search, and as few others as it can.
part of history

// Gives the collector the entries that match the filter, as the reader sees them. Returns whether
// it had room for them all.
pub fn History.walk(
  self,
  reader: Reader,
  filter: Filter,
  route: Route,
  edit collector: any Collector,
) -> Bool {
  spec matches = route.matches(@seen_by(reader), filter)

  proved require collector.taken().is_empty()

  // It takes the matches in order, skips none, and only stops early if the collector is full.
  claim if @is_valid() and index_was_right() { begins(collector.taken(), matches, result) }
  claim result or not collector.has_room()

  // A search with no tag doesn't depend on the index.
  claim if every tag: Tag { not tag.is_asked_for(filter.wanted) } { index_was_right() }

  customer = reader.customer
  proof @matches_are_stored(reader, filter, route)
  rarest = tags.required_by(filter.wanted)
    .sorted_by(tag => @entries.count_by(it => it.tag, tag.key(customer)))
  ranges = @ids_to_read(customer, filter, route)
  spec order = route.order
  spec start = if order is :newest { @last_id(customer) + 1 } else { 0 }
  spec var past = start
  prove if @is_valid() { order.has_taken(collector.taken(), matches, past) }
  prove if @is_valid() {
    every shown in matches { are_in(ranges, shown.id) }
  }

  for i, ids in ranges {
    invariant past == if i == 0 { start } else { last_in(ranges[i - 1], order) }
    invariant if @is_valid() and index_was_right() {
      order.has_taken(collector.taken(), matches, past)
    }

    invariant if rarest.is_empty() { index_was_right() }

    proof if @is_valid() and index_was_right() {
      order.skips_to(collector.taken(), matches, past, first_in(ids, order))
    }

    had_room = if rarest.first() is some(tag) {
      @walk_tagged(reader, filter, route, ids, tag, edit collector)
    } else {
      @walk_all(reader, filter, route, ids, edit collector)
    }

    if not had_room { return false }

    spec past = last_in(ids, order)
  }

  prove if @is_valid() {
    every shown in matches { not order.has_before(past, shown.id) }
  }

  true
}

// Whether `taken` is the first of the matches, and `is_all` says if there are no more.
spec fn begins(taken: [Visible], matches: [Visible], is_all: Bool) -> Bool {
  taken.is_prefix_of(matches) and is_all == (taken.size == matches.size)
}

// Whether a walk that was given these ids took all of their matches, or else as many as would fit.
spec fn has_walked(
  taken: [Visible],
  matches: [Visible],
  ids: IdRange,
  order: Order,
  had_room: Bool,
) -> Bool {
  if had_room {
    order.has_taken(taken, matches, last_in(ids, order))
  } else {
    begins(taken, matches, false)
  }
}

fn History.walk_all(
  self,
  reader: Reader,
  filter: Filter,
  route: Route,
  ids: IdRange,
  edit collector: any Collector,
) -> Bool {
  spec matches = route.matches(@seen_by(reader), filter)
  spec is_next = @is_valid()
    and ids.first <= ids.last
    and route.reaches(ids.first)
    and route.reaches(ids.last)
    and route.order.has_taken((old collector).taken(), matches, id_before(ids, route.order))

  proved require if @is_valid() {
    every shown in matches { @entries.row((reader.customer, shown.id)) is not none }
  }

  claim if is_next {
    has_walked(collector.taken(), matches, ids, route.order, result)
  }

  claim result or not collector.has_room()

  (customer, order) = (reader.customer[..], route.order)
  all = @entries.all().from((customer, ids.first)).through((customer, ids.last))
  rows = if order is :newest { all.reversed() } else { all }
  spec var past = id_before(ids, order)
  for row in rows {
    invariant if is_next { order.has_taken(collector.taken(), matches, past) }
    invariant if is_next { past == id_before(ids, order) or ids.has(past) }
    invariant every id: Int {
      _rest.rows_left().has((customer, id))
        == (ids.has(id) and order.has_before(past, id) and @entries.row((customer, id)) is not none)
    }

    key = row.key()
    prove key.0 == customer and ids.has(key.1) and order.has_before(past, key.1)
    proof if is_next { order.skips_to(collector.taken(), matches, past, key.1) }
    if not @offer(reader, filter, route, key.1, row.value(), edit collector) { return false }

    spec past = key.1
  }

  proof if is_next {
    order.skips_to(collector.taken(), matches, past, id_after(ids, order))
  }

  true
}

fn History.walk_tagged(
  self,
  reader: Reader,
  filter: Filter,
  route: Route,
  ids: IdRange,
  tag: Tag,
  edit collector: any Collector,
) -> Bool {
  spec matches = route.matches(@seen_by(reader), filter)
  spec is_next = @is_valid()
    and ids.first <= ids.last
    and route.reaches(ids.first)
    and route.reaches(ids.last)
    and route.order.has_taken((old collector).taken(), matches, id_before(ids, route.order))

  proved require if @is_valid() {
    every shown in matches { @has_tag(reader.customer, shown.id, tag) }
  }

  claim if is_next and index_was_right() {
    has_walked(collector.taken(), matches, ids, route.order, result)
  }

  claim result or not collector.has_room()

  (customer, order) = (reader.customer[..], route.order)
  tagged = @entries
    .all_with_key(it => it.tag, tag.key(customer))
    .from((customer, ids.first))
    .through((customer, ids.last))
  rows = if order is :newest { tagged.reversed() } else { tagged }
  spec var past = id_before(ids, order)
  for row in rows {
    invariant if is_next and index_was_right() {
      order.has_taken(collector.taken(), matches, past)
        and (past == id_before(ids, order) or ids.has(past))
    }

    key = row.key()
    rely_on_index(
      proof_only(key.0 == customer and ids.has(key.1) and order.has_before(past, key.1))
    )
    rely_on_index(proof_only(@skips_no_tag(customer, tag, order, past, key.1)))
    proof if is_next and index_was_right() {
      order.skips_to(collector.taken(), matches, past, key.1)
    }

    if not @offer(reader, filter, route, key.1, row.value(), edit collector) { return false }

    spec past = key.1
  }

  rely_on_index(proof_only(@skips_no_tag(customer, tag, order, past, id_after(ids, order))))
  proof if is_next and index_was_right() {
    order.skips_to(collector.taken(), matches, past, id_after(ids, order))
  }

  true
}

// Takes a walk past one entry. Returns false if it's a match, and there's no room for it.
fn History.offer(
  self,
  reader: Reader,
  filter: Filter,
  route: Route,
  id: Int,
  entry: Entry,
  edit collector: any Collector,
) -> Bool {
  spec matches = route.matches(@seen_by(reader), filter)
  spec is_next = @is_valid()
    and identical(@entries.row((reader.customer, id)), some(entry))
    and route.reaches(id)
    and route.order.has_taken((old collector).taken(), matches, route.order.previous(id))

  claim if is_next and result { route.order.has_taken(collector.taken(), matches, id) }
  claim if is_next and not result { begins(collector.taken(), matches, false) }
  claim result or not collector.has_room()

  shown = @view(reader, id, entry)
  proof if is_next {
    route.takes_step(@seen_by(reader), filter, collector.taken(), shown)
  }

  if not filter.matches(shown) { return true }
  if not collector.has_room() { return false }
  collector.add(shown)
  true
}

// Returns the ranges in the route's order.
fn History.ids_to_read(self, customer: Str, filter: Filter, route: Route) -> List<IdRange> {
  // It doesn't go back over the cursor.
  claim if @is_valid() {
    every ids in result {
      1 <= ids.first <= ids.last <= @last_id(customer)
        and route.reaches(ids.first)
        and route.reaches(ids.last)
    }
  }

  claim if @is_valid() {
    every j in 0..result.size {
      every i in 0..j {
        route.order.has_before(last_in(result[i], route.order), first_in(result[j], route.order))
      }
    }
  }

  // It leaves out no entry that's in the period and beyond the cursor.
  claim every id: Int {
    if @is_valid()
        and @entries.row((customer, id)) is some(entry)
        and filter.allows_time(entry.at)
        and route.reaches(id) {
      are_in(result, id)
    }
  }

  // It has no entry from outside the period, so none of those can slow a search.
  claim every ids in result {
    every id: Int {
      if @is_valid() and @entries.row((customer, id)) is some(entry) and ids.has(id) {
        filter.allows_time(entry.at)
      }
    }
  }

  Conditions { from, until, .. } = filter.wanted
  var wanted = IdRange { first: 1, last: @entries.count_under(customer) }
  match (route.order, route.past) {
    (_, none) => {}
    (:newest, some(past)) => wanted.last = min(wanted.last, past - 1)
    (:oldest, some(past)) => wanted.first = min(wanted.last, past) + 1
  }

  if wanted.first > wanted.last { return [] }
  if from is none and until is none { return [wanted] }
  ranges = @timeline.ids_between(customer, wanted, from, until)
  if route.order is :newest { ranges } else { ranges.reversed() }
}

// The prover doesn't know which rows an index on disk gives. So `walk_tagged` says here what it
// takes for granted: that they're the customer's, in range and in order, and that none with the tag
// is left out. Nothing checks that as it runs. search.tests compares the real index with a plain
// model.
fn rely_on_index(_fact: ProofOnly<Bool>) {}

pub spec fn index_was_right() -> Bool {
  every rely_on_index(fact) returned _ { fact }
}

// Whether no entry between `past` and `next` has the tag.
spec fn History.skips_no_tag(
  self,
  customer: Str,
  tag: Tag,
  order: Order,
  past: Int,
  next: Int,
) -> Bool {
  every id: Int {
    if order.has_before(past, id) and order.has_before(id, next) { not @has_tag(customer, id, tag) }
  }
}

spec fn History.has_tag(self, customer: Str, id: Int, tag: Tag) -> Bool {
  @entries.row((customer, id)) is some(entry) and tag.is_on(entry)
}

spec fn first_in(ids: IdRange, order: Order) -> Int {
  if order is :newest { ids.last } else { ids.first }
}

spec fn last_in(ids: IdRange, order: Order) -> Int {
  if order is :newest { ids.first } else { ids.last }
}

spec fn id_before(ids: IdRange, order: Order) -> Int {
  if order is :newest { ids.last + 1 } else { ids.first - 1 }
}

spec fn id_after(ids: IdRange, order: Order) -> Int {
  if order is :newest { ids.first - 1 } else { ids.last + 1 }
}

// Masking leaves alone all that the timeline and the index go by.
proof fn History.matches_are_stored(self, reader: Reader, filter: Filter, route: Route) {
  claim every shown in route.matches(@seen_by(reader), filter) {
    @entries.row((reader.customer, shown.id)) is some(entry)
      and entry.cause == shown.cause
      and entry.record == shown.record
      and filter.allows_time(entry.at)
      and route.reaches(shown.id)
  }
}

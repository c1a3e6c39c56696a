// What follows from the claim on `page`.
part of search

// What a reader may see fixes the whole page, including where it ends and its cursor. So no page
// can depend on a masked value.
pub proof fn view_fixes_page(
  one: Page,
  other: Page,
  seen: [Visible],
  filter: Filter,
  paging: Paging,
) {
  require one.is_page_of(seen, filter, paging), other.is_page_of(seen, filter, paging)

  claim one == other

  prove one.entries.size >= other.entries.size or other.entries[..one.entries.size] == one.entries
  prove other.entries.size >= one.entries.size or one.entries[..other.entries.size] == other.entries
}

// One request for a page: the history as its reader could see it then, and the page that they got.
pub spec data Fetch { seen: [Visible], paging: Paging, page: Page }

// Whether a client began with no cursor, and passed each page's `next` back. Any number of entries
// may arrive between two pages, and each page may have a limit of its own.
spec fn follows_cursors(fetches: [Fetch], filter: Filter, order: Order) -> Bool {
  fetches.size > 0
    and fetches[0].paging.cursor is none
    and (every fetch in fetches {
      fetch.paging.order == order
        and walks.is_numbered(fetch.seen)
        and fetch.page.is_page_of(fetch.seen, filter, fetch.paging)
    })
    and every i in 1..fetches.size {
      fetches[i - 1].page.next is some(next)
        and fetches[i].paging.cursor == next
        and fetches[i - 1].seen.is_prefix_of(fetches[i].seen)
    }
}

spec fn entries_on(fetches: [Fetch]) -> [Visible] {
  last = fetches.last() else return []
  entries_on(fetches[..fetches.size - 1]) + last.page.entries
}

pub proof fn pages_give_each_match_once(fetches: [Fetch], filter: Filter, order: Order) {
  require follows_cursors(fetches, filter, order), fetches[fetches.size - 1].page.next is none

  spec got = entries_on(fetches)
  spec at_first = fetches[0].seen
  spec at_last = fetches[fetches.size - 1].seen

  // Newest first, they hold what matched at the start. Oldest first, they also hold what came
  // later.
  claim got == Route { order, past: none }.matches(
    if order is :newest { at_first } else { at_last },
    filter,
  )

  // Either way, nothing comes twice, and nothing that matched at the start is missed.
  claim every j in 0..got.size {
    every i in 0..j { got[i].id != got[j].id }
  }

  claim every entry in at_first { got.has(entry) == filter.is_met_by(entry) }

  seen = if order is :newest { at_first } else { at_last }
  histories_grow(fetches, filter, order, 0, fetches.size - 1)
  pages_so_far(fetches, filter, order, seen, fetches.size)
  prove fetches[..fetches.size] == fetches
  same_members_sorted(
    got,
    Route { order, past: none }.matches(seen, filter),
    (a, b) => order.has_before(a.id, b.id),
  )
}

proof fn histories_grow(fetches: [Fetch], filter: Filter, order: Order, i: Int, j: Int) {
  require follows_cursors(fetches, filter, order), 0 <= i <= j < fetches.size
  decreases j
  claim fetches[i].seen.is_prefix_of(fetches[j].seen)

  if i < j { histories_grow(fetches, filter, order, i, j - 1) }
}

// Whether `got` has, in order, just the matches as far as the id `next`, or all of them if it's
// none.
spec fn has_matches_up_to(
  got: [Visible],
  seen: [Visible],
  filter: Filter,
  order: Order,
  next: Int?,
) -> Bool {
  (every j in 0..got.size {
    every i in 0..j { order.has_before(got[i].id, got[j].id) }
  })
    and (every entry in got {
      seen.has(entry) and filter.is_met_by(entry) and not is_beyond(entry, next, order)
    })
    and (every entry in seen {
      if filter.is_met_by(entry) and not is_beyond(entry, next, order) { got.has(entry) }
    })
    and (if next is some(id) { 1 <= id <= seen.size })
}

spec fn is_beyond(entry: Visible, next: Int?, order: Order) -> Bool {
  next is some(id) and order.has_before(id, entry.id)
}

proof fn pages_so_far(fetches: [Fetch], filter: Filter, order: Order, seen: [Visible], done: Int) {
  require follows_cursors(fetches, filter, order), 1 <= done <= fetches.size
  require seen == fetches[if order is :newest { 0 } else { fetches.size - 1 }].seen
  decreases done
  claim has_matches_up_to(
    entries_on(fetches[..done]),
    seen,
    filter,
    order,
    fetches[done - 1].page.next,
  )

  histories_grow(fetches, filter, order, done - 1, fetches.size - 1)
  if done > 1 { pages_so_far(fetches, filter, order, seen, done - 1) }
  prove entries_on(fetches[..done])
    == entries_on(fetches[..done - 1]) + fetches[done - 1].page.entries
  one_more_page(entries_on(fetches[..done - 1]), fetches[done - 1], seen, filter, order)
}

proof fn one_more_page(
  got: [Visible],
  fetch: Fetch,
  seen: [Visible],
  filter: Filter,
  order: Order,
) {
  require fetch.paging.order == order, walks.is_numbered(seen), walks.is_numbered(fetch.seen)
  require fetch.page.is_page_of(fetch.seen, filter, fetch.paging)
  require if fetch.paging.cursor is some(cursor) {
    has_matches_up_to(got, seen, filter, order, cursor)
  } else {
    got.is_empty()
  }

  require if order is :newest {
    seen.is_prefix_of(fetch.seen) and (fetch.paging.cursor is not none or seen == fetch.seen)
  } else {
    fetch.seen.is_prefix_of(seen) and (fetch.page.next is not none or seen == fetch.seen)
  }

  claim has_matches_up_to(got + fetch.page.entries, seen, filter, order, fetch.page.next)

  Page { entries, next } = fetch.page
  matches = fetch.paging.route().matches(fetch.seen, filter)
  prove every entry in entries { matches.has(entry) }
  prove every entry in entries { 1 <= entry.id <= seen.size and seen[entry.id - 1] == entry }
  prove every entry in matches { entries.has(entry) != is_beyond(entry, next, order) }
  prove every entry in seen { is_beyond(entry, next, order) or fetch.seen.has(entry) }
}

// Turns a period into ranges of entry ids, so that a search for it reads no other entry. The clock
// can be set back, so entries aren't always in the order of their times. A *run* is a stretch of
// them that is.
import server/store

// Both ends are included.
pub data IdRange { first: Int, last: Int }

pub spec fn IdRange.has(self, id: Int) -> Bool { @first <= id <= @last }

data Stamp { at: Moment, run_start: Int }

// By customer and id, as the entries are.
pub type Timeline { stamps: store.Table<(Text, Int), Stamp, store.OnDisk> = store.Table() }
pub Timeline is store.Tables { removed = ["hours"] }

pub fn Timeline.new() -> Timeline { Timeline {} }

pub spec fn Timeline.time_of(self, customer: Str, id: Int) -> Moment? {
  @stamps.row((customer, id))?.at
}

// Each run has all of its entries, and their times never go back.
pub spec fn Timeline.is_valid(self) -> Bool {
  every customer: Text {
    every id: Int {
      if @stamps.row((customer, id)) is some(stamp) {
        stamp.run_start <= id and every earlier in stamp.run_start..id {
          @stamps.row((customer, earlier)) is some(other)
            and other.run_start == stamp.run_start
            and other.at <= stamp.at
        }
      }
    }
  }
}

pub fn Timeline.add(edit self, customer: Str, id: Int, at: Moment) {
  claim if (old self).is_valid() { @is_valid() }
  claim every owner: Text {
    every other: Int {
      @time_of(owner, other)
        == if owner == customer and other == id {
          some(at)
        } else {
          (old self).time_of(owner, other)
        }
    }
  }

  run_start = if @stamps.get((customer, id - 1)) is some(last) and last.at <= at {
    last.run_start
  } else {
    id
  }

  @stamps.insert((customer, id), Stamp { at, run_start })
}

// Returns the key of the last entry that it has, in the order of their keys.
pub fn Timeline.last_key(self) -> (Text, Int)? { @stamps.all().reversed().limit(1).keys().pop() }

// Returns those of the ids that are in the period, with the highest range first.
pub fn Timeline.ids_between(
  self,
  customer: Str,
  ids: IdRange,
  from: Moment?,
  until: Moment?,
) -> List<IdRange> {
  claim if @is_valid() { are_apart(result, ids) }
  claim every id: Int {
    if @is_valid() and ids.has(id) {
      @time_of(customer, id) is some(at) and are_in(result, id) == is_between(at, from, until)
    }
  }

  var found = List<IdRange>(), last = ids.last
  while last >= ids.first {
    invariant if @is_valid() {
      last <= ids.last and are_apart(found, ids) and every range in found { last < range.first }
    }

    invariant every id: Int {
      if @is_valid() and ids.has(id) and id > last {
        @time_of(customer, id) is some(at) and are_in(found, id) == is_between(at, from, until)
      }
    }

    run = IdRange { first: max(@stamp(customer, last).run_start, ids.first), last }
    start = if from is some(time) { @first_since(customer, run, time) } else { run.first }
    end = if until is some(time) { @first_since(customer, run, time) } else { run.last + 1 }
    if start < end { found.push(IdRange { first: start, last: end - 1 }) }
    last = run.first - 1
  }

  found
}

pub spec fn is_between(at: Moment, from: Moment?, until: Moment?) -> Bool {
  (if from is some(start) { start <= at }) and (if until is some(end) { at < end })
}

pub spec fn are_in(ranges: [IdRange], id: Int) -> Bool {
  any range in ranges { range.has(id) }
}

// Each has some of `ids`, and is wholly below those before it.
pub spec fn are_apart(ranges: [IdRange], ids: IdRange) -> Bool {
  (every range in ranges { ids.first <= range.first <= range.last <= ids.last })
    and every j in 0..ranges.size {
      every i in 0..j { ranges[j].last < ranges[i].first }
    }
}

// Returns the first of a run's entries that isn't before the time, or else the id after them all.
fn Timeline.first_since(self, customer: Str, run: IdRange, time: Moment) -> Int {
  spec is_run = @is_valid()
    and @stamps.row((customer, run.last)) is some(stamp)
    and stamp.run_start <= run.first <= run.last

  claim if is_run { run.first <= result <= run.last + 1 }
  claim every id: Int {
    if is_run and run.has(id) {
      @time_of(customer, id) is some(at) and (at < time) == (id < result)
    }
  }

  // Most runs are wholly on one side of it.
  if @stamp(customer, run.last).at < time { return run.last + 1 }
  if @stamp(customer, run.first).at >= time { return run.first }

  var before = run.first, since = run.last
  while since - before > 1 {
    // Both ends stay in the run.
    invariant if is_run { run.first <= before < since <= run.last }

    // The time is always after one end.
    invariant @time_of(customer, before) is some(at) and at < time

    // It's never after the other.
    invariant @time_of(customer, since) is some(at) and at >= time

    middle = before + (since - before) / 2
    if @stamp(customer, middle).at < time { before = middle } else { since = middle }
  }

  since
}

fn Timeline.stamp(self, customer: Str, id: Int) -> Stamp {
  @stamps.get((customer, id))
    else panic("every entry is on the timeline once the server has started")
}

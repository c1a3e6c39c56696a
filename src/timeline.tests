fn minute(n: i16) -> Moment { Moment.epoch() + 1m * n }

fn expect_exact(times: [i16], from: i16?, until: i16?) {
  var timeline = Timeline()
  for i, time in times { timeline.add("acme", i + 1, minute(time)) }

  var wanted = List<Int>(), found = List<Int>()
  for i, time in reverse times {
    if time >= (from else time) and not (until is some(end) and time >= end) { wanted.push(i + 1) }
  }

  all = IdRange { first: 1, last: times.size }
  for ids in timeline.ids_between("acme", all, from.map(minute), until.map(minute)) {
    for id in reverse ids.first..=ids.last { found.push(id) }
  }

  expect found == wanted
}

test "a period has just its own entries, in whatever order their times come" (
  times: List<i16>,
  from: i16?,
  until: i16?,
) {
  expect_exact(times, from, until)
  expect_exact(times.sorted(), from, until)
}

test "a period has just its own entries, though they share times at its edges" {
  (from, until) = (i16(each(0..7)), i16(each(0..7)))
  expect_exact([1, 1, 2, 2, 2, 4, 5, 5, 2, 2, 3, 1], from, until)
}

test "other times and other customers are left out" {
  var timeline = Timeline()
  for i, time in [i16(59), 60, 119, 120] { timeline.add("acme", i + 1, minute(time)) }
  timeline.add("acme2", 1, minute(60))
  all = IdRange { first: 1, last: 4 }
  expect timeline.ids_between("acme", all, minute(60), minute(120))
    == [IdRange { first: 2, last: 3 }]
  expect timeline.ids_between("acme", all, minute(90), minute(120))
    == [IdRange { first: 3, last: 3 }]
  expect timeline.ids_between("acme", all, minute(180), none).is_empty()
  expect timeline.ids_between("acme", all, minute(120), minute(0)).is_empty()
}

fn minute(n: i16) -> Moment { Moment.epoch() + 1m * n }

test "a period has just its own entries, in whatever order their times come" (
  times: List<i16>,
  from: i16?,
  until: i16?,
) {
  var timeline = Timeline()
  for id, time in times { timeline.add("acme", id, minute(time)) }

  found = timeline.ids_between("acme", from.map(minute), until.map(minute))
  for id, time in times {
    expect (found is some(ids) and ids.first <= id <= ids.last)
      == (time >= (from else time) and not (until is some(end) and time >= end))
  }
}

test "other hours and other customers are left out" {
  var timeline = Timeline()
  for id, time in [i16(59), 60, 119, 120] { timeline.add("acme", id, minute(time)) }
  timeline.add("acme2", 9, minute(60))
  expect timeline.ids_between("acme", minute(90), minute(120)) == IdRange { first: 1, last: 2 }
  expect timeline.ids_between("acme", minute(180), none) is none
  expect timeline.ids_between("acme", minute(120), minute(0)) is none
}

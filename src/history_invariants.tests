import server/saved_state
import ./state { State }

// Returns whether a key's holder may make this edit to a history that has entries 1 and 2. Its
// tests break each rule on purpose. No route does, so nothing else would notice a weakened one.
fn is_allowed(make_edit: fn(edit History)) -> Bool {
  var before = State {}
  for id in 1..=2 { before.history.entries.insert(("acme", id), a_gap(0)) }
  var after = copy before, tx = saved_state.fake_tx("a key", Moment.epoch())
  make_edit(edit after.history)
  saved_state.run_rules(before, after, edit tx)
  tx.broken_rule is none
}

test "an entry is never altered or removed" {
  expect not is_allowed(history => history.entries.put(("acme", 1), a_gap(9)))
  expect not is_allowed(history => history.entries.remove(("acme", 2)))
}

test "a new entry goes at the end" {
  expect is_allowed(history => history.entries.insert(("acme", 3), a_gap(0)))
  expect is_allowed(history => history.entries.insert(("other", 1), a_gap(0)))
  expect not is_allowed(history => history.entries.insert(("acme", each(0, 4)), a_gap(0)))
}

test "only the operator says what's sensitive" {
  expect not is_allowed(history => history.marks.put("settings", []))
}

test "only the operator declares lists" {
  expect not is_allowed(history => history.declarations.put("settings", []))
  expect not is_allowed(history => history.former_lists.put("settings", []))
}

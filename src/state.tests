test "only the operator issues and revokes keys" {
  var with_key = State {}
  with_key.keys.insert("id", Key { role: :auditor, customer: "*", label: "mine", hash: "00" })
  for (before, after) in [(State {}, copy with_key), (copy with_key, State {})] {
    var tx = saved_state.fake_tx("id", Moment.epoch())
    saved_state.run_rules(before, after, edit tx)
    expect tx.broken_rule is not none
  }
}

import ./comparing { declared }

test "a list that was declared is remembered, and only once" {
  var history = History()

  // An older release saved just the declarations in force.
  history.declarations.put("settings", [declared("/a", "id")])
  for field in ["/b", "/b", "/a", "/b"] {
    history.declare("settings", [declared(field)])
    expect history.declared_fields("settings").sorted() == [["a"], ["b"]]
  }

  expect history.declared_fields("team").is_empty()
}

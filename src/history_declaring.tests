import ./comparing { declared }

test "a list that was declared is remembered, and only once" {
  var history = History()

  // An older release saved just the declarations in force.
  history.declarations.put("settings", [declared("/a", "id")])
  for field in ["/b", "/b", "/a", "/b"] {
    history.declare("settings", [declared(field)])
    expect history.ever_declared("settings").sorted() == [["a"], ["b"]]
  }

  expect history.ever_declared("team").is_empty()
}

import tasks
import server/scenarios { TestClient, move_clock }
import ./scenes { entries, holder, page_through, report, with_server }

with scenarios

fn group_of(app: TestClient, actor: Str, correlation: Str? = none) -> Int {
  app.post(entries, report(actor, `{}`, `{}`, correlation: correlation)).int_at("group")
}

test "a pause of just over five minutes ends an actor's group" {
  start = Moment.epoch()
  group = Group { thread: :actor("ann"), first_at: start - 1h, last_at: start, size: 2 }
  expect group.is_open(start + 5m) and not group.is_open(start + 5m + 1ms)
}

test "an actor's run of actions is one group, whoever else acts meanwhile" {
  with_server(() => {
    app = holder("application")
    for _ in 0..3 {
      expect group_of(app, "ann") == 1 and group_of(app, "bo") == 2
      move_clock(4m)
    }

    move_clock(2m)
    expect group_of(app, "ann") == 7 and group_of(app, "ann") == 7
  })
}

test "a correlation id groups actions across actors and time, and is apart from any run" {
  with_server(() => {
    (app, admin) = (holder("application"), holder("administrator"))
    expect group_of(app, "ann") == 1
    expect group_of(app, "ann", "ann") == 2
    move_clock(48h)
    expect group_of(app, "bo", "ann") == 2
    expect admin.get("/customers/acme/count?group=2").int_at("count") == 2
    expect admin.get("/customers/acme/count?correlation=ann&action=update").int_at("count") == 2

    first = admin.get("/customers/acme/groups?limit=1")
    expect first.text_at("groups.0.correlation") == "ann" and first.int_at("groups.0.size") == 2
    expect first.text_at("groups.0.first_at") == admin.get("{entries}/2").text_at("at")
    expect first.text_at("groups.0.last_at") == admin.get("{entries}/3").text_at("at")

    second = admin.get("/customers/acme/groups?limit=1&cursor={first.int_at("next")}")
    expect second.text_at("groups.0.actor") == "ann" and second.json_at("next") == "null"
  })
}

test "paging gives each group once, while new ones start and old ones grow" {
  with_server(() => {
    (app, admin) = (holder("application"), holder("administrator"))
    for actor in ["ann", "bo", "ann", "cy", "di", "ed", "fay"] { _ = group_of(app, actor) }

    var started = 0
    ids = page_through(admin, "groups", "limit={each(1, 2, 4)}", () => {
      started += 1
      expect group_of(app, "ann", "job {started}") > 7
      expect group_of(app, "ann") == 1 and group_of(app, "fay") == 7
    })

    expect ids == [7, 6, 5, 4, 2, 1]
  })
}

test "no group is skipped or repeated when posts race with the pages" {
  with_server(() => {
    (app, admin) = (holder("application"), holder("administrator"))
    for actor in ["ann", "bo", "cy"] { _ = group_of(app, actor) }

    (started, ids) = simulate(
      only: [],
      () => tasks.all(
        () => tasks.map_index(3, i => group_of(app, "newcomer {i}")),
        () => page_through(admin, "groups", "limit=1", () => {}),
      ),
    )

    expect started.sorted() == [4, 5, 6]
    expect ids.size >= 3 and ids.reversed() == List.filled_by(ids.size, i => i + 1)
  })
}

test "a gap isn't in the group of the actions around it" {
  with_server(() => {
    (app, admin) = (holder("application"), holder("administrator"))
    _ = group_of(app, "ann")
    expect app.post(entries, report("ann", "null", `{}`)).body == `{"id":3,"group":1,"gap":2}`
    expect admin.get("/customers/acme/count?group=1").int_at("count") == 2
    expect admin.get("/customers/acme/groups").int_at("groups.0.size") == 2
  })
}

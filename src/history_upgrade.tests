import server/rules
import server/saved_state
import server/saved_state_disk
import server/scenarios { kill, set_disk_fault, start }
import ./main
import ./scenes { holder, operator_token }
import ./state { database }

test "the entries that an older release saved are put on the timeline, a batch at a time" {
  var history = History()
  change = Change { path: [], before: none, after: :object }
  for customer in ["acme", "acme2"] {
    for i, hour in [1, 2, 1] {
      at = Moment.epoch() + 1h * hour
      changes = List.filled(catch_up_batch / 2, change)
      history.entries.insert((customer, i + 1), Entry { ..a_gap(0), at, changes })
    }
  }

  expect List.filled_by(4, _ => history.extend_timeline()) == [true, true, true, false]

  // A later start finds nothing to do, whichever customers have posted since.
  for customer in ["a", "acme", "b"] { _ = history.append(customer, a_gap(0)) }
  expect not history.extend_timeline()

  filter = Filter(Conditions { from: Moment.epoch() + 1h, until: Moment.epoch() + 2h })
  for customer in ["acme", "acme2"] {
    expect history.ids_to_read(customer, filter, Route { order: :oldest, past: none })
      == [IdRange { first: 1, last: 1 }, IdRange { first: 3, last: 3 }]
  }
}

// Leaves two entries off the timeline, as an older release did.
fn save_old_data() {
  with saved_state.Store = saved_state_disk.open(database) {
    database.change(rules.no_caller(), (state, _) => {
      for id in 1..=2 { state.history.entries.insert(("acme", id), a_gap(0)) }
    })

    database.close()
  }
}

fn main_on_old_data() -> u8 {
  if Env.get("IS_FIRST_START") == "yes" {
    save_old_data() catch _ { return 1 }
  }

  main.main()
}

test "an older release's entries are found by their period, even once the disk is full"
    with scenarios {
  settings: List<Text> = ["OPERATOR_TOKEN={operator_token}", "IS_FIRST_START=yes"]
  scenarios.run(main_on_old_data, settings: settings, () => {
    auditor = holder("auditor")
    expect auditor.get("/customers/acme/count?until=1970-01-01T00:00:01Z").int_at("count") == 2
    kill()
    set_disk_fault(:full)
    start(["IS_FIRST_START=no"])
    expect auditor.get("/customers/acme/count?until=1970-01-01T00:00:01Z").int_at("count") == 2
  })
}

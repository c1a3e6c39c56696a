// Rule 6: each report is recorded once, however and by whichever key it's sent again.
import tasks
import server/rules
import server/saved_state_disk
import server/scenarios { Reply, TestClient, kill, move_clock, power_loss, start }
import ./main
import ./scenes {
  bearer, entries, holder, issue_key, operator, operator_token, report, with_server,
}
import ./state { database }

with scenarios

type App = billing | support
type Customer = acme | other
type Person = ann | bo
type IdempotencyKey = one | two

data Post { key: IdempotencyKey?, customer: Customer, actor: Person }

type Event = nothing | keys_are_replaced | power_fails | a_day_passes

// The route takes each of these for the same URL.
type Url = plain | with_query | with_empty_query | escaped_customer

fn Url.for_customer(self, name: Str) -> Text {
  match self {
    :plain => "/customers/{name}/entries"
    :with_query => "/customers/{name}/entries?attempt=2"
    :with_empty_query => "/customers/{name}/entries?"
    :escaped_customer => "/customers/%{Int(name[0]).hex(2)}{name[1..]}/entries"
  }
}

// A post is sent, something happens, and then it's sent again, perhaps by the other application.
data Round {
  post: Post,
  first_by: App,
  first_to: Url,
  meanwhile: Event,
  again_by: App,
  again_to: Url,
}

fn Post.send(self, app: TestClient, url: Url = :plain) -> Reply {
  client = if @key is some(key) { app.with_header("idempotency-key", key.name) } else { app }
  client.post(url.for_customer(@customer.name), report(@actor.name, `{"n":1}`, `{"n":2}`))
}

// An application's current key, and what it has sent under each idempotency key that day.
type Holder { id: Text, client: TestClient, sent: Map<IdempotencyKey, Post> = Map() }

fn Holder.new(app: App) -> Holder {
  key = issue_key("application", "*")
  Holder { id: key.text_at("id"), client: bearer(app.name, key.text_at("token")) }
}

type Model {
  holders: List<Holder>,
  answers: Map<Post, Text> = Map(),  // to that day's posts that had an idempotency key
  recorded: List<Post> = [],
}

fn Model.post(edit self, app: App, post: Post, url: Url) {
  edit sender = @holders[Int(app)]
  reply = post.send(sender.client, url)
  if post.key is some(key) and sender.sent.get_or_insert(key, post) != post {
    expect reply.status() == 409
    return
  }

  expect reply.status() == 201
  if @answers.get(post) is some(first) {
    expect reply.body == first
  } else {
    @recorded.push(post)
    if post.key is not none { @answers[post] = reply.body }
  }
}

fn Model.play(edit self, event: Event) {
  match event {
    :nothing => {}
    :keys_are_replaced => for app in App.all {
      expect operator().delete("/keys/{@holders[Int(app)].id}").status() == 204
      @holders[Int(app)] = Holder(app)
    }
    :power_fails => {
      power_loss()
      start([])
    }
    :a_day_passes => {
      move_clock(25h)
      @answers.clear()
      for edit sender in @holders { sender.sent.clear() }
    }
  }
}

test "every new report is recorded, and no retry is" (rounds: List<Round>) {
  set_time_limit(5m)
  with_server(() => {
    var model = Model { holders: App.all.map(app => Holder(app)) }
    for round in rounds {
      model.post(round.first_by, round.post, round.first_to)
      model.play(round.meanwhile)
      model.post(round.again_by, round.post, round.again_to)
    }

    auditor = holder("auditor", "*")
    for customer in Customer.all {
      // Each report starts from 1 and ends at 2, so each but the first follows a gap.
      reports = model.recorded.count(post => post.customer == customer)
      count = "/customers/{customer.name}/count"
      expect auditor.get("{count}?kind=change").int_at("count") == reports
      expect auditor.get("{count}?kind=gap").int_at("count") == max(reports - 1, 0)
    }
  })
}

const ann_s_post = Post { key: :one, customer: :acme, actor: :ann }

test "a retry with another key is recognized for a day" {
  with_server(() => {
    first = ann_s_post.send(holder("application"))
    move_clock(24h - 1m)
    expect ann_s_post.send(holder("application")).body == first.body
    move_clock(2m)
    expect ann_s_post.send(holder("application")).int_at("id") == 3
  })
}

test "a post that's sent with several keys at once is recorded once" {
  with_server(() => {
    apps = List.filled_by(3, _ => holder("application"))
    replies = simulate(only: [], () => tasks.map_index(3, i => ann_s_post.send(apps[i]).body))
    expect replies.all(reply => reply == `{"id":1,"group":1,"gap":null}`)
    expect holder("auditor").get(entries).int_at("entries.size") == 1
  })
}

test "a post that's sent to each spelling of its URL at once is recorded once" {
  with_server(() => {
    app = holder("application")
    replies = simulate(only: [], () => tasks.map(Url.all, url => ann_s_post.send(app, url).body))
    expect replies.all(reply => reply == `{"id":1,"group":1,"gap":null}`)
    expect holder("auditor").get(entries).int_at("entries.size") == 1
  })
}

test "whatever fails, a retry that's acknowledged has been recorded, and only once" {
  with_server(() => {
    (app, auditor) = (holder("application"), holder("auditor"))
    replies = simulate(() => tasks.map([Url.plain, :with_query], url => ann_s_post.send(app, url)))
    expect replies.all(reply => reply.end is not :status(409))
    count = auditor.get("/customers/acme/count").int_at("count")
    expect count == 1 or (count == 0 and replies.all(reply => reply.end is not :status(201)))
  })
}

test "a key that reuses its idempotency key is refused, though another key has sent that post" {
  url = each(Url.all)
  with_server(() => {
    (one, other) = (holder("application"), holder("application"))
    bo_s_post = Post { ..ann_s_post, actor: :bo }
    expect ann_s_post.send(one).status() == 201 and bo_s_post.send(other).status() == 201
    expect bo_s_post.send(one, url).status() == 409
    expect Post { ..ann_s_post, customer: :other }.send(one, url).status() == 409
  })
}

test "a key that reuses its idempotency key for a customer that isn't its own gets 409" {
  with_server(() => {
    (app, others_post) = (holder("application"), Post { ..ann_s_post, customer: :other })
    expect others_post.send(holder("application", "other")).status() == 201
    expect ann_s_post.send(app).status() == 201 and others_post.send(app).status() == 409
  })
}

test "a retry needs a key that may post for the customer" {
  with_server(() => {
    expect ann_s_post.send(holder("application")).status() == 201
    for client in [holder("application", "other"), holder("administrator"), holder("auditor")] {
      expect ann_s_post.send(client).status() == 403
    }
  })
}

test "a retry gets the first reply however its URL is spelled, and another body doesn't" {
  with_server(() => {
    app = holder("application").with_header("idempotency-key", "k1")
    body = report("ann", "null", `{}`)
    first = app.post(entries, body)
    expect first.status() == 201
    for _ in 0..2 {
      for url in ["/customers/acme/entries?attempt=2", "/customers/%61cme/entries"] {
        retry = app.post(url, body)
        expect retry.status() == 201 and retry.body == first.body
        other = app.post(url, report("bo", "null", `{}`))
        expect other.status() == 409 and other.text_at("error") == "key_reused"
      }

      power_loss()
      start([])
    }

    expect holder("auditor").get("/customers/acme/count").int_at("count") == 1
  })
}

// Leaves the receipts as the release that didn't save their senders did.
fn forget_senders() {
  with saved_state.Store = saved_state_disk.open(database) {
    database.change(rules.no_caller(), (state, _) => {
      receipts = state.receipts.rows.all().to_list()
      expect receipts.size == 1
      for (key, receipt) in receipts {
        state.receipts.rows.put(key, Receipt { ..receipt, senders: none })
      }
    })

    database.close()
  }
}

fn main_on_old_receipts() -> u8 {
  if Env.get("FORGETS_SENDERS") == "yes" {
    forget_senders() catch _ { return 1 }
  }

  main.main()
}

test "a retry is recognized by an older release's receipt, which has no senders" {
  scenarios.run(main_on_old_receipts, settings: ["OPERATOR_TOKEN={operator_token}"], () => {
    app = holder("application").with_header("idempotency-key", "k1")
    other_app = holder("application").with_header("idempotency-key", "k1")
    body = report("ann", "null", `{}`)
    first = app.post(entries, body)
    kill()
    start(["FORGETS_SENDERS=yes"])

    for retry in [app.post("{entries}?attempt=2", body), other_app.post(entries, body)] {
      expect retry.status() == 201 and retry.body == first.body
    }

    // The other key's retry hasn't become the only sender.
    expect app.post("{entries}?attempt=3", body).body == first.body
    expect app.post(entries, report("bo", "null", `{}`)).status() == 409
    expect holder("auditor").get("/customers/acme/count").int_at("count") == 1
  })
}

// Compares the whole server with a plain model of the spec, which calls none of its code. This is
// what checks the index, which the proofs take for granted. The model's records have two ordinary
// fields and two that are sensitive, and one of each is nested.
import json
import server/scenarios { TestClient, checkpoint, move_clock }
import ./scenes { entries, holder, mark_sensitive, page_through, with_server }

// Some names begin with others, and some are shared by tags of different kinds.
type Person = ann | anna
type Verb = update | ann
type Job = ann | nightly
type Color = red | blue

// Only the type `settings` has sensitive fields.
table Thing | type: Str  | id: Str {
  main      | "settings" | "main"
  spare     | "settings" | "spare"
  user      | "user"     | "main"
}

table Field | pointer: Str      | is_sensitive: Bool {
  plan      | "/plan"           | false
  pin       | "/pin"            | true
  mail_to   | "/mail/to"        | false
  card      | "/cards/0/number" | true
}

// What a search may give as its `field`.
table Place    | pointer: Str {
  plan         | "/plan"
  pin          | "/pin"
  mail         | "/mail"
  mail_to      | "/mail/to"
  cards        | "/cards"
  card         | "/cards/0/number"
  inside_card  | "/cards/0/number/prefix"
  anything     | "/*"
  any_to       | "/*/to"
  any_card     | "/cards/*/number"
  any_label    | "/cards/*/label"
  below_plan   | "/plan/*"
  fourth_level | "/*/*/*/*"
  partial_star | "/p*"
}

// What it may give as `contains`.
table Part | text: Str | is_in_red: Bool | is_in_blue: Bool {
  of_red   | "RE"      | true            | false
  of_blue  | "lu"      | false           | true
  of_both  | "e"       | true            | true
}

data Settings { plan: Color = :red, pin: Color = :red, mail_to: Color = :red, card: Color = :red }
data Deed { actor: Person, action: Verb, correlation: Job? }

type Event =
  | change(Deed, Thing, Settings)
  | unreported_change(Thing, Settings)
  | other_customer_s_change(Deed, Thing)
  | clock_moves(i8)  // by this many ten-minute steps

type GroupId = Int where 1 <= it <= 12

data Question {
  actor: Person? = none,
  action: Verb? = none,
  correlation: Job? = none,
  group: GroupId? = none,
  thing: Thing? = none,
  is_whole_type: Bool = false,  // whether any record of the thing's type will do
  is_gap: Bool? = none,
  field: Place? = none,
  value: Color? = none,
  contains: Part? = none,
  from: i8? = none,  // in ten-minute steps from the start
  until: i8? = none,
}

// A gap has no deed and no group.
data ModelEntry {
  id: Int,
  deed: Deed?,
  group: Int?,
  thing: Thing,
  before: Settings,
  after: Settings,
  step: Int,
}

type Model {
  actual: Map<Thing, Settings> = Map(),
  reported: Map<Thing, Settings> = Map(),
  log: List<ModelEntry> = [],
  step: Int = 0,
}

fn Settings.get(self, field: Field) -> Color {
  match field {
    :plan => @plan
    :pin => @pin
    :mail_to => @mail_to
    :card => @card
  }
}

fn Settings.json(self) -> Text {
  """
    \{"plan": "{@plan.name}", "pin": "{@pin.name}", "mail": \{"to": "{@mail_to.name}"},
    "cards": [\{"number": "{@card.name}"}]}
    """
}

fn Deed.json(self, thing: Thing, before: Str, after: Str) -> Text {
  correlation: Text = if @correlation is some(job) { json.quote(job.name) } else { "null" }
  """
    \{"actor": "{@actor.name}", "action": "{@action.name}", "correlation": {correlation},
    "record": \{"type": "{thing.type}", "id": "{thing.id}"}, "before": {before}, "after": {after}}
    """
}

// Any step forward is a pause that ends an actor's run.
fn Model.group_for(self, deed: Deed) -> Int {
  related = @log.last_where(entry => {
    entry.deed is some(other)
      and other.correlation == deed.correlation
      and (deed.correlation is not none or other.actor == deed.actor)
  })

  if related is some(entry) and (deed.correlation is not none or @step <= entry.step) {
    return entry.group else panic("a deed has a group")
  }

  @log.size + 1
}

fn Model.note(edit self, deed: Deed?, thing: Thing, before: Settings, after: Settings) {
  group = deed.map(done => @group_for(done))
  @log.push(ModelEntry { id: @log.size + 1, deed, group, thing, before, after, step: @step })
}

fn Model.play(edit self, app: TestClient, event: Event) {
  match event {
    :change(deed, thing, after) => {
      before = @actual.get(thing) else Settings {}
      if @reported.get(thing) is some(last) and last != before { @note(none, thing, last, before) }
      @note(deed, thing, before, after)
      @actual[thing] = after
      @reported[thing] = after

      reply = app.post(entries, deed.json(thing, before.json(), after.json()))
      expect reply.int_at("id") == @log.size and reply.int_at("group") == @log.last()?.group
    }
    :unreported_change(thing, after) => @actual[thing] = after
    :other_customer_s_change(deed, thing) => {
      body = deed.json(thing, "null", `{"plan":"red"}`)
      expect app.post("/customers/acme2/entries", body).status() == 201
    }
    :clock_moves(steps) => {
      @step += steps
      move_clock(10m * steps)
    }
  }
}

fn is_inside(pointer: Str, outer: Str) -> Bool { "{pointer}/".starts_with("{outer}/") }

// Has each star stand for the field's own name at that level, if it has one.
fn Place.aimed_at(self, field: Field) -> Text {
  (asked, own) = (@pointer.split('/').list(), field.pointer.split('/').list())
  List
    .filled_by(asked.size, i => if asked[i] == "*" and i < own.size { own[i] } else { asked[i] })
    .join("/")
}

fn Question.finds_color(self, color: Color) -> Bool {
  has_part = @contains.map(part => if color is :red { part.is_in_red } else { part.is_in_blue })
  (@value else color) == color and (has_part else true)
}

fn Question.finds_change(self, entry: ModelEntry, field: Field, is_auditor: Bool) -> Bool {
  (before, after) = (entry.before.get(field), entry.after.get(field))
  if before == after { return false }

  asked = @field?.aimed_at(field) else ""
  if field.is_sensitive and entry.thing.type == "settings" and not is_auditor {
    @value is none
      and @contains is none
      and (is_inside(field.pointer, asked) or is_inside(asked, field.pointer))
  } else {
    is_inside(field.pointer, asked) and (@finds_color(before) or @finds_color(after))
  }
}

fn Question.is_met_by(self, entry: ModelEntry, is_auditor: Bool) -> Bool {
  has_change = Field.all.any(field => @finds_change(entry, field, is_auditor))
  thing = @thing else entry.thing
  (has_change or (@field is none and @value is none and @contains is none))
    and (@actor is none or @actor == entry.deed?.actor)
    and (@action is none or @action == entry.deed?.action)
    and (@correlation is none or @correlation == entry.deed?.correlation)
    and (@group is none or @group == entry.group)
    and (thing == entry.thing or (@is_whole_type and thing.type == entry.thing.type))
    and (@is_gap is none or @is_gap == (entry.deed is none))
    and not (@from is some(from) and entry.step < from)
    and not (@until is some(until) and entry.step >= until)
}

fn Question.query(self, start: Moment) -> Text {
  var parts = List<Text>()
  if @actor is some(actor) { parts.push("actor={actor.name}") }
  if @action is some(action) { parts.push("action={action.name}") }
  if @correlation is some(job) { parts.push("correlation={job.name}") }
  if @group is some(group) { parts.push("group={group}") }
  if @thing is some(thing) { parts.push("record_type={thing.type}") }
  if @thing is some(thing) and not @is_whole_type { parts.push("record_id={thing.id}") }
  if @is_gap is some(is_gap) {
    parts.push(if is_gap { "kind=gap" } else { "kind=change" })
  }

  if @field is some(field) { parts.push("field={field.pointer}") }
  if @value is some(value) { parts.push("value={value.name}") }
  if @contains is some(part) { parts.push("contains={part.text}") }
  if @from is some(from) { parts.push("from={start + 10m * from}") }
  if @until is some(until) { parts.push("until={start + 10m * until}") }
  parts.join("&")
}

// A question with every condition seldom matches anything, so they're also asked a few at a time.
fn Question.with_parts(self) -> List<Question> {
  [
    self,
    Question { actor: @actor, thing: @thing, is_whole_type: @is_whole_type },
    Question { action: @action, correlation: @correlation },
    Question { group: @group },
    Question { is_gap: @is_gap, field: @field },
    Question { field: @field, value: @value },
    Question { field: @field, contains: @contains },
    Question { from: @from, until: @until },
    Question { action: @action, from: @from, until: @until },
  ]
}

// Plays one of the late events after each page, and compares the pages with the model.
fn Model.check_pages(
  edit self,
  app: TestClient,
  client: TestClient,
  query: Str,
  is_wanted: fn(ModelEntry) -> Bool,
  edit late: List<Event>,
) {
  for order in ["newest", "oldest"] {
    at_first = @log.filter(is_wanted).map(entry => entry.id)
    ids = page_through(client, "entries", "order={order}&limit=2&{query}", () => {
      if late.pop() is some(event) { @play(app, event) }
    })

    at_last = @log.filter(is_wanted).map(entry => entry.id)
    expect ids == if order == "newest" { at_first.reversed() } else { at_last }
  }
}

fn Model.check_groups(self, client: TestClient) {
  ids = @log.filter(entry => entry.group == entry.id).map(entry => entry.id).reversed()
  listed = client.get("/customers/acme/groups?limit=500")
  expect listed.int_at("groups.size") == ids.size
  for i, id in ids {
    expect listed.int_at("groups.{i}.id") == id
    expect listed.int_at("groups.{i}.size") == @log.count(entry => entry.group == id)
  }
}

fn compare_with_model(early: [Event], late: [Event], questions: [Question]) {
  with_server(() => {
    (app, admin, auditor) = (holder("application", "*"), holder("administrator"), holder("auditor"))
    mark_sensitive(["/pin", "/cards/*/number"])

    // Requests take a little time, so the edges of a period are halfway between two steps.
    start = Moment.from_ms(checkpoint().at) - 5m
    var model = Model {}, to_come = copy late
    for event in early { model.play(app, event) }

    for question in questions {
      query = question.query(start)
      model.check_pages(app, admin, query, entry => question.is_met_by(entry, false), edit to_come)
      model.check_pages(app, auditor, query, entry => question.is_met_by(entry, true), edit to_come)

      if question.actor is none {
        expect admin.get("/customers/acme/count?{query}").int_at("count")
          == model.log.count(entry => question.is_met_by(entry, false))
      }

      audited = model.log.filter(entry => question.is_met_by(entry, true))
      expect auditor.get("/customers/acme/count?{query}").int_at("count") == audited.size
      activity = auditor.get("/customers/acme/activity?{query}")
      expect activity.int_at("gaps") == audited.count(entry => entry.deed is none)
      for person in Person.all {
        total = audited.count(entry => entry.deed?.actor == person)
        expect activity.contains("\"actor\":\"{person.name}\",\"entries\":{total}}") == (total > 0)
      }
    }

    model.check_groups(admin)
  })
}

test "searches and counts agree with a plain model" (
  early: List<Event>,
  late: List<Event>,
  asked: Question,
) with scenarios {
  set_time_limit(5m)
  compare_with_model(early, late, asked.with_parts())
}

// A drawn history is often too short to fill a page. This one has several pages for every kind of
// tag, and a clock that goes back.
fn busy_history(size: Size) -> List<Event> {
  var events = List<Event>()
  for i in 0..size {
    deed = Deed {
      actor: Person.all[i % 2],
      action: Verb.all[i / 3 % 2],
      correlation: Job.all.get(i % 5),
    }

    color = List.filled_by(4, bit => Color.all[((i * 7) >> bit) % 2])
    after = Settings { plan: color[0], pin: color[1], mail_to: color[2], card: color[3] }
    thing = Thing.all[i % 3]
    if i % 4 == 3 {
      events.push(:unreported_change(thing, Settings { pin: :blue }))
    }

    events.append([:change(deed, thing, after), :other_customer_s_change(deed, thing)])
    if i % 6 == 5 {
      events.push(:clock_moves(if i % 12 == 5 { 20 } else { -10 }))
    }
  }

  events
}

test "each condition agrees with the model, over several pages" with scenarios {
  set_time_limit(5m)
  questions = each(
    Person.all.map(actor => Question { actor }),
    Verb.all.map(action => Question { action }),
    Job.all.map(correlation => Question { correlation }),
    [1, 2, 3].map(group => Question { group }),
    Thing.all.map(thing => Question { thing }),
    Thing.all.map(thing => Question { thing, is_whole_type: true }),
    [true, false].map(is_gap => Question { is_gap }),
    Place.all.map(field => Question { field }),
    Place.all.map(field => Question { field, value: :blue }),
    Part.all.map(contains => Question { field: :cards, contains }),
    Person.all.map(actor => Question { actor, from: 5, until: 25 }),
  )

  compare_with_model(busy_history(20), busy_history(8), questions)
}

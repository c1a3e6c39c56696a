// Compares the whole server with a plain model of the spec, which calls none of its code. The
// model's records have one ordinary field and one that's sensitive.
import server/scenarios { TestClient, checkpoint, move_clock }
import ./scenes { entries, holder, mark_sensitive, report, with_server }

type Person = ann | bo
type Thing = main | spare
type Color = red | blue
type Field = plan | pin
data Settings { plan: Color, pin: Color }

type Event =
  | change(Person, Thing, Settings)
  | unreported_change(Thing, Settings)
  | other_customer_s_change(Person, Thing)
  | clock_moves(i8)  // by this many ten-minute steps

data Question {
  actor: Person?,
  thing: Thing?,
  only_gaps: Bool,
  field: Field?,
  value: Color?,
  from: i8?,  // in ten-minute steps from the start
  until: i8?,
}

data ModelEntry {
  id: Int,
  actor: Person?,
  thing: Thing,
  before: Settings,
  after: Settings,
  step: Int,
}

type Model {
  actual: Map<Thing, Settings> = Map(),
  reported: Map<Thing, Settings> = Map(),
  log: List<ModelEntry> = [],
  step: Int = 0,
}

fn Settings.get(self, field: Field) -> Color {
  if field is :plan { @plan } else { @pin }
}

fn Settings.json(self) -> Text { "\{\"plan\":\"{@plan.name}\",\"pin\":\"{@pin.name}\"}" }

fn Model.note(edit self, actor: Person?, thing: Thing, before: Settings, after: Settings) {
  @log.push(ModelEntry { id: @log.size + 1, actor, thing, before, after, step: @step })
}

fn Model.play(edit self, app: TestClient, event: Event) {
  match event {
    :change(actor, thing, after) => {
      before = @actual.get(thing) else Settings { plan: :red, pin: :red }
      if @reported.get(thing) is some(last) and last != before { @note(none, thing, last, before) }
      @note(actor, thing, before, after)
      @actual[thing] = after
      @reported[thing] = after

      body = report(actor.name, before.json(), after.json()).replace("main", thing.name)
      expect app.post(entries, body).int_at("id") == @log.size
    }
    :unreported_change(thing, after) => @actual[thing] = after
    :other_customer_s_change(actor, thing) => {
      body = report(actor.name, "null", `{"plan":"red"}`).replace("main", thing.name)
      expect app.post("/customers/acme2/entries", body).status() == 201
    }
    :clock_moves(steps) => {
      @step += steps
      move_clock(10m * steps)
    }
  }
}

fn Question.is_met_by(self, entry: ModelEntry, sees_pin: Bool) -> Bool {
  has_change = Field.all.any(field => {
    (before, after) = (entry.before.get(field), entry.after.get(field))
    has_value = (sees_pin or field is :plan) and (@value == before or @value == after)
    before != after and (@field else field) == field and (@value is none or has_value)
  })

  (has_change or (@field is none and @value is none))
    and (@actor is none or @actor == entry.actor)
    and (@thing else entry.thing) == entry.thing
    and not (@only_gaps and entry.actor is not none)
    and not (@from is some(from) and entry.step < from)
    and not (@until is some(until) and entry.step >= until)
}

fn Question.query(self, start: Moment) -> Text {
  var parts = List<Text>()
  if @actor is some(actor) { parts.push("actor={actor.name}") }
  if @thing is some(thing) { parts.push("record_type=settings&record_id={thing.name}") }
  if @only_gaps { parts.push("kind=gap") }
  if @field is some(field) { parts.push("field=/{field.name}") }
  if @value is some(value) { parts.push("value={value.name}") }
  if @from is some(from) { parts.push("from={start + 10m * from}") }
  if @until is some(until) { parts.push("until={start + 10m * until}") }
  parts.join("&")
}

// A question with every condition seldom matches anything, so each is also asked by itself.
fn Question.with_parts(self) -> List<Question> {
  open = Question {
    actor: none,
    thing: none,
    only_gaps: false,
    field: none,
    value: none,
    from: none,
    until: none,
  }

  [
    self,
    Question { ..open, actor: @actor, thing: @thing },
    Question { ..open, only_gaps: @only_gaps, field: @field },
    Question { ..open, field: @field, value: @value },
    Question { ..open, from: @from, until: @until },
  ]
}

// Plays one of the late events after each page, and compares the pages with the model.
fn Model.check_pages(
  edit self,
  app: TestClient,
  client: TestClient,
  query: Str,
  is_wanted: fn(ModelEntry) -> Bool,
  edit late: List<Event>,
) {
  for order in ["newest", "oldest"] {
    at_first = @log.filter(is_wanted).map(entry => entry.id)
    var ids = List<Int>(), cursor = ""
    loop {
      page = client.get("{entries}?order={order}&limit=2&{query}{cursor}")
      for i in 0..page.int_at("entries.size") { ids.push(page.int_at("entries.{i}.id")) }
      if page.json_at("next") == "null" { break }
      cursor = "&cursor={page.int_at("next")}"
      if late.pop() is some(event) { @play(app, event) }
    }

    at_last = @log.filter(is_wanted).map(entry => entry.id)
    expect ids == if order == "newest" { at_first.reversed() } else { at_last }
  }
}

test "searches and counts agree with a plain model" (
  early: List<Event>,
  late: List<Event>,
  asked: Question,
) with scenarios {
  set_time_limit(5m)
  with_server(() => {
    (app, admin, auditor) = (holder("application", "*"), holder("administrator"), holder("auditor"))
    mark_sensitive(["/pin"])

    // Requests take a little time, so the edges of a period are halfway between two steps.
    start = Moment.from_ms(checkpoint().at) - 5m
    var model = Model {}, to_come = copy late
    for event in early { model.play(app, event) }

    for question in asked.with_parts() {
      query = question.query(start)
      model.check_pages(app, admin, query, entry => question.is_met_by(entry, false), edit to_come)
      model.check_pages(app, auditor, query, entry => question.is_met_by(entry, true), edit to_come)

      if question.actor is none {
        expect admin.get("/customers/acme/count?{query}").int_at("count")
          == model.log.count(entry => question.is_met_by(entry, false))
      }

      audited = model.log.filter(entry => question.is_met_by(entry, true))
      activity = auditor.get("/customers/acme/activity?{query}")
      expect activity.int_at("gaps") == audited.count(entry => entry.actor is none)
      for person in Person.all {
        total = audited.count(entry => entry.actor == person)
        expect activity.contains("\"actor\":\"{person.name}\",\"entries\":{total}}") == (total > 0)
      }
    }
  })
}

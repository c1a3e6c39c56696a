// What a mark on one item of a list masks: first in one entry, and then through the whole server.
import server/scenarios { Reply, power_loss, start }
import ./comparing { declared }
import ./fields { fields_of }
import ./lists {
  DeclaredLists, a_left, expect_only_masked, expect_whole_entry, post_members,
  remove_a_and_promote_b,
}
import ./masking { Masked, mask, masked_between }
import ./pointers { parsed }
import ./scenes {
  declare, entries, expect_settings, found_by, holder, ids_on, main_record, mark_sensitive,
  members_and_ips, object, post, with_server,
}

// A team that's in two lists, of which one isn't declared, gets another lead and loses a tag.
fn team_edit(mark: Str) -> Masked {
  (before, after) = (`[{"id":7,"lead":"a","tags":["x"]}]`, `[{"id":7,"lead":"b","tags":[]}]`)
  masked_between(
    "\{\"plain\":{before},\"teams\":{before}}",
    "\{\"plain\":{after},\"teams\":{after}}",
    [mark],
    [declared("/teams", "id"), declared("/teams/*/tags")],
  )
}

test "a mark on one item of a declared list is on all of them, but not on another list's" {
  left = team_edit(each("/teams/0/lead", "/teams/7/lead", "/teams/nobody/lead", "/*/1/lead"))
  expect left.masked.map(pointers.format) == ["/teams/7/lead"]
  expect left.keyed.map(pointers.format) == ["/teams", "/teams/7/tags"]
}

test "a mark that covers a declared list's keys is as good as one on the list" {
  for mark in ["/teams/*", "/teams/3", "/teams/*/id", "/teams/0/*", "/*/1/id"] {
    expect team_edit(mark) == team_edit("/teams") and team_edit(mark).keyed.is_empty()
  }

  inner = team_edit("/teams/0/tags/1")
  expect inner == team_edit("/teams/*/tags") and inner.keyed == [["teams"]]
}

test "a mark below a key doesn't cover it" {
  expect team_edit(each("/teams/*/id/x", "/teams/*/tags/*/*", "/teams/*/ids")).masked.is_empty()
}

test "a list whose keys are masked doesn't show that it appeared, even if it's empty" {
  left = masked_between(
    `{}`,
    each(`{"ips":[]}`, `{"ips":["p"]}`, `{"ips":[{}]}`),
    ["/ips/*"],
    [declared("/ips")],
  )
  expect left == Masked { changes: [], masked: [["ips"]], keyed: [] }
}

// Lists what's masked in an entry that was recorded while `list` wasn't declared.
fn masked_at_another_time(before: Str, after: Str, mark: Str, list: Str) -> List<Text> {
  changes = fields.differences(fields_of(before), fields_of(after))
  in_force = DeclaredLists {}
  lists = EverDeclared.find(in_force, changes, [parsed(list)])
  mask(changes, [parsed(mark)], lists).masked.map(pointers.format)
}

fn pins(names: [Str], pin: Int) -> Text {
  `{"l":{` + names.map(name => "\"{name}\":\{\"pin\":{pin}}").join(",") + "}}"
}

test "an object in a declared list's place is masked like it, unless the entry shows what it is" {
  for numbered in ["0", "10"] {
    expect masked_at_another_time(pins([numbered], 1), pins([numbered], 2), "/l/a/pin", "/l")
      == ["/l/{numbered}/pin"]
    expect masked_at_another_time("null", pins([numbered], 2), "/l/a/pin", "/l").is_empty()
  }

  names = ["0", each("b", "01", "-1", "+1", "1.5", "")]
  expect masked_at_another_time(pins(names, 1), pins(names, 2), "/l/a/pin", "/l").is_empty()
}

test "a list that wasn't declared at the time is masked whole by a mark on an item, but not a star" {
  (before, after) = (`{"ips":["p","q"]}`, `{"ips":["p","r"]}`)
  expect masked_at_another_time(before, after, each("/ips/0", "/ips/p"), "/ips") == ["/ips"]
  expect masked_at_another_time(before, after, "/ips/*", "/ips") == ["/ips/1"]
}

test "a key that's a star doesn't spread its masked list to other items" {
  after = `{"l":[{"id":"*","tags":["x"]},{"id":"a","tags":"none"}]}`
  left = masked_between(`{}`, after, ["/l/*/tags/*"], [declared("/l", "id"), declared("/l/*/tags")])
  expect left.masked.map(pointers.format) == ["/l/*/tags"]
}

test "a mark on one member's role masks every member's, and leaves their keys in view"
    with scenarios {
  with_server(() => {
    remove_a_and_promote_b()
    mark_sensitive(["/members/0/role"])
    entry = holder("administrator").get("{entries}/1")
    expect entry.json_at("changes") == "[{a_left}]"
    expect entry.json_at("masked") == `["/members/a@x/role","/members/b@x/role"]`
    expect entry.json_at("keyed") == `["/members"]`
  })
}

test "a mark on the keys masks the whole list, though it's no longer declared" with scenarios {
  with_server(() => {
    (admin, auditor) = (holder("administrator"), holder("auditor"))
    remove_a_and_promote_b()
    declare("")
    power_loss()
    start([])
    mark_sensitive(["/members/*/email"])
    expect_only_masked(admin.get("{entries}/1"), "/members")
    expect_whole_entry(auditor)

    guesses = ["field=/members/a@x", "field=/members/nobody", "value=admin"]
    expect guesses.map(guess => found_by(admin, guess).size) == [1, 1, 0]
    expect guesses.map(guess => found_by(auditor, guess).size) == [1, 0, 1]
  })
}

fn paths_in(record: Reply) -> List<Text> {
  List.filled_by(record.int_at("fields.size"), i => record.text_at("fields.{i}.field"))
}

fn with_pin(email: Str, pin: Int) -> Text { "\{\"email\":\"{email}\",\"pin\":{pin}}" }

test "a mark by key covers entries from before the declaration, and lasts after it's removed"
    with scenarios {
  is_marked_first = each(true, false)
  with_server(() => {
    (app, admin, auditor) = (holder("application"), holder("administrator"), holder("auditor"))
    (a1, a7, b_two, b_eight) =
      (with_pin("a@x", 1), with_pin("a@x", 7), with_pin("b@x", 2), with_pin("b@x", 8))
    _ = post_members(app, [a1, b_two], [a7, b_two])
    if is_marked_first { mark_sensitive(["/members/a@x/pin"]) }
    declare(`{"field":"/members","key":"email"}`)
    if not is_marked_first { mark_sensitive(["/members/a@x/pin"]) }
    expect_only_masked(admin.get("{entries}/1"), "/members/0/pin")
    expect found_by(admin, "value=7").is_empty() and found_by(auditor, "value=7") == [1]

    declare("")
    power_loss()
    start([])
    expect_only_masked(admin.get("{entries}/1"), "/members/0/pin")
    expect paths_in(admin.get(main_record))
      == ["", "/members", "/members/0", "/members/0/email", "/members/1", "/members/1/email"]
    expect post_members(app, [a7, b_two], [a7, b_eight]).json_at("gap") == "null"
    expect_only_masked(admin.get("{entries}/2"), "/members/1/pin")

    mark_sensitive([])
    expect found_by(admin, "value=7") == [1] and found_by(admin, "value=8") == [2]
  })
}

test "in a list that was only declared for another type, a mark covers just what it names"
    with scenarios {
  with_server(() => {
    declare(`{"field":"/login"}`, record_type: "team")
    mark_sensitive(["/login/1", "/*/password"])
    after = `{"login":["u","s"],"smtp":{"host":"h","password":"p"}}`
    _ = post(holder("application"), "null", after)
    expect paths_in(holder("administrator").get(main_record))
      == ["", "/login", "/login/0", "/smtp", "/smtp/host"]
  })
}

test "declaring a list puts no masked key in a record's paths" with scenarios {
  with_server(() => {
    (app, admin, auditor) = (holder("application"), holder("administrator"), holder("auditor"))
    _ = post(app, "null", `{"members":[{"email":"b@x"},{"email":"a@x"}]}`)
    mark_sensitive(["/members/1/email"])
    expect admin.get(main_record).contains("b@x") and not admin.get(main_record).contains("a@x")

    declare(members_and_ips)
    expect_settings(admin, 1, [("", object)])
    expect auditor.get(main_record).json_at("keyed") == `["/members"]`
  })
}

test "removing a declaration uncovers none of the items that a mark on one of them masked"
    with scenarios {
  mark = each("/members/0/email", "/members/a@x/email", "/*/nobody/email")
  with_server(() => {
    (app, admin) = (holder("application"), holder("administrator"))
    declare(members_and_ips)
    mark_sensitive([mark, "/login/1"])
    record = `{"login":["ann","pw"],"members":[{"email":"b@x"},{"email":"a@x"}]}`
    _ = post(app, "null", record)
    expect admin.get("{entries}/1").json_at("masked") == `["/login/1","/members"]`

    // The latest entry says nothing of the list, and /login was never declared.
    declare("")
    _ = post(app, record, record)
    expect_settings(admin, 2, [
      ("", object),
      ("/login", "[]"),
      ("/login/0", `"ann"`),
      ("/members", "[]"),
      ("/members/0", object),
      ("/members/1", object),
    ])
  })
}

test "a list stays masked though the one around it no longer goes by key" with scenarios {
  with_server(() => {
    (app, admin) = (holder("application"), holder("administrator"))
    declare(`{"field":"/teams","key":"id"},{"field":"/teams/7/codes"}`)
    mark_sensitive(["/teams/7/codes/4111"])
    _ = post(app, "null", `{"teams":[{"id":7,"codes":[4111,5500]}]}`)
    declare("")
    expect_settings(admin, 1, [
      ("", object),
      ("/teams", "[]"),
      ("/teams/0", object),
      ("/teams/0/id", "7"),
    ])
  })
}

test "lists that are a list's items all stay masked" with scenarios {
  with_server(() => {
    (app, admin) = (holder("application"), holder("administrator"))
    declare(`{"field":"/grid"},{"field":"/grid/*"}`)
    mark_sensitive(["/grid/0/p"])
    _ = post(app, "null", `{"grid":[["p"],["q"]]}`)
    declare("")
    expect_settings(admin, 1, [("", object), ("/grid", "[]")])
  })
}

test "a declaration counts for all of its type's records, and for no other type's" with scenarios {
  with_server(() => {
    (app, admin) = (holder("application"), holder("administrator"))
    mark_sensitive(["/ips/1"])
    declare(`{"field":"/ips"}`, record_type: "team")
    _ = post(app, "null", `{"ips":["p","q"]}`, record_type: "team")
    _ = post(app, "null", `{"ips":["p","q"]}`)
    expect_settings(admin, 2, [("", object), ("/ips", "[]"), ("/ips/0", `"p"`)])

    // Nothing is posted under this one.
    declare(members_and_ips)
    declare("")
    expect_settings(admin, 2, [("", object)])
  })
}

test "a declared list in a masked field has no effect on another of the same name" with scenarios {
  security = each(`{"contacts":["z"]}`, `{"other":["z"]}`)
  with_server(() => {
    (app, admin) = (holder("application"), holder("administrator"))
    declare(`{"field":"/security/contacts"}`)
    mark_sensitive(["/security", "/billing/contacts/0"])
    _ = post(app, "null", `{"billing":{"contacts":["owner@x","ap@x"]},"security":` + security + "}")
    fields = [
      ("", object),
      ("/billing", object),
      ("/billing/contacts", "[]"),
      ("/billing/contacts/1", `"ap@x"`),
    ]

    expect_settings(admin, 1, fields)
    declare("")
    expect_settings(admin, 1, fields)
  })
}

test "a declaration between two pages masks the later one" with scenarios {
  with_server(() => {
    (app, admin, auditor) = (holder("application"), holder("administrator"), holder("auditor"))
    mark_sensitive(["/members/a@x/pin"])
    for (before, after) in [(1, 7), (7, 1), (1, 7)] {
      _ = post_members(app, [with_pin("a@x", before)], [with_pin("a@x", after)])
    }

    search = "{entries}?value=7&order=oldest&limit=1"
    first = admin.get(search)
    expect ids_on(first) == [1] and first.int_at("next") == 1

    declare(`{"field":"/members","key":"email"}`)
    expect admin.get("{search}&cursor=1").body == `{"entries":[],"next":null}`
    audited = auditor.get("{search}&cursor=1")
    expect ids_on(audited) == [2] and audited.int_at("next") == 2
  })
}

test "a mark below a star masks a list whole once it has been declared" with scenarios {
  with_server(() => {
    (app, admin) = (holder("application"), holder("administrator"))
    mark_sensitive(["/*/password"])
    _ = post(app, "null", `{"ips":["p"],"smtp":{"host":"h","password":"x"}}`)
    expect paths_in(admin.get(main_record)) == ["", "/ips", "/ips/0", "/smtp", "/smtp/host"]

    for in_force in [`{"field":"/ips"}`, ""] {
      declare(in_force)
      expect paths_in(admin.get(main_record)) == ["", "/smtp", "/smtp/host"]
      expect admin.get("{entries}/1").json_at("masked") == `["/ips","/smtp/password"]`
    }
  })
}

// Each of these marks is on one item, of a list that `declare_all` declares.
table ItemMark | pointer: Str                | hides: Str {
  by_key       | "/teams/red/pin"            | "secret-pin"
  by_index     | "/teams/1/pin"              | "secret-pin"
  whole_item   | "/teams/red"                | "secret"
  inner_item   | "/teams/red/codes/4111"     | "secret-code"
  below_a_star | "/*/0/users/nobody/contact" | "secret-contact"
}

const teams_by_id = `{"field":"/teams","key":"id"}`

fn declare_all() {
  declare(teams_by_id + `,{"field":"/teams/red/codes"},{"field":"/teams/*/users","key":"name"}`)
}

fn team(id: Str, version: Int) -> Text {
  """
    \{"id": "{id}", "pin": "secret-pin{version}", "codes": ["secret-code{version}"],
    "users": [\{"name": "u", "contact": "secret-contact{version}"}]}
    """
}

type Step = declare_all | declare_outer | undeclare | post | post_reversed | post_after_gap
type Steps = List<Step> where it.size <= 8

// This doesn't go by the rule, but by what the operator meant to hide.
test "once its list has been declared, what a mark on one item hides is in no reply" (
  mark: ItemMark,
  earlier: Steps,
  later: Steps,
) with scenarios {
  set_time_limit(5m)
  with_server(() => {
    (app, admin) = (holder("application"), holder("administrator"))
    mark_sensitive([mark.pointer])
    var record = "null", was_declared = false
    for i, step in earlier + [:declare_all] + later {
      match step {
        :declare_all => {
          declare_all()
          was_declared = true
        }
        :declare_outer => declare(teams_by_id)
        :undeclare => declare("")
        :post | :post_reversed | :post_after_gap => {
          var teams = [team("red", i), team("blue", i)]
          if step is :post_reversed { teams.reverse() }
          after = "\{\"teams\":[{teams.join(",")}]}"
          before = if step is :post_after_gap { after } else { record }
          _ = post(app, before, after)
          record = after
        }
      }

      if was_declared {
        expect [entries, main_record].all(path => not admin.get(path).contains(mark.hides))
        expect found_by(admin, "contains={mark.hides}").is_empty()
      }
    }
  })
}

// Declared lists, from the post to the reply. item_marks.tests has what they do to marks.
import tasks
import server/scenarios { Reply, TestClient }
import ./scenes {
  declare, entries, found_by, holder, mark_sensitive, members_and_ips, post, report, with_server,
}

with scenarios

const a = `{"email":"a@x","role":"admin"}`
const b = `{"email":"b@x","role":"member"}`
const b2 = `{"email":"b@x","role":"admin"}`
const c = `{"email":"c@x","role":"member"}`

pub fn post_members(app: TestClient, before: [Str], after: [Str]) -> Reply {
  post(app, "\{\"members\":[{before.join(",")}]}", "\{\"members\":[{after.join(",")}]}")
}

fn fields_in(entry: Reply) -> List<Text> {
  List.filled_by(entry.int_at("changes.size"), i => entry.text_at("changes.{i}.field"))
}

pub const a_left =
  `{"field":"/members/a@x","before":{}},{"field":"/members/a@x/email","before":"a@x"}`

const a_s_role = `{"field":"/members/a@x/role","before":"admin"}`
const b_s_role = `{"field":"/members/b@x/role","before":"member","after":"admin"}`

pub fn remove_a_and_promote_b() {
  declare(members_and_ips)
  expect post_members(holder("application"), [a, b, c], [c, b2]).int_at("id") == 1
}

pub fn expect_whole_entry(client: TestClient) {
  entry = client.get("{entries}/1")
  expect entry.json_at("changes") == "[{a_left},{a_s_role},{b_s_role}]"
  expect entry.json_at("keyed") == `["/members"]` and entry.json_at("masked") == "[]"
}

pub fn expect_only_masked(entry: Reply, list: Str) {
  expect entry.json_at("changes") == "[]" and entry.json_at("masked") == "[\"{list}\"]"
  expect not entry.contains("keyed")
}

test "an entry has the members that were touched, and isn't found by the others" {
  with_server(() => {
    remove_a_and_promote_b()
    admin = holder("administrator")
    expect_whole_entry(admin)
    expect found_by(admin, "field=/members/b@x") == [1]
    expect found_by(admin, "field=/members/*/role&value=admin") == [1]
    expect found_by(admin, "value=c@x").is_empty()
      and found_by(admin, "field=/members/c@x").is_empty()
  })
}

test "an item may be its own key, and declared lists may nest" {
  with_server(() => {
    (app, admin) = (holder("application"), holder("administrator"))
    declare(members_and_ips)
    _ = post(app, `{"ips":["10.0.0.0/8","h"]}`, `{"ips":["h",5.0]}`)
    expect admin.get("{entries}/1").json_at("changes")
      == `[{"field":"/ips/10.0.0.0~18","before":"10.0.0.0/8"},{"field":"/ips/5","after":5}]`

    declare(`{"field":"/teams","key":"id"},{"field":"/teams/*/tags"}`)
    teams = `{"teams":[{"id":7,"tags":["x","y"]}]}`
    _ = post(app, teams, `{"teams":[{"id":7,"tags":["y"]}]}`, record_id: "spare")
    nested = admin.get("{entries}/2")
    expect nested.json_at("changes") == `[{"field":"/teams/7/tags/x","before":"x"}]`
    expect nested.json_at("keyed") == `["/teams","/teams/7/tags"]`
  })
}

test "the declarations in force govern a report and its gap, and older entries keep their paths" {
  with_server(() => {
    (app, admin) = (holder("application"), holder("administrator"))
    declare(members_and_ips)
    declare("")
    _ = post_members(app, [a], [a, b])
    first = admin.get("{entries}/1")
    expect fields_in(first) == ["/members/1", "/members/1/email", "/members/1/role"]

    declare(members_and_ips)
    expect post_members(app, [b, a], [a, b]).body == `{"id":2,"group":1,"gap":null}`
    reordered = admin.get("{entries}/2")
    expect reordered.json_at("changes") == "[]" and not reordered.contains("keyed")
    expect post_members(app, [b2, a], [b2, a]).body == `{"id":4,"group":1,"gap":3}`
    gap = admin.get("{entries}/3")
    expect gap.json_at("changes") == "[{b_s_role}]"
    expect admin.get("{entries}/1").body == first.body

    declare("")
    expect post_members(app, [b2, a], [b2, a]).body == `{"id":5,"group":1,"gap":null}`
    expect post_members(app, [a, b2], [a, b2]).int_at("gap") == 6
    expect fields_in(admin.get("{entries}/6")) == ["/members/0/email", "/members/1/email"]
    expect admin.get("{entries}/1").body == first.body and admin.get("{entries}/3").body == gap.body
  })
}

test "a list with a repeated key goes by index in that comparison, and is masked all the same" {
  with_server(() => {
    (app, admin) = (holder("application"), holder("administrator"))
    declare(members_and_ips)
    _ = post(app, `{"ips":["p","q"]}`, `{"ips":["q","q"]}`)
    expect post(app, `{"ips":["q"]}`, `{"ips":["r","q"]}`).int_at("gap") == 2
    (first, gap, last) =
      (admin.get("{entries}/1"), admin.get("{entries}/2"), admin.get("{entries}/3"))
    expect first.json_at("changes") == `[{"field":"/ips/0","before":"p","after":"q"}]`
    expect gap.json_at("changes") == `[{"field":"/ips/1","before":"q"}]`
    expect not first.contains("keyed") and not gap.contains("keyed")
    expect last.json_at("changes") == `[{"field":"/ips/r","after":"r"}]`
    expect last.json_at("keyed") == `["/ips"]`

    mark_sensitive(["/ips/*"])
    for id in 1..=3 { expect_only_masked(admin.get("{entries}/{id}"), "/ips") }
  })
}

test "one item with no key hides the others' changes from a search by key" {
  with_server(() => {
    (app, admin) = (holder("application"), holder("administrator"))
    declare(`{"field":"/members","key":"email"}`)
    (user, keyless) = (`{"email":"b@x","role":"user"}`, `{"email":null}`)
    _ = post_members(app, [user, keyless], [b2, keyless])
    entry = admin.get("{entries}/1")
    expect fields_in(entry) == ["/members/0/role"] and not entry.contains("keyed")
    expect found_by(admin, "field=/members/b@x").is_empty()
    expect found_by(admin, "field=/members/*/role") == [1]
  })
}

test "`keyed` is in the order of its pointers, and has no list for an object's names" {
  with_server(() => {
    declare(`{"field":"/*"},{"field":"/a/b"}`)
    after = `{"a":{"b":[1]},"a-":[1],"empty":[],"was":{"x":1}}`
    _ = post(holder("application"), `{"was":[]}`, after)
    expect holder("auditor").get("{entries}/1").json_at("keyed") == `["/a-","/a/b"]`
  })
}

test "a post that races with a declaration has the same one for its entry and its gap" {
  with_server(() => {
    (app, admin) = (holder("application"), holder("administrator"))
    _ = post_members(app, [], [a])
    _ = simulate(
      only: [],
      () => tasks.all(() => declare(members_and_ips), () => post_members(app, [b], [c])),
    )
    expect admin.get("{entries}/2").contains("keyed") == admin.get("{entries}/3").contains("keyed")
    expect found_by(admin, "field=/members/0").size + found_by(admin, "field=/members/b@x").size
      == 3
  })
}

// Compares the whole server with a plain model of the rules on declared lists and on marks. The
// model calls none of the server's code, and walks down the two versions as trees.
import json
import random
import server/scenarios { Reply }
import ./scenes { declare, entries, holder, main_record, mark_sensitive, report, with_server }

type Name = seven | seven_as_text | zero | word | null

table Name.json(self) -> Str {
  :seven         => "7"
  :seven_as_text => `"7"`
  :zero          => "0"
  :word          => `"x"`
  :null          => "null"
}

type Tags = List<Name> where it.size <= 3
data Team { id: Name, is_open: Bool, tags: Tags? }
type TeamList = List<Team> where it.size <= 3

// An object's members are named 7, which could be an index, and x, which couldn't.
type Version = teams(TeamList) | teams_in_object(seven: Team?, x: Team?) | deleted

fn Team.json(self) -> Text {
  tags = @tags.map(names => ",\"tags\":[{names.map(name => name.json()).join(",")}]") else ""
  "\{\"id\":{@id.json()},\"open\":{@is_open}{tags}}"
}

fn Version.json(self) -> Text {
  match self {
    :teams(teams) => "\{\"teams\":[{teams.map(team => team.json()).join(",")}]}"
    :teams_in_object(seven, x) => {
      members =
        [("7", seven), ("x", x)].filter_map(((name, team)) => { "\"{name}\":{(try team).json()}" })

      "\{\"teams\":\{{members.join(",")}}}"
    }
    :deleted => "null"
  }
}

table Rule     | field: Str      | key: Str? {
  by_id        | "/teams"        | "id"
  all_tags     | "/teams/*/tags" | none
  seven_s_tags | "/*/7/tags"     | none
  by_item      | "/*"            | none
}

table Mark | field: Str {
  open     | "/teams/1/open"
  tag      | "/teams/7/tags/x"
  tags     | "/teams/0/tags"
  id       | "/*/x/id"
  team     | "/teams/*"
  below_id | "/teams/*/id/*"
}

data Seen { changes: List<Text> = [], masked: List<Text> = [], keyed: Set<Text> = Set() }

fn Seen.size(self) -> Int { @changes.size + @masked.size }

fn Rule.is_for(self, pointer: Str) -> Bool {
  (wanted, names) = (@field.split('/').list(), pointer.split('/').list())
  wanted.size == names.size
    and List.filled_by(names.size, i => wanted[i] == "*" or wanted[i] == names[i]).all(fits => fits)
}

fn outline(value: json.Tree?) -> Text? {
  match try value {
    :list(_) => "[]"
    :object(_) => `{}`
    else => value?.json()
  }
}

// Returns what's inside a value by name, or none if the rule can't name all of a list's items.
fn parts_of(value: json.Tree?, rule: Rule?) -> Map<Text, json.Tree>? {
  var parts = Map<Text, json.Tree>()
  tree = value else return parts
  if tree is :object(_) {
    for member in tree.root().entries() { parts[member.name] = member.value.tree() }
  }

  :list(items) = tree else return parts
  for index, item in items {
    var name = "{index}"
    if rule is some(declaration) {
      name = if declaration.key is some(key) { (try item.get(key)).json() } else { item.json() }
      if name == "null" or name.starts_with(`{`) { return none }
    }

    parts[name.replace(`"`, "")] = item
  }

  if parts.size == items.size { parts } else { none }
}

// Whether an entry has nothing to show that this is an object in both versions, and not a list.
fn may_be_list(before: json.Tree?, after: json.Tree?, has_changed: fn(Str) -> Bool) -> Bool {
  if before is some(:list(_)) or after is some(:list(_)) { return true }
  (some(:object(_)), some(:object(_))) = (before, after) else return false
  names = [before, after].flat_map(version => parts_of(version, none)?.keys() else [])
  names.all(name => name == "7" or not has_changed(name))
}

fn names_in(pointer: Str) -> List<Text> { pointer[1..].split('/').map(name => copy name) }

// Takes the rest of each pattern that leads here, and returns those of the ones that lead on.
fn leading_to(name: Str, patterns: [List<Text>], is_item: Bool) -> List<List<Text>> {
  patterns
    .filter(
      pattern => pattern.first() is some(first) and (is_item or first == "*" or first == name)
    )
    .map(pattern => copy pattern[1..])
}

// `marks` has the rest of each mark that leads here, and `ever` that of each list ever declared.
fn Seen.add(
  edit self,
  pointer: Str,
  before: json.Tree?,
  after: json.Tree?,
  rules: [Rule],
  marks: [List<Text>],
  ever: [List<Text>],
) {
  rule = if before is some(:list(_)) or after is some(:list(_)) {
    rules.filter(each => each.is_for(pointer)).first()
  } else {
    none
  }

  was_declared = ever.any(field => field.is_empty()) and may_be_list(before, after, name => {
    var member = Seen {}
    member.add("{pointer}/{name}", before?.get(name), after?.get(name), rules, [], [])
    member.size() > 0
  })

  spreads_marks = rule is not none or was_declared
  has_masked_keys = rule is not none
    and marks.any(mark => mark.size == 1 or (mark.size == 2 and rule?.key == mark[1]))
  has_marked_item = spreads_marks and marks.any(mark => mark.size == 1 and mark[0] != "*")
  if has_masked_keys or has_marked_item or marks.any(mark => mark.is_empty()) {
    var inside = Seen {}
    inside.add(pointer, before, after, rules, [], [])
    if inside.size() > 0 { @masked.push(pointer) }
    return
  }

  if outline(before) != outline(after) {
    was = outline(before).map(text => ",\"before\":{text}") else ""
    now = outline(after).map(text => ",\"after\":{text}") else ""
    @changes.push("\{\"field\":\"{pointer}\"{was}{now}}")
  }

  usable = if parts_of(before, rule) is none or parts_of(after, rule) is none { none } else { rule }
  (some(old_parts), some(new_parts)) =
    (parts_of(before, usable), parts_of(after, usable)) else panic("an index is always usable")
  for name in Set.of(old_parts.keys() + new_parts.keys()).keys().sorted() {
    so_far = @size()
    @add(
      "{pointer}/{name}",
      old_parts.get(name),
      new_parts.get(name),
      rules,
      leading_to(name, marks, spreads_marks),
      leading_to(name, ever, spreads_marks),
    )

    is_item = (before is some(:list(_)) and old_parts.has(name))
      or (after is some(:list(_)) and new_parts.has(name))
    if usable is not none and is_item and @size() > so_far { @keyed.add(pointer) }
  }
}

data ModelEntry { before: Version, after: Version, rules: List<Rule> }

fn ModelEntry.seen_with(self, marks: [Mark], ever: [Rule] = []) -> Seen {
  var seen = Seen {}
  (before, after) = (@before.tree(), @after.tree())
  seen.add(
    "",
    before,
    after,
    @rules,
    marks.map(mark => names_in(mark.field)),
    ever.map(rule => names_in(rule.field)),
  )
  seen
}

fn Version.tree(self) -> json.Tree? {
  if self is :deleted { none } else { json.Tree.read_json(@json()) }
}

// More are refused (declaring.tests).
type Rules = List<Rule> where it.size <= 200

// A post with no `before` starts where the last one ended.
data Post { rules: Rules, before: Version?, after: Version }

fn Seen.expect_keyed(self, shown: Reply) {
  expect shown.contains("keyed") == not @keyed.is_empty()
  expect @keyed.is_empty() or shown.json_at("keyed") == json.encode(@keyed.keys().sorted())
}

// A record has the fields that an entry would give if it were created now.
fn check_record(shown: Reply, log: [ModelEntry], rules: List<Rule>, marks: [Mark], ever: [Rule]) {
  last = log.last() else {
    expect shown.status() == 404
    return
  }

  seen = ModelEntry { before: :deleted, after: last.after, rules }.seen_with(marks, ever)
  expect shown.int_at("entry") == log.size
  expect shown.json_at("fields") == "[{seen.changes.join(",")}]".replace(`"after"`, `"value"`)
  seen.expect_keyed(shown)
}

fn check_against_model(posts: [Post], marks: [Mark]) {
  with_server(() => {
    (app, admin, auditor) = (holder("application"), holder("administrator"), holder("auditor"))
    var log = List<ModelEntry>(), ever = List<Rule>()
    for Post { rules, before: start, after } in posts {
      declare(
        rules
          .map(rule => json.object().put("field", rule.field).put("key", rule.key).finish())
          .join(",")
      )
      for rule in rules { ever.push_unique(rule) }
      mark_sensitive(marks.map(mark => copy mark.field))
      check_record(admin.get(main_record), log, rules, marks, ever)
      check_record(auditor.get(main_record), log, rules, [], ever)
      mark_sensitive([])

      before = start else log.last()?.after else :deleted
      gap = ModelEntry { before: log.last()?.after else before, after: before, rules }
      if gap.seen_with([]).size() > 0 { log.push(gap) }
      log.push(ModelEntry { before, after, rules })
      expect app.post(entries, report("ann", before.json(), after.json())).int_at("id") == log.size
    }

    mark_sensitive(marks.map(mark => copy mark.field))
    for i, entry in log {
      for (client, seen) in [
        (admin, entry.seen_with(marks, ever)),
        (auditor, entry.seen_with([])),
      ] {
        shown = client.get("{entries}/{i + 1}")
        expect shown.json_at("changes") == "[{seen.changes.join(",")}]"
        expect shown.json_at("masked") == json.encode(seen.masked.sorted())
        seen.expect_keyed(shown)
      }
    }
  })
}

test "entries, gaps, records and masks agree with a plain model" (
  posts: List<Post>,
  marks: List<Mark>,
) with scenarios {
  set_time_limit(5m)
  check_against_model(posts, marks.first_items(2))
}

fn any_team(edit rng: random.Rng) -> Team {
  var names = List<Name>()
  for _ in 0..=rng.below(4) { names.push(Name.all[rng.below(Name.all.size)]) }
  Team {
    id: names[0],
    is_open: rng.below(4) == 0,
    tags: if rng.below(8) == 0 { none } else { copy names[1..] },
  }
}

fn any_version(edit rng: random.Rng) -> Version {
  match rng.below(12) {
    0 => :deleted
    1 => :teams_in_object(any_team(edit rng), none)
    else => :teams(List.filled_by(rng.below(4), _ => any_team(edit rng)))
  }
}

// A drawn history is mostly short, and seldom has the same team in both versions.
test "a long history agrees with the model, under each mark" with scenarios {
  set_time_limit(5m)
  mark = each(Mark.all)
  var rng = random.new(Int(mark)), posts = List<Post>()
  for i in 0..60 {
    var rules = Rule.all.filter(rule => rng.below(4) > (if rule is :by_item { 2 } else { 0 }))
    rng.shuffle(edit rules)
    before = if i % 3 == 0 { some(any_version(edit rng)) } else { none }
    posts.push(Post { rules, before, after: any_version(edit rng) })
  }

  check_against_model(posts, [mark])
}

// In that history, every list has soon been declared, and an object seldom follows another.
test "a declaration that comes and goes agrees with the model, under each mark" with scenarios {
  set_time_limit(5m)
  (mark, rule) = (each(Mark.all), each(Rule.all))
  var rng = random.new(Int(mark)), posts = List<Post>()
  for i in 0..8 {
    posts.push(Post {
      rules: if i == 3 { [rule] } else { [] },
      before: none,
      after: any_version(edit rng),
    })
  }

  (one, other) = (Team { id: :zero, is_open: true, tags: [:word] }, any_team(edit rng))
  for (seven, x) in [(one, one), (other, one), (other, other), (one, one)] {
    posts.push(Post { rules: [], before: none, after: :teams_in_object(seven, x) })
  }

  check_against_model(posts, [mark])
}

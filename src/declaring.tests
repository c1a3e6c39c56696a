import server/scenarios { power_loss, start }
import ./scenes { declare, holder, members_and_ips, operator, settings_lists, with_server }

with scenarios

test "the operator replaces a type's declarations, and they survive a power failure" {
  with_server(() => {
    expect operator().get(settings_lists).body == `{"lists":[]}`
    body = "\{\"lists\":[{members_and_ips}]}"
    answer = operator().put(settings_lists, body)
    expect answer.status() == 200 and answer.body == body
    expect operator().get(settings_lists).body == body

    power_loss()
    start([])
    expect operator().get(settings_lists).body == body
    expect operator().get("/record-types/user/lists").body == `{"lists":[]}`

    declare("")
    expect operator().get(settings_lists).body == `{"lists":[]}`
  })
}

test "nobody else reads or replaces the declarations" {
  with_server(() => {
    for role in ["application", "administrator", "auditor"] {
      client = holder(role)
      expect client.get(settings_lists).status() == 403
      expect client.put(settings_lists, `{"lists":[]}`).status() == 403
    }
  })
}

fn with_names(count: Size) -> Text { json.object().put("field", "/*".repeat(count)).finish() }

test "a faulty declaration is refused, and the type's stay as they were" {
  most = List.filled(200, with_names(10)).join(",")
  faults: List<Text> = [
    `{"field":"/members/"}`,
    `{"field":"/mem*"}`,
    `{"field":"members"}`,
    `{"field":"/a~2"}`,
    `{"field":"/members","key":""}`,
    `{"field":"/members","key":7}`,
    `{"key":"id"}`,
    `{"field":"/members","kye":"id"}`,
    with_names(11),
    most,
  ]

  with_server(() => {
    declare(members_and_ips)
    for fault in faults {
      expect operator().put(settings_lists, `{"lists":[{"field":"/a"},` + fault + "]}").status()
        == 400
      expect operator().get(settings_lists).json_at("lists") == "[{members_and_ips}]"
    }

    for allowed in [most[..], `{"field":""},{"field":"/a~1b","key":"*/~"}`] {
      declare(allowed)
      expect operator().get(settings_lists).json_at("lists") == "[{allowed}]"
    }
  })
}

// Returns the message that refuses declarations of these fields.
fn refusal_of(fields: [Str]) -> Text {
  declarations = fields.map(field => json.object().put("field", field).finish())
  refusal = operator().put(settings_lists, "\{\"lists\":[{declarations.join(",")}]}")
  expect refusal.status() == 400 and refusal.text_at("field") == "lists"
  refusal.text_at("message")
}

test "a refusal is for the first mistyped field, or else the first with another fault" {
  with_server(() => {
    too_deep = "/a".repeat(11)
    expect refusal_of(["a", too_deep, "/a~1b~01*", "/b/"])
      == `lists: "/a~1b~01*" has an empty name, or a * beside other characters`
    expect refusal_of(["a*", too_deep]) == "lists: must have JSON Pointers, such as /a/b"
    expect refusal_of([too_deep, "a*"]) == "lists: must have at most 10 names in a field"
  })
}

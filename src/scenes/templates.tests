// Uploading and previewing templates.
import json
import server/scenarios
import /src/main { with_server }
import ./office { hire, new_template, open_office, reminder }

test "an author uploads a template, which the others can read" with scenarios {
  with_server(() => {
    (author, clerk) = (hire("ann", "author"), hire("cy", "clerk"))
    expect clerk.post("/templates", new_template("Old", reminder)).status() == 403
    id = author.post("/templates", new_template("Old", reminder)).text_at("id")
    expect author.post("/templates", new_template("New", "Hello")).status() == 201

    expect clerk.get("/templates/{id}").text_at("text") == reminder
    expect clerk.get("/templates/{id}").text_at("branches.1.label") == "#if late"
    expect clerk.get("/templates/other").status() == 404

    first = clerk.get("/templates?limit=1")
    expect first.text_at("templates.0.name") == "New"
    expect clerk.get("/templates?from={first.text_at("next")}").text_at("templates.0.id") == id
  })
}

test "a template with a mistake is refused, with its line" with scenarios {
  with_server(() => {
    author = hire("ann", "author")
    refusal = author.post("/templates", new_template("Bad", "Hello\n" + `{{#if late}}`))
    expect refusal.status() == 400
    expect refusal.body == `{"error":"bad_template","message":"#if late isn't closed","line":2}`
    expect author.get("/templates").int_at("templates.size") == 0
  })
}

test "a template has up to 64 KiB, on a page of 40 to 200 by 10 to 200" with scenarios {
  with_server(() => {
    author = hire("ann", "author")
    cases = [
      (1, 40, 10, 201),
      (1, 200, 200, 201),
      (65_536, 72, 60, 201),
      (1, 39, 60, 400),
      (1, 201, 60, 400),
      (1, 72, 9, 400),
      (1, 72, 201, 400),
      (65_537, 72, 60, 400),
    ]

    for (bytes, width, height, status) in cases {
      template = new_template("Note", "x".repeat(bytes), width, height)
      expect author.post("/templates", template).status() == status
    }
  })
}

test "a preview shows a letter or its flags" with scenarios {
  with_server(() => {
    office = open_office()
    expect office.preview(`{"name":"Di","late":true}`)
      .text_at("text")
      .starts_with("Dear Di,\nYour payment is late.\nPlease quote UNISSUED.\n")
    expect office.preview(`{"name":"Di"}`).body
      == `{"flags":[{"field":"late","problem":"missing"}]}`
  })
}

test "a list that's too long for its letter is flagged, however deep its sections" with scenarios {
  with_server(() => {
    nested = `{{#each a as b}}`.repeat(32) + `{{@page_break}}` + `{{/each}}`.repeat(32)
    row = json.object().put("a", List.filled(200_000, 0)).finish()
    expect open_office().with_template(nested).preview(row).body
      == `{"flags":[{"field":"","problem":"letter_too_long"}]}`
  })
}

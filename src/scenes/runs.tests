// Submitting a run, and its report.
import server/scenarios { wait }
import /src/main { with_server }
import ./office { hire, letter, open_office }

test "a run reports its flags, and proofs that show each wording" with scenarios {
  with_server(() => {
    office = open_office()
    run = office.submit()

    report = office.supervisor.get(run)
    expect report.int_at("ready_count") == 3 and report.int_at("flagged_count") == 1
    expect report.json_at("flagged") == `[{"row":2,"flags":[{"field":"name","problem":"missing"}]}]`
    expect report.json_at("proofs") == "[1,4]"
    expect report.json_at("branches.1")
      == `{"line":2,"label":"#if late","letter_count":2,"proofs":[1]}`
    expect office.supervisor.get("{run}/proofs").body
      == letter("Di", "UNISSUED") + letter("Flo", "UNISSUED", late: false)
    expect office.clerk.get("/runs").text_at("runs.0.id") == report.text_at("id")
  })
}

test "a report names each proof that shows a branch, and counts each letter's pages"
    with scenarios {
  with_server(() => {
    office = open_office().with_template(`Dear {{name}}{{#if late}}{{@page_break}}Pay up{{/if}}`)
    report = office.supervisor.get(office.submit())
    expect [0, 1, 2].map(at => report.json_at("branches.{at}.proofs")) == ["[1,4]", "[1]", "[4]"]
    expect [0, 1, 2].map(at => report.int_at("branches.{at}.letter_count")) == [3, 2, 1]
    expect [0, 1, 2].map(at => report.int_at("letters.{at}.pages")) == [2, 2, 1]
  })
}

test "a run needs a template and some rows" with scenarios {
  with_server(() => {
    office = open_office()
    expect office.clerk.post("/runs", office.new_run([])).status() == 400
    expect office.clerk.post("/runs", `{"template":"other","rows":[{}]}`).status() == 404
    expect office.clerk.get("/runs").int_at("runs.size") == 0
  })
}

test "a run has up to 10,000 rows" with scenarios {
  with_server(() => {
    office = open_office()
    expect office.clerk.post("/runs", office.new_run(List.filled(10_001, `{}`))).status() == 400
  })
}

test "an idempotency key is one clerk's, and lasts a day" with scenarios {
  with_server(() => {
    office = open_office()
    clerk = office.clerk.with_header("idempotency-key", "january")
    other = hire("cy", "clerk").with_header("idempotency-key", "january")
    id = clerk.post("/runs", office.new_run()).text_at("id")
    expect clerk.post("/runs", office.new_run()).text_at("id") == id
    expect other.post("/runs", office.new_run()).text_at("id") != id

    wait(23h)
    expect clerk.post("/runs", office.new_run()).text_at("id") == id
    wait(2h)
    expect clerk.post("/runs", office.new_run()).text_at("id") != id
  })
}

test "whatever fails, a run that's sent again with its key is saved once" with scenarios {
  set_time_limit(5m)
  with_server(() => {
    office = open_office()
    clerk = office.clerk.with_header("idempotency-key", "january")
    first = simulate(() => clerk.post("/runs", office.new_run()))

    id = clerk.post("/runs", office.new_run()).text_at("id")
    if first.end is :status(201) { expect first.text_at("id") == id }
    expect office.clerk.get("/runs").int_at("runs.size") == 1
    expect office.approve("/runs/{id}", [1, 4]).status() == 200
  })
}

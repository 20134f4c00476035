// A mailing gives each recipient one letter, however often their row is sent.
import json
import tasks
import server/scenarios { kill, set_disk_fault, start, wait }
import /src/main { with_server }
import ./office {
  Office, counts_of, letter, new_mailing, open_office, references_in, row_for, rows_in,
}

// ## Adding a mailing

test "a clerk adds mailings, which are listed newest first" with scenarios {
  with_server(() => {
    office = open_office()
    created = office.clerk.post("/mailings", new_mailing("Rents", "tenant.id"))
    id = created.text_at("id")
    expect created.status() == 201
    expect created.body
      == json.object().put("id", id).put("name", "Rents").put("key", "tenant.id").finish()
    expect office.clerk.post("/mailings", new_mailing("x".repeat(200), "account")).status() == 201

    first = office.supervisor.get("/mailings?limit=1")
    expect first.int_at("mailings.size") == 1 and first.text_at("mailings.0.key") == "account"
    expect office.clerk.get("/mailings?from={first.text_at("next")}").json_at("mailings")
      == "[{created.body}]"
  })
}

test "a mailing needs a clerk, a name, and a key that's a field" with scenarios {
  with_server(() => {
    office = open_office()
    for key in ["first name", "a..b", "", " a", "a.", "a|money", "count a", "@reference"] {
      expect office.clerk.post("/mailings", new_mailing("Rents", key)).status() == 400
    }

    for name in ["", " ", "x".repeat(201)] {
      expect office.clerk.post("/mailings", new_mailing(name, "account")).status() == 400
    }

    expect office.supervisor.post("/mailings", new_mailing("Rents", "account")).status() == 403
    expect office.clerk.get("/mailings").int_at("mailings.size") == 0
  })
}

test "a run with no mailing says nothing of one, and a mailing has to exist" with scenarios {
  with_server(() => {
    office = open_office()
    run = office.submit()
    for reply in [office.clerk.get("/runs"), office.clerk.get(run), office.approve(run, [1, 4])] {
      expect not ["mailing", "skipped", "recipient"].any(word => reply.body.contains(word))
    }

    for mailing in ["other", ""] {
      expect office.clerk.post("/runs", Office { ..office, mailing }.new_run()).status() == 404
    }
  })
}

// ## Screening a run's rows

// A1 has the letter 00000001 and A3 has 00000002. A2 was flagged, and is outstanding.
fn mailing_with_letters() -> Office {
  office = open_office().with_mailing()
  run = office.submit([row_for("A1", "Di"), row_for("A2", none), row_for("A3", "Flo", late: false)])
  expect office.approve(run).status() == 200
  office
}

test "a file that's sent again skips those who have a letter, whatever their rows hold"
    with scenarios {
  with_server(() => {
    office = mailing_with_letters()
    rows: List<Text> = [
      row_for("A1", none),
      row_for("A2", "Ed"),
      row_for(" A3\u{200b}", "Flo", late: false),
    ]
    again = office.submit(rows)
    report = office.clerk.get(again)
    expect counts_of(report) == [1, 0, 2] and report.json_at("proofs") == "[2]"
    expect report.json_at("skipped.0") == `{"row":1,"recipient":"A1","reference":"00000001"}`
    expect report.int_at("skipped.1.row") == 3
      and report.text_at("skipped.1.reference") == "00000002"

    expect office.approve(again, [2]).text_at("last_reference") == "00000003"
    expect office.clerk.get("{again}/letters").body == letter("Ed", "00000003")
    expect office.outstanding().is_empty()

    third = office.submit(rows)
    expect counts_of(office.clerk.get(third)) == [0, 0, 3]
    refusal = office.approve(third, [])
    expect refusal.status() == 409 and refusal.text_at("error") == "no_letters"
  })
}

test "a corrected file only makes letters for those who lack one, in any template" with scenarios {
  with_server(() => {
    office = open_office().with_mailing()
    first = office.submit([`{"account":1,"name":"Di","late":true}`, `{"account":2,"late":true}`])
    expect office.approve(first, [1]).int_at("skipped_count") == 0

    again = office.with_template(`To {{name}}`)
      .submit([`{"account":"1"}`, `{"account":2,"name":"Ed"}`, `{"account":3}`, `{"name":"Flo"}`])
    report = office.clerk.get(again)
    expect report.text_at("mailing") == office.mailing and report.int_at("skipped_count") == 1
    expect report.json_at("skipped") == `[{"row":1,"recipient":"1","reference":"00000001"}]`
    expect report.json_at("letters") == `[{"row":2,"recipient":"2","pages":1}]`
    expect report.json_at("flagged.0")
      == `{"row":3,"recipient":"3","flags":[{"field":"name","problem":"missing"}]}`
    expect report.json_at("flagged.1")
      == `{"row":4,"flags":[{"field":"account","problem":"missing"}]}`
    expect office.clerk.get("/runs").int_at("runs.0.skipped_count") == 1
  })
}

test "a repeated or missing key flags its row, unless its recipient has a letter" with scenarios {
  with_server(() => {
    office = mailing_with_letters()
    left_over = office.outstanding()
    expect left_over.size == 1 and left_over[0].starts_with("A2 ")

    run = office.submit([
      row_for("17", "Gus", as_number: true),
      row_for("17", none),
      row_for("017", "Hal"),
      row_for(none, none),
      row_for("A1", "Di"),
      row_for("A1", "Di"),
    ])

    report = office.clerk.get(run)
    duplicate = `{"field":"account","problem":"duplicate"}`
    no_account = `{"field":"account","problem":"missing"}`
    no_name = `{"field":"name","problem":"missing"}`
    expect counts_of(report) == [1, 3, 2]
    expect report.json_at("flagged.0") == `{"row":1,"recipient":"17","flags":[` + duplicate + `]}`
    expect report.json_at("flagged.1")
      == `{"row":2,"recipient":"17","flags":[` + "{duplicate},{no_name}" + `]}`
    expect report.json_at("flagged.2") == `{"row":4,"flags":[` + "{no_account},{no_name}" + `]}`
    expect report.json_at("letters") == `[{"row":3,"recipient":"017","pages":1}]`
    expect report.json_at("skipped.0") == `{"row":5,"recipient":"A1","reference":"00000001"}`
    expect report.json_at("skipped.1") == `{"row":6,"recipient":"A1","reference":"00000001"}`

    expect office.outstanding() == left_over + ["17 {run} 1 flagged", "017 {run} 3 pending"]
    expect office.reject(run).status() == 200 and office.outstanding() == left_over
  })
}

test "a stand-in key is one recipient" with scenarios {
  with_server(() => {
    office = open_office().with_mailing()
    expect office.approve(office.submit([row_for("N/A", "Jo")])).status() == 200
    report = office.clerk.get(office.submit([row_for("N/A", "Kit")]))
    expect rows_in(report, "skipped") == [1] and report.text_at("skipped.0.reference") == "00000001"
  })
}

test "a key of over 200 bytes flags its row" with scenarios {
  with_server(() => {
    office = open_office().with_mailing()
    report = office.clerk.get(office.submit([row_for("x".repeat(201)), row_for("x".repeat(200))]))
    expect report.json_at("flagged")
      == `[{"row":1,"flags":[{"field":"account","problem":"too_long"}]}]`
    expect report.int_at("letters.0.row") == 2
  })
}

test "a row that isn't an object is flagged in a preview, and in a mailing after its key"
    with scenarios {
  with_server(() => {
    office = open_office().with_mailing()
    flag = `{"field":"","problem":"not_an_object"}`
    expect office.preview("null").json_at("flags") == "[{flag}]"
    expect office.clerk.get(office.submit(["null"])).json_at("flagged.0.flags")
      == `[{"field":"account","problem":"missing"},` + "{flag}]"
  })
}

test "a letter in one mailing stops none in another, or in a run with no mailing" with scenarios {
  with_server(() => {
    office = open_office().with_mailing()
    (other, no_mailing) = (office.with_mailing(), Office { ..office, mailing: none })
    di = row_for("A1", "Di")
    first = office.submit([di])
    expect office.approve(first).status() == 200

    expect other.approve(other.submit([di])).text_at("last_reference") == "00000002"
    twice = office.approve(no_mailing.submit([di, di]))
    expect twice.text_at("first_reference") == "00000003"
    expect twice.text_at("last_reference") == "00000004"

    found = office.search("A1")
    expect references_in(found) == ["00000002", "00000001"]
    expect found.text_at("letters.0.mailing") == other.mailing
    expect found.text_at("letters.1.mailing") == office.mailing
    expect "/runs/" + found.text_at("letters.1.run") == first
    expect office.search("a1").status() == 200 and office.search("a1").json_at("letters") == "[]"
  })
}

// ## One letter for each recipient

test "a pending run reserves nobody, and is refused once another has issued their letter"
    with scenarios {
  with_server(() => {
    office = open_office().with_mailing()
    rows: List<Text> = [row_for("B1", "Ivy"), row_for("B2", "Jo")]
    (first, second) = (office.submit(rows), office.submit([row_for("B2", "Jo", late: false)]))
    expect counts_of(office.clerk.get(first)) == [2, 0, 0]
      and counts_of(office.clerk.get(second)) == [1, 0, 0]
    expect office.outstanding() == ["B1 {first} 1 pending", "B2 {second} 1 pending"]
    expect office.approve(second).text_at("last_reference") == "00000001"

    kill()
    start([])
    refusal = office.approve(first)
    expect refusal.status() == 409 and refusal.text_at("error") == "already_issued"
    expect refusal.json_at("rows") == "[2]"
    expect office.clerk.get(first).text_at("status") == "pending"
    expect office.clerk.get("/letters/00000002").status() == 404

    third = office.submit(rows)
    expect office.approve(third).status() == 200
    report = office.clerk.get(third)
    expect report.json_at("skipped") == `[{"row":2,"recipient":"B2","reference":"00000001"}]`
    expect report.json_at("letters")
      == `[{"row":1,"recipient":"B1","pages":1,"reference":"00000002"}]`
  })
}

test "a run that's been overtaken gets the usual refusals first, and can be rejected"
    with scenarios {
  with_server(() => {
    office = open_office().with_mailing()
    run = office.submit([row_for("C"), row_for("B"), row_for("A")])
    expect office.approve(office.submit([row_for("A"), row_for("C")])).status() == 200

    expect office.approve(run, [2]).text_at("error") == "wrong_proofs"
    expect office.approve(run, [1]).json_at("rows") == "[1,3]"
    expect office.clerk.get(run).int_at("skipped_count") == 0
    expect office.reject(run).status() == 200
    expect office.approve(run, [1]).text_at("error") == "already_decided"
  })
}

test "of two runs for one recipient that are approved at once, just one is issued" with scenarios {
  set_time_limit(5m)
  with_server(() => {
    office = open_office().with_mailing()
    runs = List.filled_by(2, _ => office.submit([row_for("C1", "Kit")]))
    replies = simulate(only: [], () => tasks.map(runs, run => office.approve(run, [1])))
      .sorted_by(reply => reply.status())
    expect replies[0].status() == 200 and replies[0].text_at("last_reference") == "00000001"
    expect replies[1].status() == 409 and replies[1].text_at("error") == "already_issued"
    expect replies[1].json_at("rows") == "[1]"
  })
}

test "a run skips someone whose letter was still being saved when its rows were read"
    with scenarios {
  with_server(() => {
    office = open_office().with_mailing()
    first = office.submit([row_for("A")])
    clerk = office.clerk.with_header("idempotency-key", "january")
    body = office.new_run([row_for("A"), row_for("B")])
    set_disk_fault(:slow(2s))
    (approval, submitted) = tasks.all(
      () => office.approve(first, [1]),
      () => {
        wait(1s)
        clerk.post("/runs", body)
      },
    )

    expect approval.status() == 200 and submitted.int_at("skipped_count") == 1
    expect clerk.post("/runs", body).body == submitted.body
    expect office.clerk.get("/runs").int_at("runs.size") == 2
  })
}

test "a run that's sent during an approval either skips its recipients, or is refused"
    with scenarios {
  with_server(() => {
    office = open_office().with_mailing()
    first = office.submit([row_for("A")])
    body = office.new_run([row_for("A"), row_for("B")])
    (approval, submitted) = simulate(only: [], () => {
      tasks.all(() => office.approve(first, [1]), () => office.clerk.post("/runs", body))
    })

    expect approval.status() == 200 and submitted.status() == 201
    is_skipped = submitted.int_at("skipped_count") == 1
    expect office.approve("/runs/" + submitted.text_at("id")).status()
      == if is_skipped { 200 } else { 409 }
  })
}

test "whatever fails, runs that share a recipient issue them one letter" with scenarios {
  set_time_limit(5m)
  with_server(() => {
    office = open_office().with_mailing()
    runs = [
      office.submit([row_for("A"), row_for("B")]),
      office.submit([row_for("C"), row_for("A")]),
    ]
    replies = simulate(() => tasks.map(runs, run => office.approve(run, [1])))

    for run in runs { _ = office.approve(run, [1]) }
    statuses = runs.map(run => office.clerk.get(run).text_at("status"))
    expect statuses.sorted() == ["approved", "pending"]
    for at, reply in replies {
      if reply.end is :status(200) { expect statuses[at] == "approved" }
    }

    expect office.clerk.get("/letters/3").status() == 404
    report = office.clerk.get(office.submit([row_for("A"), row_for("B"), row_for("C")]))
    expect report.int_at("skipped_count") == 2
    expect report.text_at("skipped.0.reference")
      == if statuses[0] == "approved" { "00000001" } else { "00000002" }
  })
}

// ## Who is outstanding

test "a flagged row's recipient stays outstanding once the others are issued" with scenarios {
  with_server(() => {
    office = open_office().with_mailing()
    run = office.submit([
      row_for("A1", "Di"),
      row_for("A2", none),
      row_for("A3", "Flo", late: false),
    ])
    report = office.clerk.get(run)
    expect counts_of(report) == [2, 1, 0] and report.json_at("proofs") == "[1,3]"
    expect report.json_at("skipped") == "[]"
    expect office.outstanding()
      == ["A1 {run} 1 pending", "A2 {run} 2 flagged", "A3 {run} 3 pending"]

    approved = office.approve(run, [1, 3])
    expect approved.text_at("first_reference") == "00000001"
    expect approved.text_at("last_reference") == "00000002"
    expect office.issued_count() == 2 and office.outstanding() == ["A2 {run} 2 flagged"]
  })
}

test "a recipient is outstanding in their latest run that isn't rejected, as it spells them"
    with scenarios {
  with_server(() => {
    office = open_office().with_mailing()
    first = office.submit([row_for("C"), row_for("B"), row_for("A")])
    second = office.submit([row_for("D"), row_for("B\u{200b}"), row_for("B")])
    expect office.approve(office.with_mailing().submit([row_for("A")])).status() == 200
    expect office.outstanding() == [
      "C {first} 1 pending",
      "A {first} 3 pending",
      "D {second} 1 pending",
      "B\u{200b} {second} 2 flagged",
    ]

    expect office.reject(second).status() == 200
    expect office.outstanding()
      == ["C {first} 1 pending", "B {first} 2 pending", "A {first} 3 pending"]

    shown = office.clerk.get("/mailings/{office.mailing else ""}")
    expect shown.text_at("key") == "account" and shown.int_at("issued_count") == 0
    expect shown.json_at("runs")
      == json.encode([first, second].map(run => run.trim_prefix("/runs/")))
    expect office.clerk.get("/mailings/other").status() == 404
  })
}

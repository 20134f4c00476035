// Recipients' data reaches only clerks and supervisors, and never the log.
import server/scenarios { Reply, TestClient, anonymous, checkpoint, wait }
import server/two_worlds
import /src/main { with_server }
import /src/runs
import ./office { Office, four_rows, log_in, new_person, open_office, other_rows, row_for }

// Submits a run, and takes it as far as `status`.
fn take_to(office: Office, status: runs.Status, rows: [Text]) -> Reply {
  submitted = office.clerk.post("/runs", office.new_run(rows))
  run = "/runs/" + submitted.text_at("id")
  match status {
    :pending => {}
    :approved => expect office.approve(run).status() == 200
    :rejected => expect office.reject(run).status() == 200
  }

  submitted
}

fn outsiders_of(office: Office) -> List<TestClient> {
  admin = log_in("admin")
  expect admin.post("/staff", new_person("leaver", [])).status() == 201
  [office.author, admin, log_in("leaver"), anonymous()]
}

// Only `other_rows` has a fifth row.
fn try_withdrawals(outsiders: [TestClient], run_id: Str) {
  for outsider in outsiders { _ = outsider.post("/runs/{run_id}/withdraw", `{"row":5}`) }
}

test "nobody but a clerk or a supervisor can tell what a run holds" with scenarios {
  set_time_limit(5m)
  (status, is_mailed) = (each(runs.Status.all), each(false, true))
  two_worlds.run(with_server, worlds => {
    office = if is_mailed { open_office().with_mailing("name") } else { open_office() }
    outsiders = outsiders_of(office)
    submitted = worlds.secretly_either(
      owner: office.clerk,
      outsiders: outsiders,
      () => take_to(office, status, four_rows),
      () => take_to(office, status, other_rows),
    )

    try_withdrawals(outsiders, submitted.text_at("id"))
    worlds.also_get(["/letters/1", "/letters/3", "/runs?limit=1", "/templates?limit=1"])
    worlds.also_get(["/letters?recipient=Di", "/mailings/{office.mailing else "other"}"])
  })
}

test "nobody but a clerk or a supervisor can tell that there's a run" with scenarios {
  set_time_limit(5m)
  two_worlds.run(with_server, worlds => {
    office = open_office()
    outsiders = outsiders_of(office)
    submitted = worlds.secretly(
      owner: office.clerk,
      outsiders: outsiders,
      () => take_to(office, :approved, four_rows),
    )

    try_withdrawals(outsiders, submitted.text_at("id"))
    worlds.also_get(["/letters/1"])
  })
}

test "a recipient's data stays out of the log, even from a request that's refused" with scenarios {
  with_server(() => {
    office = open_office()
    since = checkpoint()
    run = office.submit([`{"name":"Zebedee","late":true}`, `{"name":["Zebedee"],"late":"Zebedee"}`])
    expect office.approve(run, [1]).status() == 200
    expect office.clerk.get("{run}/letters").contains("Zebedee")

    for rows in [`"Zebedee"`, `[{"name":Zebedee}]`, `[{"name":"Zebedee"}`] {
      expect office.clerk.post("/runs", office.run_body(rows)).status() == 400
    }

    expect office.author.post("/runs", office.new_run([`{"name":"Zebedee"}`])).status() == 403
    wait(1m)
    expect since.places_reached("Zebedee") == []
    expect since.was_logged("/runs")
  })
}

test "a recipient stays out of the log when they're skipped, refused or searched for"
    with scenarios {
  with_server(() => {
    (office, since) = (open_office().with_mailing(), checkpoint())
    rows = [row_for("Zebedee")]
    (first, second) = (office.submit(rows), office.submit(rows))
    expect office.outstanding().size == 1
    expect office.approve(first, [1]).status() == 200
    expect office.approve(second, [1]).status() == 409
    expect office.clerk.get(office.submit(rows)).contains("Zebedee")
    expect office.search("Zebedee").status() == 200
    expect office.search("Zebedee", "&limit=0").status() == 400
    expect office.author.get("/letters?recipient=Zebedee").status() == 403

    wait(1m)
    expect since.places_reached("Zebedee") == []
    expect since.was_logged("/runs/:id/approve")
  })
}

// Which roles may use which routes.
import json
import server/access_test { Customer }
import server/request_search
import server/scenarios { as_user }
import /src/main { with_server }
import ./office { log_in, new_person, open_office, other_rows }

test "someone whose roles are taken away is refused at once" with scenarios {
  with_server(() => {
    office = open_office()
    run = office.submit()
    admin = log_in("admin")
    expect admin.put("/staff/{admin.get("/staff").text_at("staff.2.id")}/roles", `{"roles":[]}`)
        .text_at("name")
      == "main-supervisor"
    expect office.approve(run, [1, 4]).status() == 403
    expect office.supervisor.get("{run}/proofs").status() == 403
  })
}

test "an author and the admin see nothing of mailings" with scenarios {
  with_server(() => {
    office = open_office().with_mailing()
    for outsider in [office.author, log_in("admin")] {
      for path in ["/mailings", "/mailings/{office.mailing else ""}", "/letters?recipient=A1"] {
        expect outsider.get(path).status() == 403
      }
    }
  })
}

// The next two tests find each route by themselves. Everyone works in one office, so they're about
// roles, and not about keeping customers apart.
fn set_up_staff(name: Str) -> Customer {
  office = open_office(name)
  (approved, rejected) = (office.submit(), office.submit())
  expect office.withdraw(office.submit(), 3).status() == 200
  mailed = office.with_mailing("name")
  expect mailed.approve(mailed.submit(), [1, 4]).status() == 200
  _ = mailed.submit(other_rows)
  expect office.search("Di", "&limit=1&from=start").status() == 200
  expect office.approve(approved, [1, 4]).status() == 200
    and office.reject(rejected).status() == 200
  expect office.clerk.get("/letters/1").status() == 200
  expect office.preview(`{}`).status() == 200

  admin = log_in("admin")
  expect admin.post("/staff", new_person("{name}-leaver", [])).status() == 201
  change = json.object()
    .put("old_password", "{name}-leaver password")
    .put("new_password", "{name} has left")
    .finish()
  leaver = as_user("{name}-leaver").with_login(log_in("{name}-leaver").post("/password", change))
  own_account = "/login /logout /password /healthz"
  clerks_writes = "/mailings /runs /runs/:id/withdraw /templates/:id/preview"
  Customer {
    people: [office.supervisor, office.clerk, office.author, leaver],
    staff: [admin],
    staff_only: ["/staff/*"],
    refused: [
      (office.author, "/* except /templates/* {own_account}"),
      (office.clerk, "POST /* except {clerks_writes} {own_account}"),
      (office.supervisor, "POST /templates"),
      (office.supervisor, "POST /mailings"),
      (office.supervisor, "POST /runs"),
      (office.supervisor, "POST /runs/:id/withdraw"),
      (admin, "/* except /staff/* {own_account}"),
      (leaver, "/* except {own_account}"),
    ],
  }
}

test "each route refuses the roles that it should" with scenarios {
  set_time_limit(5m)
  access_test.run(with_server, set_up_staff, [:shared("/*")])
}

test "no sequence of requests breaks a rule" (seed: request_search.Seed) with scenarios {
  set_time_limit(5m)
  request_search.run(with_server, seed, set_up_staff)
}

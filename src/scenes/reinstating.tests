// Someone who was withdrawn from one of a mailing's runs, and is in another.
import tasks
import server/scenarios { kill, start }
import /src/main { with_server }
import ./office { Office, conflict_in, letter, open_office, row_for, withdrawn_rows }

test "someone who was withdrawn gets no letter unless a supervisor reinstates them" with scenarios {
  with_server(() => {
    office = open_office().with_mailing()
    first = office.submit([row_for("A1", "Di"), row_for("A2", "Ed"), row_for("A3", none)])
    expect office.withdraw(first, 2).status() == 200 and office.approve(first).status() == 200
    expect office.clerk.get("{first}/letters").body == letter("Di", "00000001")
    second = office.submit([row_for("A1", "Di"), row_for("A2", "Ed"), row_for("A3", "Flo")])

    kill()
    start([])
    expect withdrawn_rows(office.approve(second)) == "[2]"
    expect withdrawn_rows(office.approve(second, reinstate: [3])) == "[2]"
    expect office.withdraw(second, 2).status() == 200 and office.approve(second).status() == 200
    expect office.clerk.get("{second}/letters").body == letter("Flo", "00000002")

    third = office.submit([row_for("A2", "Ed")])
    expect withdrawn_rows(office.approve(third)) == "[1]"
    expect office.approve(third, reinstate: [1, 7]).status() == 200
    expect office.clerk.get("{third}/letters").body == letter("Ed", "00000003")
  })
}

test "a withdrawal counts even if its run is rejected, but only in its own mailing" with scenarios {
  with_server(() => {
    office = open_office().with_mailing()
    others: List<Text> = [row_for("B2", "Hal"), row_for("B3", "Ivy")]
    first = office.submit([row_for("17", "Gus", as_number: true)] + others)
    rows: List<Text> = [row_for("17", "Gus")] + others
    second = office.submit(rows)
    for row in [3, 1] { expect office.withdraw(first, row).status() == 200 }
    expect office.reject(first).status() == 200

    expect withdrawn_rows(office.approve(second, reinstate: [3])) == "[1,3]"
    expect office.approve(second, [2]).text_at("error") == "wrong_proofs"
    for other in [office.with_mailing(), Office { ..office, mailing: none }] {
      expect other.approve(other.submit(rows)).status() == 200
    }
  })
}

test "a flagged row's withdrawal counts too, if the row has a recipient" with scenarios {
  with_server(() => {
    office = open_office().with_mailing()
    (gus, hal) = (row_for("B1", "Gus"), row_for("B2", "Hal"))
    flagged = office.submit([gus, gus, row_for(none, "Hal")])
    for row in [1, 3] { expect office.withdraw(flagged, row).status() == 200 }

    (first, second) = (office.submit([hal, gus]), office.submit([hal, gus]))
    unasked = office.approve(first)
    expect unasked.json_at("rows") == "[2]"
    expect conflict_in(unasked)
      == "was_withdrawn: these rows' recipients were withdrawn from another run of this mailing"

    approved = office.approve(first, reinstate: [2])
    expect approved.text_at("first_reference") == "00000001"
    expect approved.text_at("last_reference") == "00000002"

    overtaken = office.approve(second)
    expect overtaken.json_at("rows") == "[1,2]"
    expect conflict_in(overtaken)
      == "already_issued: these rows' recipients have since had a letter in this mailing"
  })
}

test "a letter that's already issued is reported before a withdrawal" with scenarios {
  with_server(() => {
    office = open_office().with_mailing()
    (first, second) =
      (office.submit([row_for("A"), row_for("B")]), office.submit([row_for("A"), row_for("B")]))
    expect office.withdraw(first, 2).status() == 200 and office.approve(first).status() == 200
    expect office.approve(second).text_at("error") == "already_issued"

    expect office.withdraw(second, 1).status() == 200
    bodies = [
      `{"proofs":[2]}`,
      `{"proofs":[2],"reinstate":[]}`,
      `{"proofs":[2],"reinstate":[-2,0,1]}`,
      `{"proofs":[2],"reinstate":null}`,
    ]

    for body in bodies {
      expect withdrawn_rows(office.supervisor.post("{second}/approve", body)) == "[2]"
    }

    expect office.supervisor.post("{second}/approve", `{"proofs":[2],"reinstate":["2"]}`).status()
      == 400
    expect office.approve(second, reinstate: [2, 2]).text_at("last_reference") == "00000002"
  })
}

test "whatever fails, a withdrawal that's saved before another run's approval stops it"
    with scenarios {
  set_time_limit(5m)
  with_server(() => {
    office = open_office().with_mailing()
    (first, second) = (office.submit([row_for("A")]), office.submit([row_for("A")]))
    (withdrawal, approval) =
      simulate(() => tasks.all(() => office.withdraw(first, 1), () => office.approve(second, [1])))

    is_withdrawn = office.clerk.get(first).body.contains("withdrawn")
    if withdrawal.end is :status(200) { expect is_withdrawn }
    if approval.end is :status(409) { expect is_withdrawn }

    if office.clerk.get(second).text_at("status") == "pending" {
      expect office.approve(second, [1]).status() == if is_withdrawn { 409 } else { 200 }
    }
  })
}

// Approving and rejecting a run.
import tasks
import server/scenarios
import /src/main { with_server }
import ./office { conflict_in, open_office, row_for, three_letters }

test "numbers go in order of approval, and skip no flagged row or rejected run" with scenarios {
  with_server(() => {
    office = open_office()
    (first, second, third) = (office.submit(), office.submit(), office.submit())
    expect office.approve(third, [1, 4]).text_at("last_reference") == "00000003"
    expect office.reject(second).text_at("reason") == "Too curt"
    expect office.approve(first, [4, 1]).text_at("first_reference") == "00000004"

    report = office.clerk.get(first)
    expect report.text_at("status") == "approved"
    expect report.json_at("letters.1") == `{"row":3,"pages":1,"reference":"00000005"}`
  })
}

test "an approval has to name the run's proofs, and a decision is final" with scenarios {
  with_server(() => {
    office = open_office()
    (run, rejected) = (office.submit(), office.submit())
    wrong_lists: List<List<Int>> = [[], [1], [1, 1], [3, 4], [1, 3, 4]]
    for proofs in wrong_lists {
      expect office.approve(run, proofs).text_at("error") == "wrong_proofs"
    }

    expect office.approve(office.submit([`{}`]), []).text_at("error") == "no_letters"
    expect office.approve(run, [1, 4]).text_at("first_reference") == "00000001"
    expect office.reject(rejected).status() == 200
    for decided in [run, rejected] {
      expect office.approve(decided, [1, 4]).text_at("error") == "already_decided"
      expect office.reject(decided).text_at("error") == "already_decided"
    }
  })
}

test "a run with no letters is told what became of its rows" with scenarios {
  with_server(() => {
    office = open_office().with_mailing()
    expect conflict_in(office.approve(office.submit([row_for("A1", none)])))
      == "no_letters: every row is flagged"

    di = row_for("A1", "Di")
    expect office.approve(office.submit([di])).text_at("last_reference") == "00000001"
    expect conflict_in(office.approve(office.submit([di])))
      == "no_letters: every row is flagged or skipped"

    mixed = office.submit([di, row_for("A2", none), row_for("A3", "Flo")])
    alone = office.submit([row_for("A3", "Flo")])
    expect office.withdraw(mixed, 3).status() == 200 and office.withdraw(alone, 1).status() == 200
    for run in [mixed, alone] {
      expect conflict_in(office.approve(run))
        == "no_letters: every row is flagged, skipped or withdrawn"
    }
  })
}

test "a rejection needs a reason, of up to 4,000 bytes" with scenarios {
  with_server(() => {
    office = open_office()
    run = office.submit()
    for reason in [" ", "x".repeat(4_001)] { expect office.reject(run, reason).status() == 400 }
    expect office.reject(run, "x".repeat(4_000)).status() == 200
  })
}

test "when supervisors act at once, each run is decided once and no number is shared"
    with scenarios {
  with_server(() => {
    office = open_office()
    (contested, other) = (office.submit(), office.submit())
    replies = simulate(only: [], () => tasks.map_index(4, i => match i {
      0 | 1 => office.approve(contested, [1, 4])
      2 => office.reject(contested)
      else => office.approve(other, [1, 4])
    }))

    expect replies[..3].map(reply => reply.status()).sorted() == [200, 409, 409]
    firsts = replies
      .filter(reply => reply.contains("first_reference"))
      .map(reply => reply.text_at("first_reference"))
    expect firsts.sorted()
      == if replies[2].status() == 200 { ["00000001"] } else { ["00000001", "00000004"] }
  })
}

// This runs many times, with a crash, a power loss, a full disk or a failed sync at each write.
test "whatever fails, a run is issued whole or not at all, and leaves no gap" with scenarios {
  set_time_limit(5m)
  with_server(() => {
    office = open_office()
    runs = [office.submit(), office.submit()]
    replies = simulate(() => tasks.map(runs, run => office.approve(run, [1, 4])))

    for at, run in runs {
      status = office.clerk.get(run).text_at("status")
      if replies[at].end is :status(200) { expect status == "approved" }
      expect office.approve(run, [1, 4]).status() == if status == "approved" { 409 } else { 200 }
    }

    printed = runs.map(run => office.clerk.get("{run}/letters").body)
    expect printed.sorted() == [three_letters(1), three_letters(4)]
    expect office.clerk.get("/letters/7").status() == 404
  })
}

// Downloading issued letters, and searching for them.
import server/scenarios { day, power_loss, start, wait }
import /src/main { with_server }
import ./office { letter, log_in, new_template, open_office, references_in, row_for, three_letters }

test "letters can be downloaded once they're approved, and not before" with scenarios {
  with_server(() => {
    office = open_office()
    (first, second, rejected) = (office.submit(), office.submit(), office.submit())
    expect office.clerk.get("{first}/letters").text_at("error") == "not_approved"
    expect office.clerk.get("/letters/1").status() == 404

    expect office.approve(first, [1, 4]).status() == 200
      and office.approve(second, [1, 4]).status() == 200
    expect office.reject(rejected).status() == 200
    expect office.clerk.get("{first}/letters").body == three_letters(1)
    expect office.clerk.get("{second}/letters").body == three_letters(4)
    expect office.clerk.get("{rejected}/letters").text_at("error") == "not_approved"
    expect office.clerk.get("/letters/00000005").body == letter("Ed", "00000005")
    expect office.clerk.get("/letters/7").status() == 404
  })
}

test "a reprint is the same after a new template, a power failure and a month" with scenarios {
  with_server(() => {
    office = open_office()
    run = office.submit()
    expect office.approve(run, [1, 4]).status() == 200
    expect office.author.post("/templates", new_template("main reminder", "Pay up.")).status()
      == 201

    power_loss()
    start([])
    wait(day * 31)
    expect log_in("main-clerk").get("{run}/letters").body == three_letters(1)
  })
}

test "a name that a wrong encoding has damaged is issued as it was sent" with scenarios {
  with_server(() => {
    office = open_office().with_mailing()
    expect office.approve(office.submit([row_for("N/A", "Jos\u{fffd}")])).status() == 200
    expect office.clerk.get("/letters/1").body == letter("Jos\u{fffd}", "00000001")
  })
}

// ## Searching

test "a recipient's letters are found by any spelling, in pages, highest number first"
    with scenarios {
  with_server(() => {
    office = open_office()
    mailings = List.filled_by(3, _ => office.with_mailing())
    for at in [1, 2, 0] {
      run = mailings[at].submit([
        row_for("Zo\u{eb}"),
        row_for("Zo\u{eb}1"),
        row_for("1 High St\nLeeds"),
      ])
      expect office.approve(run, [1]).status() == 200
    }

    first = office.search(" Zoe\u{308}\u{200b}", "&limit=2")
    expect references_in(first) == ["00000007", "00000004"]
    expect first.text_at("letters.0.mailing") == mailings[0].mailing
    rest = office.search("Zo\u{eb}", "&limit=2&from={first.text_at("next")}")
    expect references_in(rest) == ["00000001"] and not rest.body.contains("next")
    expect office.search("1 High St\r\nLeeds").int_at("letters.size") == 3
  })
}

test "a search needs a recipient, and finds nothing for one that no row could have" with scenarios {
  with_server(() => {
    office = open_office().with_mailing()
    expect office.approve(office.submit([row_for("A")])).status() == 200
    expect office.clerk.get("/letters").status() == 400
    for blank in ["", " ", "\u{a0}\u{200b}"] { expect office.search(blank).status() == 400 }

    for odd in ["A\u{0}", `{{A}}`, "A".repeat(201), "A".repeat(30_000)] {
      expect office.search(odd).body == `{"letters":[]}`
    }

    expect office.author.get("/letters").status() == 403
  })
}

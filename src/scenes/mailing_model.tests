// Compares the server with a plain model of two mailings. It's written from README.md's rules, and
// shares no code with the server.
import json
import server/scenarios { Reply, power_loss, start }
import /src/main { with_server }
import /src/runs
import ./office { Office, counts_of, open_office, references_in, row_for, rows_in, withdrawn_rows }

// `person` says who is the same.
table Account | sent: Text?  | printed: Str | person: Int? {
  number      | "17"         | "17"         | 1
  text        | " 17"        | "17"         | 1
  pasted      | "17\u{200b}" | "17\u{200b}" | 1
  padded      | "017"        | "017"        | 2
  other       | "B"          | "B"          | 3
  absent      | none         | ""           | none
}

data SentRow { account: Account, has_name: Bool }
type SentRows = List<SentRow> where 1 <= it.size <= 4
type WhichMailing = Size where it < 2
type WhichRun = Size where it < 3
type WhichRow = Size where it <= 4

type MailingStep =
  | send(WhichMailing, SentRows)
  | withdraw(WhichRun, WhichRow)
  | approve(WhichRun, reinstate: List<WhichRow>)
  | reject(WhichRun)
  | crash

type MailingSteps = List<MailingStep> where it.size <= 10

type Fate = ready | flagged(List<Text>) | skipped(number: Int) | withdrawn

data MailedRun {
  path: Text,
  mailing: WhichMailing,
  rows: List<(Account, Fate)>,
  status: runs.Status = :pending,
}

// `letters` has each one's mailing, person and run, in order of number.
data MailingModel { runs: List<MailedRun> = [], letters: List<(Int, Int?, Text)> = [] }

fn MailingModel.number_of(self, mailing: Int, account: Account) -> Int? {
  1 + try @letters.find_where(each => each.0 == mailing and each.1 == account.person)
}

fn MailingModel.fate_of(self, mailing: Int, row: SentRow, rows: [SentRow]) -> Fate {
  var flags = List<Text>()
  if row.account.person is none {
    flags.push("account missing")
  } else if @number_of(mailing, row.account) is some(number) {
    return :skipped(number)
  } else if rows.count(each => each.account.person == row.account.person) > 1 {
    flags.push("account duplicate")
  }

  if not row.has_name { flags.push("name missing") }
  if flags.is_empty() { :ready } else { :flagged(flags) }
}

fn MailingModel.send(edit self, office: Office, mailing: WhichMailing, rows: [SentRow]) {
  path = office.submit(rows.map(row => {
    name: Text? = if row.has_name { "Di" } else { none }
    row_for(row.account.sent, name, as_number: row.account == :number)
  }))

  @runs.push(MailedRun {
    path,
    mailing,
    rows: rows.map(row => (row.account, @fate_of(mailing, row, rows))),
  })
}

fn MailedRun.withdraw(edit self, office: Office, row: Int) {
  reply = office.withdraw(@path, row)
  if @status is not :pending {
    expect reply.text_at("error") == "already_decided"
  } else if @rows.get(row - 1) is none | some((_, :skipped(_))) {
    expect reply.status() == 400
  } else {
    @rows[row - 1].1 = :withdrawn
    expect reply.int_at("withdrawn_count") == @rows.count(each => each.1 is :withdrawn)
  }
}

fn MailingModel.was_withdrawn(self, account: Account, run: MailedRun) -> Bool {
  @runs
    .filter(other => other.mailing == run.mailing and other.path != run.path)
    .any(other => other.rows.any(row => row.0.person == account.person and row.1 is :withdrawn))
}

fn MailingModel.approve(edit self, office: Office, which: Size, reinstate: [Int]) {
  run = @runs[which]
  reply = office.approve(run.path, reinstate: reinstate)
  var ready = List<Account>(), overtaken = List<Int>(), withdrawn = List<Int>()
  for at, (account, fate) in run.rows {
    if fate is not :ready { continue }
    ready.push(account)
    if @number_of(run.mailing, account) is not none { overtaken.push(at + 1) }
    if @was_withdrawn(account, run) { withdrawn.push(at + 1) }
  }

  if run.status is not :pending {
    expect reply.text_at("error") == "already_decided"
  } else if ready.is_empty() {
    expect reply.text_at("error") == "no_letters"
  } else if not overtaken.is_empty() {
    expect reply.text_at("error") == "already_issued"
      and reply.json_at("rows") == json.encode(overtaken)
  } else if not withdrawn.all(row => reinstate.has(row)) {
    expect withdrawn_rows(reply) == json.encode(withdrawn)
  } else {
    expect reply.text_at("first_reference") == (@letters.size + 1).zero_pad(8)
    for account in ready { @letters.push((run.mailing, account.person, run.path)) }
    @runs[which].status = :approved
  }
}

fn names(rows: [(Account, Fate)], account: Account) -> Bool {
  rows.any(row => row.0.person == account.person and row.1 is not :withdrawn)
}

fn MailingModel.outstanding(self, mailing: Int) -> List<Text> {
  live = @runs.filter(run => run.mailing == mailing and run.status is not :rejected)
  var lines = List<Text>()
  for index, run in live {
    for at, (account, fate) in run.rows {
      if account.person is none or @number_of(mailing, account) is not none { continue }
      if fate is :withdrawn or names(run.rows[..at], account) { continue }
      if live[index + 1..].any(later => names(later.rows, account)) { continue }

      status = if fate is :flagged(_) { "flagged" } else { "pending" }
      lines.push("{account.printed} {run.path} {at + 1} {status}")
    }
  }

  lines
}

fn MailedRun.check_report(self, report: Reply) {
  var ready = 0, flagged = 0, skipped = 0, withdrawn = 0
  for at, (account, fate) in @rows {
    var entry = ""
    match fate {
      :ready => {
        entry = "letters.{ready}"
        ready += 1
      }
      :flagged(flags) => {
        entry = "flagged.{flagged}"
        flagged += 1
        expect flags == List.filled_by(report.int_at("{entry}.flags.size"), flag => {
          report.text_at("{entry}.flags.{flag}.field")
            + " "
            + report.text_at("{entry}.flags.{flag}.problem")
        })
      }
      :skipped(number) => {
        entry = "skipped.{skipped}"
        skipped += 1
        expect report.text_at("{entry}.reference") == number.zero_pad(8)
      }
      :withdrawn => {
        entry = "withdrawn.{withdrawn}"
        withdrawn += 1
      }
    }

    expect report.int_at("{entry}.row") == at + 1
    if account.person is none {
      expect not report.json_at(entry).contains("recipient")
    } else {
      expect report.text_at("{entry}.recipient") == account.printed
    }
  }

  expect counts_of(report) == [ready, flagged, skipped] and report.text_at("status") == @status.name
  expect [rows_in(report, "letters").size, rows_in(report, "flagged").size] == [ready, flagged]
  if withdrawn == 0 {
    expect not report.body.contains("withdrawn")
  } else {
    expect report.int_at("withdrawn.size") == withdrawn
  }
}

fn MailingModel.check_search(self, office: Office, account: Account) {
  found = office.search(account.printed)
  numbers = List
    .filled_by(@letters.size, at => @letters.size - at)
    .filter(number => @letters[number - 1].1 == account.person)
  expect references_in(found) == numbers.map(number => number.zero_pad(8))
  for at, number in numbers {
    expect "/runs/" + found.text_at("letters.{at}.run") == @letters[number - 1].2
  }
}

fn check_against_mailing_model(steps: [MailingStep]) {
  with_server(() => {
    office = open_office()
    mailings = [office.with_mailing(), office.with_mailing()]
    var model = MailingModel {}
    for step in steps {
      match step {
        :send(mailing, rows) => model.send(mailings[mailing], mailing, rows)
        :withdraw(which, row) => if not model.runs.is_empty() {
          model.runs[which % model.runs.size].withdraw(office, row)
        }
        :approve(which, reinstate) => if not model.runs.is_empty() {
          model.approve(office, which % model.runs.size, reinstate.map(row => Int(row)))
        }
        :reject(which) => if not model.runs.is_empty() {
          edit run = model.runs[which % model.runs.size]
          expect office.reject(run.path).status() == if run.status is :pending { 200 } else { 409 }
          if run.status is :pending { run.status = :rejected }
        }
        :crash => {
          power_loss()
          start([])
        }
      }

      for at, mailing in mailings {
        expect mailing.outstanding() == model.outstanding(at)
        expect mailing.issued_count() == model.letters.count(each => each.0 == at)
      }
    }

    for run in model.runs { run.check_report(office.clerk.get(run.path)) }
    for account in Account.all.filter(each => each.person is not none) {
      model.check_search(office, account)
    }
  })
}

test "the server agrees with a plain list of each mailing's letters" (
  first: SentRows,
  steps: MailingSteps,
) with scenarios {
  set_time_limit(5m)
  check_against_mailing_model([MailingStep.send(0, first)] + steps)
}

test "a recipient who's withdrawn from one run is still outstanding in another" with scenarios {
  rows: SentRows = [
    SentRow { account: :number, has_name: true },
    SentRow { account: :other, has_name: false },
  ]

  check_against_mailing_model([
    :send(0, rows),
    :send(0, rows),
    :withdraw(1, 1),
    :withdraw(1, 2),
    :approve(0, []),
    :approve(0, [1]),
    :approve(1, []),
  ])
}

type SomeRows = List<WhichRow> where 1 <= it.size <= 3

// Few of the model's own steps get as far as approving someone who was withdrawn.
test "the server agrees with that list when a file is sent again after withdrawals" (
  rows: SentRows,
  withdrawn: SomeRows,
  between: MailingStep,
  reinstate: List<WhichRow>,
) with scenarios {
  set_time_limit(5m)
  corrected: SentRows = rows.reversed().map(row => SentRow { ..row, has_name: true })
  var steps: List<MailingStep> = [:send(0, rows)]
  for row in withdrawn { steps.push(:withdraw(0, 1 + row % rows.size)) }

  check_against_mailing_model(steps + [:send(0, corrected), between, :approve(1, reinstate)])
}

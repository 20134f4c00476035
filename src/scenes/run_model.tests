// Compares the server with a plain list of runs. The proofs stop at the handlers, which choose the
// template, the rows and the run to work on. So this has two templates, on pages of different
// sizes, and a name in each row that no other has.
import server/scenarios { TestClient, power_loss, start }
import /src/main { with_server }
import ./office { Office, letter, open_office, page, reminder, row_for }

type Form = reminder | note
type Recipient = late | paid | nameless
type Recipients = List<Recipient> where 1 <= it.size <= 3
type WhichRun = Size where it < 3
type Step = submit(Form, Recipients) | approve(WhichRun) | reject(WhichRun) | crash
type Steps = List<Step> where it.size <= 8

// `letters` has a name and whether they're late, and `numbers` is empty until it's approved.
data ModelRun {
  path: Text,
  form: Form,
  letters: List<(Text, Bool)>,
  is_decided: Bool = false,
  numbers: List<Int> = [],
}

fn ModelRun.printed(self, at: Size) -> Text {
  (name, is_late) = @letters[at]
  reference = @numbers[at].zero_pad(8)
  match @form {
    :reminder => letter(name, reference, is_late)
    :note => page("To {name}", reference, width: 50, height: 12)
  }
}

fn ModelRun.submit(office: Office, form: Form, recipients: Recipients, prefix: Str) -> ModelRun {
  var rows = List<Text>(), letters = List<(Text, Bool)>()
  for at, recipient in recipients {
    name: Text? = if recipient == :nameless { none } else { "{prefix}-{at}" }
    rows.push(row_for(none, name, late: recipient == :late))
    if name is some(given) { letters.push((given, recipient == :late)) }
  }

  ModelRun { path: office.submit(rows), form, letters }
}

fn check_against_model(steps: [Step]) {
  with_server(() => {
    office = open_office()
    note_office = office.with_template(`To {{name}}`, width: 50, height: 12)

    var model = List<ModelRun>(), last_number = 0
    for index, step in steps {
      match step {
        :submit(form, recipients) => {
          sender = if form == :note { note_office } else { office }
          model.push(ModelRun.submit(sender, form, recipients, "run{index}"))
        }
        :approve(which) => if not model.is_empty() {
          edit run = model[which % model.size]
          is_accepted = not run.is_decided and not run.letters.is_empty()
          reply = office.approve(run.path)
          expect reply.status() == if is_accepted { 200 } else { 409 }
          if is_accepted {
            run.is_decided = true
            run.numbers = List.filled_by(run.letters.size, at => last_number + 1 + at)
            last_number += run.letters.size
          }
        }
        :reject(which) => if not model.is_empty() {
          edit run = model[which % model.size]
          expect office.reject(run.path).status() == if run.is_decided { 409 } else { 200 }
          run.is_decided = true
        }
        :crash => {
          power_loss()
          start([])
        }
      }
    }

    for run in model { check_letters(office.clerk, run) }
    expect office.clerk.get("/letters/{last_number + 1}").status() == 404
  })
}

fn check_letters(clerk: TestClient, run: ModelRun) {
  download = clerk.get("{run.path}/letters")
  if run.numbers.is_empty() {
    expect download.status() == 409
    return
  }

  expect download.body == List.filled_by(run.numbers.size, at => run.printed(at)).join("")
  report = clerk.get(run.path)
  for at, number in run.numbers {
    reference = report.text_at("letters.{at}.reference")
    expect reference == number.zero_pad(8)
    expect clerk.get("/letters/{reference}").body == run.printed(at)
  }
}

test "the server agrees with a plain list of runs" (steps: Steps) with scenarios {
  set_time_limit(5m)
  check_against_model(steps)
}

test "each run is merged with its own template and page size" with scenarios {
  check_against_model([
    :submit(:reminder, [:late, :nameless, :paid]),
    :submit(:note, [:nameless, :paid]),
    :approve(1),
    :crash,
    :approve(0),
  ])
}

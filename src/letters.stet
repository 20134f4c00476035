// Finds and downloads issued letters. The first print and every reprint read the same saved text.
import error
import json { Json }
import server/http { Request, Response, SignedIn }
import server/verbs { Verbs }
import ./access
import ./paging { Paging }
import ./recipient
import ./register { Number }
import ./state { database, State }

pub fn add_routes(edit router: http.Router<Text>) {
  router.read("GET /letters", find)
  router.read("GET /letters/:number", download_one)
  router.read("GET /runs/:id/letters", download_run)
}

data Search is http.Query { recipient: Text = "" }
pub data FoundLetter is Json { reference: Text, mailing: Text, run: Text }
pub data LetterList is Json { letters: List<FoundLetter>, next: Text? }

fn find(caller: SignedIn<Text>, request: Request, search: Search, paging: Paging) -> LetterList {
  database.read(request, state => letters_to(state, caller.id, search.recipient, paging))
}

pub fn letters_to(state: State, user_id: Str, sought: Str, paging: Paging) -> LetterList {
  access.permit(state, user_id, :see_runs)
  identity = error.check_field("recipient", recipient.identity_sought(sought), "can't be blank")
  newest_first = state.register.numbers.all_by(it => it.recipient).under(identity).reversed()
  page = newest_first.page(paging.from, paging.limit, (addressee, number) => FoundLetter {
    reference: register.reference_of(number),
    mailing: addressee.mailing_id,
    run: state.register.letters.read(number, letter => letter.run_id)
      else panic("a number is listed with its letter"),
  })

  LetterList { letters: page.items, next: page.next }
}

fn download_one(caller: SignedIn<Text>, request: Request, number: Number) -> Response {
  database.read(request, state => http.text(200, reprint(state, caller.id, number)))
}

pub fn reprint(state: State, user_id: Str, number: Number) -> Text {
  claim if access.is_clerk_or_supervisor(state, user_id)
      and state.register.letters.row(number) is some(letter) {
    succeeds and result == letter.text
  } else {
    fails
  }

  access.permit(state, user_id, :see_runs)
  error.found(state.register.letters.get(number)).text
}

fn download_run(caller: SignedIn<Text>, request: Request, id: Str) -> Response {
  database.read(request, state => http.text(200, letters_of_run(state, caller.id, id)))
}

pub fn letters_of_run(state: State, user_id: Str, id: Str) -> Text {
  claim succeeds
    == (access.is_clerk_or_supervisor(state, user_id)
      and state.runs.row(id)?.decision is some(:approved(_)))

  // It's this run's drafts, all of them and in order, each with its number.
  claim if succeeds and state.is_valid() {
    state.runs.row(id)?.decision is some(:approved(approval))
      and state.batches.row(id) is some(batch)
      and result.bytes == register.all_numbered(batch.ready, approval.first_number)
  }

  access.permit(state, user_id, :see_runs)
  run = error.found(state.runs.get(id))
  :approved(approval) =
    run.decision else fail error.conflict("this run hasn't been approved", code: "not_approved")

  var text = ""
  for at in 0..run.ready_count {
    state.register.letters.read(approval.first_number + at, letter => text.add(letter.text))
      else panic("an approved run has its letters")
  }

  text
}

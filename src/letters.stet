// Downloads of issued letters. The first print and every reprint read the same saved text.
import error
import server/http { Request, Response, SignedIn }
import server/verbs { Verbs }
import ./access
import ./register { Number }
import ./state { database }

pub fn add_routes(edit router: http.Router<Text>) {
  router.read("GET /letters/:number", download_one)
  router.read("GET /runs/:id/letters", download_run)
}

fn download_one(caller: SignedIn<Text>, request: Request, number: Number) -> Response {
  database.read(request, state => {
    access.permit(state, caller.id, :see_runs)
    http.text(200, error.found(state.register.letters.get(number)).text)
  })
}

fn download_run(caller: SignedIn<Text>, request: Request, id: Str) -> Response {
  database.read(request, state => {
    access.permit(state, caller.id, :see_runs)
    run = error.found(state.runs.get(id))
    :approved(approval) =
      run.decision else fail error.conflict("this run hasn't been approved", code: "not_approved")

    var text = ""
    for letter in state.register.letters.all().from(approval.first_number).limit(run.ready_count) {
      text.add(letter.value().text)
    }

    http.text(200, text)
  })
}

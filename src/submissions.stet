// A clerk submits a run. Its letters are merged at once, so corrected rows go in a new run.
import error
import json { Json, Tree }
import server/http { Created, Later, Reply, Request, Response, SignedIn }
import server/verbs { Verbs }
import ./access
import ./batch { Batch }
import ./runs
import ./screening { Screening }
import ./state { database, Run, SavedTemplate }

pub fn add_routes(edit router: http.Router<Text>) {
  // The time is for reading and saving the largest run, and merging it holds up no other request.
  // The memory is for a body of nothing but tiny values, each of which takes far more once read.
  router.with(http.Options { max_body: 8_000_000, cpu: 5s, memory: 1 << 30 }, group => {
    group.write("POST /runs", submit)
  })
}

type Rows = List<Tree> where 1 <= it.size <= 10_000, "must have 1 to 10,000 rows"
data NewRun is Json { template: Text, mailing: Text?, rows: Rows }

fn submit(caller: SignedIn<Text>, request: Request, body: Later<NewRun>) -> Response {
  // Ask first, so that only a clerk can make the server read and merge a large body.
  access.permit(database.state(), caller.id, :submit_run)
  new = body.read()

  // A template never changes, so it's safe to merge before the change, while others write.
  template = error.found(database.state().templates.get(new.template))

  // If one of these recipients is issued a letter meanwhile, start again, so as to skip them.
  // Letters are never taken back, so each try has fewer recipients left to lose.
  loop {
    screened = screen(request, new)
    batch = request.compute(() => Frozen.of(merge_rows(template, new.rows, screened)))
    if save_if_current(caller, request, new, batch) is some(response) { return response }
  }
}

fn screen(request: Request, new: NewRun) -> Screening? {
  id = try new.mailing
  database.read(request, state => {
    screening.screen(state.register, id, error.found(state.mailings.get(id)).key, new.rows)
  })
}

fn merge_rows(template: SavedTemplate, rows: [Tree], screened: Screening?) -> Batch {
  batch.prepare(template.parsed(), template.size, rows, screened) catch _ {
    fail error.new(
      413,
      "these letters are too large for one run, so split it",
      code: "run_too_large",
    )
  }
}

// A request may only write again if its change rolled back and answered with a 4xx. This status
// carries that answer out of the change, and goes no further than `save_if_current`.
const not_current = 412

// Returns none, and saves nothing, if a recipient has had a letter since the batch was screened.
fn save_if_current(
  caller: SignedIn<Text>,
  request: Request,
  new: NewRun,
  batch: Frozen<Batch>,
) -> Response? {
  require batch.withdrawn.is_empty()

  response = database.write(request, caller, (state, tx) => {
    access.permit(state, tx.user_id, :submit_run)
    if not state.register.is_heeded_by(new.mailing, batch) {
      tx.rollback()
      return http.empty(not_current)
    }

    // The proof of `State.is_valid` needs this, and can't see how the batch was made.
    if new.mailing is not none and batch.ready.any(letter => letter.recipient is none) {
      panic("a row with no recipient is flagged")
    }

    id = tx.new_id()
    run = Run(new.template, new.mailing, tx.user_id, tx.now, batch)
    state.runs.insert(id, run)
    state.batches.insert(id, batch)
    Created(runs.view_of(id, run)).respond()
  })

  if response.status == not_current { none } else { response }
}

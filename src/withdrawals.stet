// A clerk takes one row out of a pending run, so that its letter is never issued. That's final.
import error
import json { Json }
import server/http { Later, Request, Response, SignedIn }
import server/verbs { Verbs }
import ./batch { RowNumber }
import ./decisions
import ./runs
import ./state { database }

pub fn add_routes(edit router: http.Router<Text>) {
  // The whole batch is read and saved again, and the rules compare it with the old one. So this
  // holds more copies of it than its submission did.
  router.with(http.Options { cpu: 10s, memory: 2 << 30 }, group => {
    group.write("POST /runs/:id/withdraw", withdraw)
  })
}

data Withdrawal is Json { row: RowNumber }

fn withdraw(
  caller: SignedIn<Text>,
  request: Request,
  id: Str,
  body: Later<Withdrawal>,
) -> Response {
  database.write(request, caller, (state, tx) => {
    var run = decisions.pending_run(state, tx, id, :withdraw_row)
    row = body.read().row
    var batch = state.batch_of(id)
    is_new = batch.withdraw(row, tx.user_id) catch _ {
      fail error.bad_request("that row is skipped, or isn't in this run")
    }

    if is_new {
      run = run.with_counts_of(batch)
      state.runs.put(id, run)
      state.batches.put(id, batch)
    }

    http.json_of(200, runs.view_of(id, run))
  })
}

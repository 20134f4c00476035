// The routes for mailings. A mailing is a group of runs that gives each recipient one letter.
import error
import json { Json }
import server/http { Created, Reply, Request, Response, SignedIn }
import server/verbs { Verbs }
import ./access
import ./paging { Paging }
import ./state { database, Mailing, MailingName, State }
import ./tag

pub fn add_routes(edit router: http.Router<Text>) {
  router.write("POST /mailings", create)
  router.read("GET /mailings", list)
}

data NewMailing is Json { name: MailingName, key: Text }
pub data MailingView is Json { id: Text, name: Text, key: Text }

fn view_of(id: Str, mailing: Mailing) -> MailingView {
  MailingView { id, name: mailing.name, key: mailing.key.join(".") }
}

fn create(caller: SignedIn<Text>, request: Request, new: NewMailing) -> Response {
  database.write(request, caller, (state, tx) => {
    access.permit(state, tx.user_id, :add_mailing)
    key = tag.parse_path(new.key) catch _ {
      fail error.bad_request("the key has to be a field, such as account or tenant.id")
    }

    id = tx.new_id()
    mailing = Mailing { name: new.name, key }
    state.mailings.insert(id, mailing)
    Created(view_of(id, mailing)).respond()
  })
}

pub data MailingList is Json { mailings: List<MailingView>, next: Text? }

fn list(caller: SignedIn<Text>, request: Request, paging: Paging) -> MailingList {
  database.read(request, state => mailing_list(state, caller.id, paging))
}

pub fn mailing_list(state: State, user_id: Str, paging: Paging) -> MailingList {
  access.permit(state, user_id, :see_runs)
  page = state.mailings.all()
    .reversed()
    .page(paging.from, paging.limit, (id, mailing) => { view_of(id, mailing) })

  MailingList { mailings: page.items, next: page.next }
}

// Logging in, and the admin's routes for the office's staff. Nobody signs up by themselves.
import error
import json { Json }
import server/account
import server/http { Anyone, Created, NoLimit, Reply, Request, Response, SignedIn, Staff }
import server/members
import server/verbs { Verbs }
import ./state { database, Person, Role, State }

pub fn add_routes(edit router: http.Router<Text>) {
  router.write("POST /logout", log_out)
  router.read("GET /staff", list_staff)
  router.write("PUT /staff/:id/roles", set_roles)

  // These hash a password, so they get a longer time limit.
  router.with(members.slow, group => {
    group.write("POST /login", log_in)
    group.write("POST /password", change_password)
    group.write("POST /staff", add_person)
  })
}

// server/members limits wrong guesses itself.
fn log_in(_: Anyone<NoLimit>, request: Request) -> Response {
  members.log_in_by_name(request, database)
}

fn log_out(caller: SignedIn<Text>, request: Request) -> Response {
  members.log_out(request, caller, database)
}

data PasswordChange is Json { old_password: account.Password, new_password: account.Password }

// This ends the caller's sessions, and the response has the token of a new one.
fn change_password(caller: SignedIn<Text>, request: Request, change: PasswordChange) -> Response {
  members.new_password(
    request,
    caller,
    change.old_password,
    change.new_password,
    database,
    (_, member) => member.to_response(),
  )
}

data NewPerson is Json { name: Text, password: Text, roles: Set<Role> }
pub data PersonView is Json { id: Text, name: Text, roles: List<Role> }

fn view_of(id: Str, person: Person) -> PersonView {
  PersonView { id, name: person.name, roles: person.roles }
}

fn add_person(admin: Staff<Text>, request: Request, new: NewPerson) -> Response {
  password = members.hash_password(new.password, database)
  database.write(request, admin, (state, tx) => {
    member = members.add_account(edit tx, new.name, password, database)
    person = Person { name: member.name, roles: new.roles.keys() }
    state.staff.insert(member.id, person)
    Created(view_of(member.id, person)).respond()
  })
}

pub data StaffList is Json { staff: List<PersonView> }

fn list_staff(_: Staff<Text>, request: Request) -> StaffList {
  database.read(request, state => staff_list(state))
}

pub fn staff_list(state: State) -> StaffList {
  StaffList { staff: state.staff.all().to_list().map(((id, person)) => view_of(id, person)) }
}

data NewRoles is Json { roles: Set<Role> }

// Someone who leaves keeps their row, with no roles, since what they did is recorded under it.
fn set_roles(admin: Staff<Text>, request: Request, id: Str, new: NewRoles) -> Response {
  database.write(request, admin, (state, _) => {
    person = Person { ..error.found(state.staff.get(id)), roles: new.roles.keys() }
    state.staff.put(id, person)
    http.json_of(200, view_of(id, person))
  })
}

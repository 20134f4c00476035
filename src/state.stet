// The stored data, and the rules that every change has to follow.
import server/saved_state { Tx }
import server/store

pub type Role = author | clerk | supervisor

// A person with no roles can log in, and do nothing else.
pub data Person { name: Text, roles: List<Role> }

// The account role of whoever manages the staff. It gives them none of the roles above.
pub const admin_role = 1

pub type State { pub staff: store.Table<Text, Person> = store.Table() }  // by account id
pub State is store.Tables

pub const database = saved_state.Database<State>.new()

pub State is saved_state.Stored {
  keeps_members = true

  // This runs after every change, whichever route made it. If a rule is broken, nothing is saved.
  fn rules(before: State, after: State, edit tx: Tx) {
    // A new table won't compile until it's listed here.
    State { staff } = after

    by_admin = staff.all_changes(before.staff, (_, _, _) => tx.role >= admin_role)
    tx.guard_rule("only the admin gives out roles", by_admin)
  }
}

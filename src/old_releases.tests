// What before_stages.tests and before_swaps.tests share. Each has its own frozen types, so none
// belongs here.
import server/members
import server/rules
import server/saved_state

// A release's State, which has a table of names.
pub trait Named: saved_state.Stored { add_name(edit self, id: Str, name: Str) }

// Saves an account that `signed_in(name)` can use, and returns its id.
pub fn add_member<S: Named>(database: saved_state.Database<S>, name: Str) -> Text {
  (address, password) = ("{name}@example.com", members.hash_password("a-password", database))
  database.change(rules.no_caller(), (db, tx) => {
    id = copy members.add_account(edit tx, address, password, database).id
    members.confirm_address(edit tx, id, address, members.allowed_by_app(), database)
    db.add_name(id, name)
    id
  })
}

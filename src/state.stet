// What the server saves, and the rules that it follows. Rows are held in memory, and each change is
// synced to a log on disk before the reply is sent.
import server/members
import server/private_rows { Private }
import server/saved_state
import server/store
import ../share/road { Road }
import ../share/terms { Terms }
import ./roles { Role }

// A form shows the message that follows each `where`.
pub type UserName = Text
  where not it.is_blank() and it.char_count() <= 100, "Enter a name of up to 100 characters."

pub type Status = building | open | over

// `length` is in meters, and is all that a driver is told about the road.
pub data Rally { organizer_id: Text, terms: Terms, length: Size = 0, status: Status = :building }

pub data SavedRoad { road: Road }

// Only access.stet can look inside the private rows. Each one's owner is its rally's id.
pub type State {
  // By user id. Show these to others, and not email addresses.
  pub names: store.Table<Text, UserName> = store.Table(),
  pub rallies: store.Table<Text, Rally> = store.Table(),             // by id
  pub roads: store.Table<Text, Private<SavedRoad>> = store.Table(),  // by rally id
}

pub State is store.Tables

pub const database = saved_state.Database<State>.new()

// Users sign in with an email address that they've shown is theirs. Their session is in a cookie.
pub const store_options: saved_state.Options = saved_state.Options {
  members: members.Options {
    token_transport: :cookie,
    names: :confirmed_emails,
    // So that an admin who leaves can be removed by another. Any admin can then demote or disable
    // the rest, so say that in your README.
    top_role: Role.admin.rank(),
  },
}

pub State is saved_state.Stored {
  keeps_members = true
  keeps_jobs = true
  staff_role = Role.staff.rank()  // The lowest rank for an export that takes `Staff`.

  // This runs after every change, whichever mutation, job or sign-up made it. If a rule is broken,
  // nothing is saved. state.tests breaks each rule on purpose.
  fn rules(before: State, after: State, edit tx: saved_state.Tx) {
    // A new table won't compile until it's listed here. Give it a rule, or write `name: _`.
    State { names, rallies, roads } = after

    only_own_name = names.all_changes(before.names, (member_id, _, _) => member_id == tx.user_id)
    tx.guard_rule(
      "only staff can set someone else's name",
      only_own_name or tx.role >= Role.staff.rank(),
    )

    only_organizer = rallies.all_changes(before.rallies, (_, was, now) => {
      (was is none or was?.organizer_id == tx.user_id)
        and (now is none or now?.organizer_id == tx.user_id)
    })

    kept_only_organizer = tx.keeps_rule("only its organizer changes a rally", only_organizer)
    proved require kept_only_organizer

    only_forward = rallies.all_changes(before.rallies, (_, was, now) => {
      previous = was else return now?.status == :building
      match previous.status {
        :building => true
        :open => now == Rally { ..previous, status: :over }
        :over => false
      }
    })

    kept_only_forward =
      tx.keeps_rule("all that can happen to an open rally is that it's closed", only_forward)
    proved require kept_only_forward

    only_while_building = roads.all_changes(before.roads, (id, _, _) => {
      before.rallies.get(id) is some(rally)
        and rally.status == :building
        and rally.organizer_id == tx.user_id
    })

    kept_only_while_building = tx.keeps_rule(
      "only its organizer changes a road, and not once it's open",
      only_while_building,
    )
    proved require kept_only_while_building
  }
}

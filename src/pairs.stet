// Forming pairs. People take their own seats, and the organizer admits each full pair.
import calls { Seen }
import server/backend { Request, Tx, User }
import ../share/terms { StageNumber }
import ./access
import ./account
import ./post
import ./state { Pair, Seat, Turn, State, database }

// The id tells apart two people who have the same name.
pub data Player { id: Text, name: Text }

pub data Crew { key id: Text, navigator: Player?, driver: Player?, stage: StageNumber, turn: Turn }

// The pair as it entered.
pub fn crew(db: State, id: Str, pair: Pair) -> Crew {
  crew_of(db, id, pair, pair.navigator_id, pair.driver_id)
}

// The pair as it's seated on one stage.
pub fn crew_on(db: State, id: Str, pair: Pair, stage: StageNumber) -> Crew {
  crew_of(db, id, pair, pair.navigator_on(stage), pair.driver_on(stage))
}

fn crew_of(db: State, id: Str, pair: Pair, navigator_id: Text?, driver_id: Text?) -> Crew {
  Crew {
    id,
    navigator: navigator_id.map(it => Player { id: it, name: account.name_of(db, it) }),
    driver: driver_id.map(it => Player { id: it, name: account.name_of(db, it) }),
    stage: pair.stage,
    turn: pair.turn,
  }
}

export query list(user: User, db: State, rally_id: Text) -> List<Crew> {
  access.pairs(db, user, rally_id).map(((key, pair)) => crew_on(db, key.1, pair, pair.stage))
}

// The email addresses of those who are waiting, by their ids, so that the organizer can tell whom
// they're admitting. These aren't in a Crew, since everyone is sent those.
export query addresses(user: User, request: Request, rally_id: Text) -> Map<Text, Text> {
  ids = database.read(request, db => access.players_to_identify(db, user, rally_id))
  accounts = database.members()
  Map.of(ids, id => (id, accounts.get(id)?.name else panic("a player has an account")))
}

// Starts a pair whose other seat is free.
export mutation start(user: User, edit db: State, edit tx: Tx, rally_id: Text, seat: Seat) {
  access.check_may_enter(db, user, rally_id)
  db.pairs.insert((rally_id, tx.new_id()), match seat {
    :navigator => Pair { navigator_id: user.id }
    :driver => Pair { driver_id: user.id }
  })
}

// Takes the free seat, as long as it's still beside the person that the user saw there.
export mutation join(user: User, edit db: State, rally_id: Text, seen: Seen<Crew>) {
  access.check_may_enter(db, user, rally_id)
  id = seen.value.id
  var pair = access.pair(db, user, rally_id, id)
  if pair.is_full() { fail calls.invalid("Someone has just taken that seat.") }
  seen.check_unchanged(crew(db, id, pair))
  if pair.navigator_id is none { pair.navigator_id = user.id } else { pair.driver_id = user.id }
  db.pairs.put((rally_id, id), pair)
}

export mutation leave(user: User, edit db: State, rally_id: Text) {
  entry = access.entry_to_leave(db, user, rally_id)
  if not entry.pair.is_full() { return db.pairs.remove(entry.key) }
  db.pairs.put(entry.key, match entry.entered_as {
    :navigator => Pair { ..entry.pair, navigator_id: none }
    :driver => Pair { ..entry.pair, driver_id: none }
  })
}

// This shows the navigator the road, so it has to be the two people that the organizer saw.
export mutation admit(user: User, edit db: State, edit tx: Tx, rally_id: Text, seen: Seen<Crew>) {
  id = seen.value.id
  pair = access.pair_to_judge(db, user, rally_id, id)
  seen.check_unchanged(crew(db, id, pair))
  if not pair.is_full() { fail calls.invalid("That pair still has a free seat.") }
  db.pairs.put((rally_id, id), Pair { ..pair, turn: :writing })
  post.tell_partner(edit tx, rally_id, pair, :admitted)
}

export mutation turn_away(user: User, edit db: State, rally_id: Text, seen: Seen<Crew>) {
  id = seen.value.id
  seen.check_unchanged(crew(db, id, access.pair_to_judge(db, user, rally_id, id)))
  db.pairs.remove((rally_id, id))
}

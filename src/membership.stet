// Joining and leaving a class. Nothing here tells a member who else is in it.
import calls
import server/backend { Tx, User }
import ./access
import ./account
import ./state { Membership, State, max_members }

// What someone is shown before they join.
pub data Invitation { name: Text, tutor: Text }

export query invitation(user: User, db: State, code: Text) -> Invitation {
  (_, class) = access.class_to_join(db, user, code)
  Invitation { name: class.name, tutor: account.name_of(db, class.tutor_id) }
}

export mutation join(user: User, edit db: State, edit tx: Tx, code: Text) {
  (id, _) = access.class_to_join(db, user, code)
  if access.is_member(db, user, id) { return }
  if db.memberships.count_under(id) >= max_members {
    fail calls.invalid("This class is full. It holds 200.")
  }

  db.memberships.insert((id, user.id), Membership { joined_at: tx.now })
}

pub data Joined { key id: Text, name: Text, tutor: Text }

export query joined(user: User, db: State) -> List<Joined> {
  access.joined_classes(db, user).map(((id, class)) => Joined {
    id,
    name: class.name,
    tutor: account.name_of(db, class.tutor_id),
  })
}

export mutation leave(user: User, edit db: State, id: Text) { db.memberships.remove((id, user.id)) }

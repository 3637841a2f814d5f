// What a tutor does with their classes.
import calls { Edit }
import clock
import fields
import server/backend { After, Tx, User }
import ./access
import ./account
import ./homework
import ./state { Class, State }

pub type ClassName = state.ClassName

pub data Taught { key id: Text, name: Text, members: Int }

export query taught(user: User, db: State) -> List<Taught> {
  access.own_classes(db, user)
    .map(((id, class)) => Taught { id, name: class.name, members: db.memberships.count_under(id) })
}

pub data Member { key id: Text, name: Text }

pub Member is fields.Fields

pub data Register { name: ClassName, code: Text, members: List<Member> }

export query register(user: User, db: State, id: Text) -> Register {
  claim succeeds == access.is_tutor_of(db, user, id)

  Class { name, code, .. } = access.own_class(db, user, id)
  Register { name, code, members: members_of(db, id) }
}

pub fn members_of(db: State, class_id: Str) -> List<Member> {
  keys = db.memberships.keys_in(:under(class_id))
  keys.map(key => Member { id: key.1, name: account.name_of(db, key.1) })
}

// This leaves out I, O, 0 and 1, which are easily taken for each other.
const code_symbols = "ABCDEFGHJKLMNPQRSTUVWXYZ23456789"

fn random_code() -> Text {
  var code = ""
  for _ in 0..8 { code.push(code_symbols[clock.random_id(code_symbols.size)]) }
  code
}

// Returns the class's id.
export mutation create(_user: User, name: ClassName) -> After<NewClass, Text> {
  After(NewClass { name, code: random_code() })
}

data NewClass { name: ClassName, code: Text }

NewClass is backend.Change {
  fn save(self, user: User, edit db: State, edit tx: Tx) -> Text {
    access.permit(user, :teach)
    id = tx.new_id()
    db.classes.insert(id, Class { tutor_id: user.id, name: @name, code: @code })
    id
  }
}

export mutation rename(user: User, edit db: State, id: Text, change: Edit<ClassName>) -> ClassName {
  saved = access.own_class(db, user, id)
  name = change.over(saved.name)
  db.classes.put(id, Class { ..saved, name })
  name
}

export mutation replace_code(_user: User, id: Text) -> After<NewCode, ()> {
  After(NewCode { id, code: random_code() })
}

data NewCode { id: Text, code: Text }

NewCode is backend.Change {
  fn save(self, user: User, edit db: State, edit _tx: Tx) {
    db.classes.put(@id, Class { ..access.own_class(db, user, @id), code: @code })
  }
}

export mutation remove_member(user: User, edit db: State, id: Text, member_id: Text) {
  _ = access.own_class(db, user, id)
  db.memberships.remove((id, member_id))
}

export mutation delete(user: User, edit db: State, id: Text) {
  _ = access.own_class(db, user, id)
  homework.cancel_all(edit db, id)
  _ = db.memberships.remove_range(:under(id))
  db.classes.remove(id)
}

// Setting homework for a class, and cancelling it.
import calls
import fields
import server/backend { Tx, User }
import ./access
import ./state { Homework, State }

pub type HomeworkSize = state.HomeworkSize

pub data Listed { key id: Text, title: Text, size: Int, due: Moment, is_withdrawn: Bool }

pub Listed is fields.Fields

pub fn listed(id: Str, assigned: Homework) -> Listed {
  Homework { title, size, due, is_withdrawn, .. } = assigned
  Listed { id, title, size, due, is_withdrawn }
}

// The earliest due comes first.
export query of_class(user: User, db: State, id: Text) -> List<Listed> {
  claim succeeds == access.is_tutor_of(db, user, id)
  claim if succeeds { is_list_of(result, db, id) }

  _ = access.own_class(db, user, id)
  set_for(db, id).sorted_by(it => it.due)
}

// Whether it has all of the class's homework and no other, by due time.
pub spec fn is_list_of(list: [Listed], db: State, class_id: Str) -> Bool {
  (every item in list {
    db.homework.row(item.id) is some(saved)
      and saved.class_id == class_id
      and (item.size, item.due, item.is_withdrawn) == (saved.size, saved.due, saved.is_withdrawn)
  })
    and (every id: Text {
      if db.homework.row(id)?.class_id == class_id {
        any item in list { item.id == id }
      }
    })
    and every at in 1..list.size { list[at - 1].due <= list[at].due }
}

pub fn set_for(db: State, class_id: Str) -> List<Listed> {
  rows = db.homework.all_with_key(it => it.class, class_id).to_list()
  rows.map(((id, assigned)) => listed(id, assigned))
}

// Returns the homework's id.
export mutation set(
  user: User,
  edit db: State,
  edit tx: Tx,
  class_id: Text,
  exercise_id: Text,
  size: HomeworkSize,
  due: Moment,
) -> Text {
  claim succeeds
    == (access.is_tutor_of(old db, user, class_id)
      and (old db).editions.row(exercise_id) is some(published)
      and size <= published.variants.size
      and (old tx).now < due)
  claim if succeeds {
    db.homework.row(result) is some(saved)
      and saved.class_id == class_id
      and saved.exercise_id == exercise_id
      and saved.size == size
      and saved.due == due
      and not saved.is_withdrawn
  }

  _ = access.own_class(db, user, class_id)
  edition =
    db.editions.get(exercise_id) else fail calls.not_found("This exercise is no longer published.")
  if size > edition.variants.size {
    fail calls.invalid("This exercise doesn't have that many questions.", field: "size")
  }

  if due <= tx.now {
    fail calls.invalid("Choose a time in the future.", field: "due")
  }

  (id, revision, title) = (tx.new_id(), edition.revision, copy edition.template.title)
  db.homework.insert(id, Homework { class_id, exercise_id, revision, title, size, due })
  if not db.set_editions.has((exercise_id, revision)) {
    db.set_editions.insert((exercise_id, revision), edition)
  }

  id
}

export mutation cancel(user: User, edit db: State, id: Text) {
  _ = access.own_homework(db, user, id)
  remove(edit db, id)
}

// This is for a class that's being deleted.
pub fn cancel_all(edit db: State, class_id: Str) {
  for id in db.homework.all_with_key(it => it.class, class_id).keys() { remove(edit db, id) }
}

fn remove(edit db: State, id: Str) {
  Homework { exercise_id, revision, .. } = db.homework.get(id) else return
  db.homework.remove(id)
  if db.homework.count_by(it => it.open_edition, (exercise_id, revision)) == 0 {
    db.set_editions.remove((exercise_id, revision))
  }
}

// This is for an exercise that's being withdrawn.
pub fn withdraw_all(edit db: State, exercise_id: Str) {
  claim is_all_withdrawn(db, exercise_id)

  for id in db.homework.all_with_key(it => it.exercise, exercise_id).keys() {
    _ = db.homework.update(id, assigned => { assigned.is_withdrawn = true })
  }

  _ = db.set_editions.remove_range(:under(exercise_id))
}

pub spec fn is_all_withdrawn(db: State, exercise_id: Str) -> Bool {
  every id: Text {
    if db.homework.row(id) is some(it) and it.exercise_id == exercise_id { it.is_withdrawn }
  }
}

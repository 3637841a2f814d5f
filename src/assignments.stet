// A member's assignments, which are the homework that they have left to do, and starting one.
// homework.stet has the tutor's side.
import calls
import server/backend { After, Now, Tx, User }
import ./access
import ./homework { Listed }
import ./progress
import ./rounds { Deal }
import ./state { Homework, HomeworkNote, State }

// `answered` is none until it's started.
pub data ToDo { homework: Listed, class_name: Text, answered: Int?, is_overdue: Bool }

// The earliest due comes first.
export query unfinished(user: User, db: State, now: Now) -> List<ToDo> {
  var found = List<ToDo>()
  for (class_id, class) in access.joined_classes(db, user) {
    for listed in homework.set_for(db, class_id) {
      answered = access.own_round_id(db, user, listed.id).map(id => {
        progress.score(db, user, id, access.own_round(db, user, id)).answered
      })

      if answered == listed.size { continue }
      can_be_done = answered is not none or not listed.is_withdrawn
      is_overdue = can_be_done and now > listed.due
      found.push(ToDo { homework: listed, class_name: class.name, answered, is_overdue })
    }
  }

  found.sorted_by(it => it.homework.due)
}

// Returns the round's id, which is the same each time.
export mutation start(_user: User, id: Text) -> After<Start, Text> {
  After(Start { id, seed: Random.below(Int.max_value()) })
}

data Start { id: Text, seed: Int }

Start is backend.Change {
  fn save(self, user: User, edit db: State, edit tx: Tx) -> Text {
    (assigned, class) = access.homework_to_do(db, user, @id)
    if access.own_round_id(db, user, @id) is some(started) { return started }
    if assigned.is_withdrawn {
      fail calls.invalid("An editor has withdrawn this exercise, so the homework can't be started.")
    }

    edition = db.set_editions.get((assigned.exercise_id, assigned.revision))
      else panic("a set is kept while it has homework that can be started")
    if edition.revision != assigned.revision { panic("a set is kept under its own revision") }
    note = HomeworkNote {
      homework_id: @id,
      class_id: assigned.class_id,
      class_name: class.name,
      due: assigned.due,
    }

    Homework { exercise_id, size, .. } = assigned
    deal = Deal { exercise_id, edition, size, seed: @seed, homework: note }
    round_id = rounds.add(user, edit db, edit tx, deal)
    db.homework_rounds.insert((@id, user.id), round_id)
    round_id
  }
}

// How a student has done. Every figure is counted from their saved answers.
import fields
import server/backend { User }
import ../share/marks
import ../share/template { Topic }
import ./access
import ./practice
import ./question { the_answer }
import ./rounds
import ./state { Round, State, inside }

pub data RoundScore {
  key id: Text,
  exercise_id: Text,
  title: Text,
  topic: Topic,
  started_at: Moment,
  size: Int,
  answered: Int,
  right: Int,
  is_current: Bool,   // Whether it was dealt from the revision that's published now.
  class_name: Text?,  // It's none for practice.
}

pub RoundScore is fields.Fields

// The newest come first.
export query history(user: User, db: State) -> List<RoundScore> {
  claim if succeeds and db.has_true_marks() {
    every row in result { agrees_with_its_round(row, db, user) }
  }

  claim if succeeds {
    every id: Text {
      if db.rounds.row((user.id, id)) is not none {
        any row in result { row.id == id }
      }
    }
  }

  access.own_rounds(db, user).map(((id, round)) => score(db, user, id, round))
}

// A round's figures are those of the marks that its own screen is sent.
spec fn agrees_with_its_round(row: RoundScore, db: State, user: User) -> Bool {
  if practice.round(user, db, row.id) returns sent {
    row.size == sent.questions.size
      and row.answered == sent.questions.count(it => it.marking is not none)
      and row.right == marks.score(sent.questions)
  }
}

pub fn score(db: State, user: User, id: Str, round: Round) -> RoundScore {
  claim result.id == id
  claim if db.has_true_marks() and inside(db.rounds.row((user.id, id))) == round {
    agrees_with_its_round(result, db, user)
  }

  var answered = 0, right = 0
  for position in 0..round.size {
    invariant answered
      == range_list(0, position).count(at => access.own_answer(db, user, id, at) is not none)
    invariant right == range_list(0, position)
      .count(at => access.own_answer(db, user, id, at)?.source == the_answer)

    answer = access.own_answer(db, user, id, position) else continue
    answered += 1
    if answer.source == the_answer { right += 1 }
  }

  Round { exercise_id, title, topic, started_at, size, .. } = round
  is_current = rounds.since(db, round) is :unchanged
  class_name = rounds.homework_of(db, user.id, round).map(it => it.class_name)
  RoundScore {
    id,
    exercise_id,
    title,
    topic,
    started_at,
    size,
    answered,
    right,
    is_current,
    class_name,
  }
}

// How a student has done. Every figure is counted from their saved answers.
import fields
import server/backend { User }
import ../share/template { Topic }
import ./access
import ./practice
import ./question { the_answer }
import ./state { Round, State }

pub data RoundScore {
  key id: Text,
  exercise_id: Text,
  title: Text,
  topic: Topic,
  started_at: Moment,
  size: Int,
  answered: Int,
  right: Int,
  is_current: Bool,  // Whether it was dealt from the revision that's published now.
}

pub RoundScore is fields.Fields

// The newest come first.
export query history(user: User, db: State) -> List<RoundScore> {
  access.own_rounds(db, user).map(((id, round)) => score(db, user, id, round))
}

fn score(db: State, user: User, id: Str, round: Round) -> RoundScore {
  var answered = 0, right = 0
  for position in 0..round.size {
    answer = access.own_answer(db, user, id, position) else continue
    answered += 1
    if answer.source == the_answer { right += 1 }
  }

  Round { exercise_id, title, topic, started_at, size, .. } = round
  is_current = practice.since(db, round) is :unchanged
  RoundScore { id, exercise_id, title, topic, started_at, size, answered, right, is_current }
}

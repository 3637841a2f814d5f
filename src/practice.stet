// Starting a round of practice, and the calls by which a student sees and answers any round of
// theirs. rounds.stet has what's shared with homework and the markbook.
import calls
import server/backend { After, Tx, User }
import ./access
import ./rounds { Deal, ShownRound }
import ./state { State, inside }

const round_size = 10

// Anyone can join, and every round is kept, so this stops one account from filling the server.
const rounds_a_day = 100

// Returns the round's id. A transaction can't draw a random number, so `Start.save` does the work.
export mutation start(_user: User, exercise_id: Text) -> After<Start, Text> {
  After(Start { exercise_id, seed: Random.below(Int.max_value()) })
}

data Start { exercise_id: Text, seed: Int }

Start is backend.Change {
  fn save(self, user: User, edit db: State, edit tx: Tx) -> Text {
    edition = db.editions.get(@exercise_id)
      else fail calls.not_found("This exercise is no longer published.")
    recent = access.own_rounds(db, user).count(((_, earlier)) => {
      earlier.homework is none and tx.now - earlier.started_at < 24h
    })

    if recent >= rounds_a_day {
      fail calls.invalid("You've started 100 rounds in a day. Come back tomorrow.")
    }

    deal = Deal { exercise_id: @exercise_id, edition, size: round_size, seed: @seed }
    rounds.add(user, edit db, edit tx, deal)
  }
}

// ## Any round, of practice or of homework

export query round(user: User, db: State, id: Text) -> ShownRound {
  claim succeeds
    == (db.rounds.row((user.id, id))?.owner == user.id
      and inside(db.rounds.row((user.id, id))) is some(started)
      and every position in 0..started.size { db.questions.row((id, position))?.owner == user.id })
  claim if succeeds {
    inside(db.rounds.row((user.id, id)))?.size == result.questions.size
  }

  claim if succeeds {
    every position, sent in result.questions {
      inside(db.questions.row((id, position))) is some(dealt)
        and rounds.is_sent_as(sent, dealt, access.own_answer(db, user, id, position))
    }
  }

  saved = access.own_round(db, user, id)
  rounds.shown_round(db, user.id, saved, List.filled_by(saved.size, position => {
    rounds.shown(
      access.own_question(db, user, id, position),
      access.own_answer(db, user, id, position),
    )
  }))
}

// The time is read before the transaction, so the wait for that doesn't count. But a slow
// publishing can hold up this call itself for seconds, and so make an answer late.
export mutation answer(
  _user: User,
  round_id: Text,
  position: Int,
  picked: Size,
) -> After<Pick, ()> {
  claim succeeds and result.value == Pick { ..result.value, round_id, position, picked }

  After(Pick { round_id, position, picked, received_at: Clock.now() })
}

data Pick { round_id: Text, position: Int, picked: Size, received_at: Moment }

Pick is backend.Change {
  fn save(self, user: User, edit db: State, edit _tx: Tx) {
    claim before rounds.save_answer(who, _, round_id, position, picked, received_at) {
      who.id == user.id and self == Pick { round_id, position, picked, received_at }
    }

    claim succeeds == (rounds.save_answer returned _)

    rounds.save_answer(user, edit db, @round_id, @position, @picked, @received_at)
  }
}

import ./helpers/samples { sharing_question }
import ./practice

test "an answer that arrives exactly at the due time is on time, and any later one is late" {
  (salma, due) = (backend.fake_user("salma"), Moment.epoch() + 24h)
  started = Round {
    exercise_id: "bread",
    revision: 1,
    title: "Sharing bread",
    topic: :arithmetic,
    language: :english,
    size: 2,
    started_at: Moment.epoch(),
    homework: HomeworkNote { homework_id: "sums", class_id: "prep", class_name: "Prep 1", due },
  }

  var db = State {}
  db.rounds.insert(("salma", "round"), Private("salma", started))
  for position, received_at in [due, due + 1ms] {
    db.questions.insert(("round", position), Private("salma", sharing_question(position)))
    save_answer(salma, edit db, "round", position, 0, received_at)
  }

  expect practice.round(salma, db, "round").questions.map(it => it.marking?.is_late)
    == [false, true]
}

// Runs this build on data that the first release saved. There, Tarek's "Mixed numbers" is
// published, he's halfway through a round of it, and his "Ratios" is waiting for review.
import server/scenarios { TestClient }
import ../share/examples { blank, mistake }
import ../share/passage { plain }
import ../share/template { Template }
import ./assignments
import ./catalog
import ./exercises
import ./helpers/answering { choice_labeled }
import ./helpers/classroom { class_of, set_for_tomorrow }
import ./helpers/old_data { as_tarek_on }
import ./helpers/publishing { exercise_titled, republish }
import ./helpers/users { editor, joined }
import ./practice
import ./progress
import ./worksheet

with scenarios

const journal_0: [u8] = embed "../test/first_release/state.0"
const journal_1: [u8] = embed "../test/first_release/state.1"

fn as_tarek(scene: fn(TestClient)) { as_tarek_on(journal_0, journal_1, scene) }

test "a saved exercise opens as it was typed, with zero allowed" {
  as_tarek(tarek => {
    saved = tarek.send(Server.exercises.details(exercise_titled(tarek, "Ratios")))
    expect saved.status is :submitted and saved.version.revision == 1
    expect saved.template == Template {
      title: "Ratios",
      topic: :statistics,
      language: :arabic,
      wording: `Boys to girls is {a} : {b}. Of {3*(a+b)} children, how many are boys?`,
      blanks: [blank(1, "a", 2, 2), blank(2, "b", 0, 3)],
      conditions: "a > 0",
      answer: "3*a",
      unit: "boys",
      solution: "[3*a]",
      mistakes: [mistake(1, "99", "")],
      style: :whole,
      allows_negatives: true,
      allows_zero: true,
    }
  })
}

test "a saved round keeps its marks" {
  as_tarek(tarek => {
    [score] = tarek.send(Server.progress.history()) else panic("he has one round")
    expect (score.size, score.answered, score.right) == (4, 2, 1) and score.class_name is none
    questions = tarek.send(Server.practice.round(score.id)).questions
    expect questions.map(it => it.marking?.right) == [1, 0, none, none]
    expect questions.map(it => it.marking?.is_late) == [false, false, none, none]
    expect plain(questions[3].wording) == "Write 21 as a fraction."
  })
}

test "a published set keeps all its questions, and still gives rounds and the same worksheets" {
  as_tarek(tarek => {
    id = exercise_titled(tarek, "Mixed numbers")
    expect tarek.send(Server.catalog.offers()).map(offer => offer.questions) == [4]

    expect tarek.send(Server.exercises.details(id)).published?.template.allows_zero == true

    sheet = tarek.send(Server.worksheet.sheet(id, 1, 5))
    expect sheet.questions.map(it => (it.right, plain(it.choices[it.right])))
      == [(0, "11/4"), (1, "9/4"), (1, "3"), (1, "5/2")]

    round_id = tarek.send(Server.practice.start(id))
    for position in 0..4 {
      // Each has two choices, and the wrong one is 99.
      wrong = choice_labeled(tarek, round_id, "99", position)
      tarek.send(Server.practice.answer(round_id, position, 1 - wrong))
    }

    expect tarek.send(Server.progress.history())[0].right == 4
  })
}

test "publishing a new revision renews a set, and its rounds stay" {
  as_tarek(tarek => {
    id = exercise_titled(tarek, "Mixed numbers")
    saved = tarek.send(Server.exercises.to_edit(id))
    republish(tarek, editor(), id, Template { ..saved, allows_zero: false })
    expect tarek.send(Server.catalog.offers()).map(offer => offer.questions) == [3]
    expect tarek.send(Server.progress.history()).map(score => score.size) == [4]
  })
}

test "a published set can be homework, with all the questions that it had" {
  as_tarek(tarek => {
    salma = joined("salma")
    id = set_for_tomorrow(
      tarek,
      class_of(tarek, [salma]),
      exercise_titled(tarek, "Mixed numbers"),
      4,
    )
    expect salma.send(
      Server.practice.round(salma.send(Server.assignments.start(id)))
    ).questions.size == 4
  })
}

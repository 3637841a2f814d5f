// A student's steps in a round.
import server/scenarios { TestClient }
import ../../share/marks { Marking, ShownQuestion }
import ../../share/passage { plain }
import ../assignments
import ../practice

pub fn question_at(student: TestClient, round_id: Str, position: Int = 0) -> ShownQuestion {
  student.send(Server.practice.round(round_id)).questions[position]
}

// Choices are shuffled, so this finds where the one that reads `label` is.
pub fn choice_labeled(student: TestClient, round_id: Str, label: Str, position: Int) -> Size {
  question_at(student, round_id, position).choices.find_where(it => plain(it) == label)
    else panic("no such choice")
}

// Answers a question with the choice that reads `label`.
pub fn pick(student: TestClient, round_id: Str, label: Str, position: Int = 0) -> Marking {
  picked = choice_labeled(student, round_id, label, position)
  student.send(Server.practice.answer(round_id, position, picked))
  question_at(student, round_id, position).marking else panic("not marked")
}

// ## Rounds of `times_tables`

// The two numbers in each question.
pub fn factors(student: TestClient, round_id: Str) -> List<(Int, Int)> {
  student.send(Server.practice.round(round_id)).questions.map(shown => {
    [a, b] = plain(shown.wording).replace("?", "").words().list().filter_map(word => word.to_int())
      else panic("it has two numbers")
    (a, b)
  })
}

pub type Attempt = right | added | one_short

pub fn choice_for(student: TestClient, round_id: Str, position: Int, attempt: Attempt) -> Size {
  (a, b) = factors(student, round_id)[position]
  value = match attempt {
    :right => a * b
    :added => a + b
    :one_short => a * b - a
  }

  choice_labeled(student, round_id, "{value}", position)
}

// Starts the homework if need be, answers its next questions, and returns the round's id.
pub fn work_on(student: TestClient, homework_id: Str, attempts: [Attempt]) -> Text {
  id = student.send(Server.assignments.start(homework_id))
  carry_on(student, id, attempts)
  id
}

pub fn carry_on(student: TestClient, round_id: Str, attempts: [Attempt]) {
  questions = student.send(Server.practice.round(round_id)).questions
  for index, attempt in attempts {
    position = questions.count(it => it.marking is not none) + index
    picked = choice_for(student, round_id, position, attempt)
    student.send(Server.practice.answer(round_id, position, picked))
  }
}

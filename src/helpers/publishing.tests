// Taking an exercise from its tutor to its students.
import calls { Edit, Seen }
import server/scenarios { TestClient }
import ../../share/helpers { sharing }
import ../../share/template { Template }
import ../exercises { Version }
import ../review
import ../worksheet { SheetNumber, SheetSize }

pub fn latest(reader: TestClient, id: Str) -> Seen<Version> {
  Seen.of(reader.send(Server.exercises.details(id)).version)
}

pub fn revise_to(author: TestClient, id: Str, source: Template) {
  saved = author.send(Server.exercises.to_edit(id))
  _ = author.send(Server.exercises.revise(id, Edit.of(saved, source)))
}

pub fn submitted(author: TestClient, source: Template = sharing) -> Text {
  id = author.send(Server.exercises.create(source))
  author.send(Server.exercises.submit(latest(author, id)))
  id
}

pub fn published(author: TestClient, reviewer: TestClient, source: Template = sharing) -> Text {
  id = submitted(author, source)
  reviewer.send(Server.review.publish(latest(reviewer, id)))
  id
}

pub fn republish(author: TestClient, reviewer: TestClient, id: Str, source: Template) {
  revise_to(author, id, source)
  publish_again(author, reviewer, id)
}

// Its note quotes a formula, so that a test can see that the note goes no further than the author.
pub fn withdraw(reviewer: TestClient, exercise_id: Str) {
  reviewer.send(Server.review.withdraw(latest(reviewer, exercise_id), "a*b - a is too close."))
}

pub fn publish_again(author: TestClient, reviewer: TestClient, exercise_id: Str) {
  author.send(Server.exercises.submit(latest(author, exercise_id)))
  reviewer.send(Server.review.publish(latest(reviewer, exercise_id)))
}

pub fn exercise_titled(author: TestClient, title: Str) -> Text {
  author.send(Server.exercises.mine()).first_where(row => row.title == title)?.id
    else panic("no such exercise")
}

pub fn key_of(author: TestClient, id: Str, number: SheetNumber, size: SheetSize) -> Text {
  questions = author.send(Server.worksheet.sheet(id, number, size)).questions
  questions.map(it => Text("ABCDEF"[it.right..it.right + 1])).join("")
}

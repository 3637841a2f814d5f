// Classes and their homework.
import time
import server/scenarios { TestClient, checkpoint, wait }
import ../assignments
import ../classes { ClassName }
import ../homework { HomeworkSize }
import ../membership
import ../practice
import ./answering { carry_on, choice_for, work_on }
import ./publishing { published }
import ./samples { times_tables }
import ./users { editor, joined, tutor }

pub fn code_of(teacher: TestClient, id: Str) -> Text {
  teacher.send(Server.classes.register(id)).code
}

// Returns the id of a new class that has these members.
pub fn class_of(teacher: TestClient, members: [TestClient], name: ClassName = "Prep 1") -> Text {
  id = teacher.send(Server.classes.create(name))
  for member in members { member.send(Server.membership.join(code_of(teacher, id))) }
  id
}

pub fn from_now(time: Duration) -> Moment {
  Moment.epoch() + Duration.from_ms(checkpoint().at) + time
}

pub fn set_for_tomorrow(
  teacher: TestClient,
  class_id: Str,
  exercise_id: Str,
  size: HomeworkSize = 5,
) -> Text {
  teacher.send(Server.homework.set(class_id, exercise_id, size, from_now(24h)))
}

pub fn to_do(student: TestClient) -> List<Text> {
  student.send(Server.assignments.unfinished()).map(it => {
    var line: Text = "{it.class_name}: "
    line.add(
      if it.answered is some(count) { "{count} of {it.homework.size}" } else { "not started" }
    )
    if it.is_overdue { line.add(", overdue") }
    if it.homework.is_withdrawn { line.add(", withdrawn") }
    line
  })
}

// ## A class whose homework is past due

pub data Prep {
  tarek: TestClient,
  eman: TestClient,
  mona: TestClient,
  omar: TestClient,
  salma: TestClient,
  class_id: Text,
  exercise_id: Text,
  homework_id: Text,
  omars_round: Text,
  salmas_round: Text,
}

fn wait_until(moment: Moment) { wait(moment - from_now(0s)) }

// Tarek's class on the Monday after five questions were due, at 18:00 in Cairo. Salma got two right
// and added in one on time, and then got one right and added in the last. Omar was one short in his
// first, and got his second right just as it was due. Mona hasn't started.
pub fn after_the_weekend() -> Prep {
  (tarek, eman) = (tutor(), editor())
  (salma, mona, omar) = (joined("salma"), joined("mona"), joined("omar"))
  class_id = class_of(tarek, [salma, mona, omar])
  exercise_id = published(tarek, eman, times_tables)
  due = time.parse("2027-03-07T18:00:00+02:00") else never
  homework_id = tarek.send(Server.homework.set(class_id, exercise_id, 5, due))

  wait_until(due - 24h)
  salmas_round = work_on(salma, homework_id, [:right, :right, :added])
  omars_round = work_on(omar, homework_id, [:one_short])
  picked = choice_for(omar, omars_round, 1, :right)

  // A request takes a moment to arrive. rounds.tests has one that does so on the dot.
  wait_until(due - 10ms)
  omar.send(Server.practice.answer(omars_round, 1, picked))
  wait(18h)
  carry_on(salma, salmas_round, [:right, :added])
  Prep {
    tarek,
    eman,
    mona,
    omar,
    salma,
    class_id,
    exercise_id,
    homework_id,
    omars_round,
    salmas_round,
  }
}

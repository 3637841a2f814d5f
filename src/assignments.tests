import tasks
import test_tabs { BrowserTab, css }
import time
import server/scenarios { TestClient, kill, wait }
import ./classes
import ./exercises
import ./helpers/answering { Attempt, carry_on, choice_for, factors, work_on }
import ./helpers/classroom { class_of, code_of, from_now, set_for_tomorrow, to_do }
import ./helpers/publishing { latest, publish_again, published, republish, withdraw }
import ./helpers/samples { harder_tables, times_tables }
import ./helpers/users { editor, in_cairo, joined, tutor }
import ./main { play }
import ./membership
import ./practice

with scenarios

// Returns Tarek's class of these members, his exercise, and homework that's due in 24 hours.
fn set_up(
  tarek: TestClient,
  eman: TestClient,
  members: [TestClient],
  size: homework.HomeworkSize = 5,
) -> (Text, Text, Text) {
  (class_id, tables) = (class_of(tarek, members), published(tarek, eman, times_tables))
  id = set_for_tomorrow(tarek, class_id, tables, size)
  (class_id, tables, id)
}

test "each member has one round of their own, even if they start it twice at once" {
  play(() => {
    (salma, omar) = (joined("salma"), joined("omar"))
    (_, _, id) = set_up(tutor(), editor(), [salma, omar], 12)
    simulate(only: [], () => {
      ids = tasks.map_index(4, tab => [salma, omar][tab % 2].send(Server.assignments.start(id)))
      expect ids[0] == ids[2] and ids[1] == ids[3]
      expect salma.send(Server.progress.history()).size == 1
      (hers, his) = (factors(salma, ids[0]), factors(omar, ids[1]))
      expect Set.of(hers).size == 12 and hers != his and hers.sorted() == his.sorted()
    })
  })
}

test "homework is started once, even if the server crashes or its disk fails" {
  play(() => {
    salma = joined("salma")
    (_, _, id) = set_up(tutor(), editor(), [salma])
    _ = simulate(() => salma.post_call(Server.assignments.start(id)))
    round_id = work_on(salma, id, [:right])
    expect salma.send(Server.progress.history()).map(it => it.id) == [round_id]
  })
}

test "homework is outside the limit of 100 rounds a day" {
  play(() => {
    (salma, omar) = (joined("salma"), joined("omar"))
    (_, tables, id) = set_up(tutor(), editor(), [salma, omar])
    for _ in 0..100 { _ = omar.send(Server.practice.start(tables)) }
    _ = work_on(omar, id, [])

    for _ in 0..99 { _ = salma.send(Server.practice.start(tables)) }
    _ = work_on(salma, id, [])
    _ = salma.send(Server.practice.start(tables))
    expect salma.send(Server.practice.start(tables)) fails e and e.message.contains("tomorrow")
  })
}

test "homework is dealt from the revision that was set, after another replaces it and a restart" {
  play(() => {
    (tarek, eman, mona) = (tutor(), editor(), joined("mona"))
    (_, tables, id) = set_up(tarek, eman, [mona])
    _ = work_on(joined_by(tarek, "omar"), id, [:added])
    expect tarek.send(Server.exercises.details(tables)).published?.picks == [0, 1, 0]
    republish(tarek, eman, tables, harder_tables)
    kill()
    scenarios.start([])
    wait(25h)

    round_id = work_on(mona, id, [:right, :added])
    expect factors(mona, round_id).map(((a, _)) => 3 <= a <= 5) == List.filled(5, true)
    expect mona.send(Server.practice.round(round_id)).questions.map(it => it.marking?.is_late)
      == [true, true, none, none, none]
    expect tarek.send(Server.exercises.details(tables)).published?.picks == [0, 0, 0]

    practiced = factors(mona, mona.send(Server.practice.start(tables)))
    expect practiced.size == 8 and practiced.all(((a, _)) => a is 11 | 12)
  })
}

// Someone who joins the tutor's first class after its homework is set.
fn joined_by(teacher: TestClient, name: Str) -> TestClient {
  (student, class_id) = (joined(name), copy teacher.send(Server.classes.taught())[0].id)
  student.send(Server.membership.join(code_of(teacher, class_id)))
  student
}

test "only a member starts homework, and a round can be finished whatever happens" {
  play(() => {
    (tarek, eman, salma, mona) = (tutor(), editor(), joined("salma"), joined("mona"))
    (class_id, tables, id) = set_up(tarek, eman, [salma, mona], 2)
    expect work_on(tarek, id, []) fails e and e.kind is :not_found
    round_id = work_on(salma, id, [:right])
    _ = tarek.send(Server.classes.rename(class_id, calls.Edit.of("Prep 1", "Prep 1A")))
    expect salma.send(Server.progress.history())[0].class_name == "Prep 1A"

    match each(0..4) {
      0 => for member in [salma, mona] { member.send(Server.membership.leave(class_id)) }
      1 => tarek.send(Server.homework.cancel(id))
      2 => tarek.send(Server.classes.delete(class_id))
      else => {
        withdraw(eman, tables)
        tarek.send(Server.exercises.delete(latest(tarek, tables)))
      }
    }

    expect work_on(mona, id, []) fails e and e.kind is :not_found | :invalid
    wait(25h)
    carry_on(salma, round_id, [:right])
    [score] = salma.send(Server.progress.history()) else panic("she has one round")
    expect score.right == 2 and (score.class_name else "").starts_with("Prep 1")
    expect salma.send(Server.practice.round(round_id)).questions.map(it => it.marking?.is_late)
      == [false, true]
    expect salma.send(Server.assignments.unfinished()).is_empty()
  })
}

// What a student's history calls the class of their only round, and what that round calls it.
fn class_names(student: TestClient) -> (Text?, Text?) {
  [score] = student.send(Server.progress.history()) else panic("they have one round")
  (score.class_name, student.send(Server.practice.round(score.id)).homework?.class_name)
}

test "a member is told their class's current name, and a leaver the one that they began with" {
  play(() => {
    (tarek, salma) = (tutor(), joined("salma"))
    (class_id, _, id) = set_up(tarek, editor(), [salma])
    round_id = work_on(salma, id, [])
    _ = tarek.send(Server.classes.rename(class_id, calls.Edit.of("Prep 1", "Prep 1A")))
    expect class_names(salma) == ("Prep 1A", "Prep 1A")
    expect salma.post_call(Server.practice.round(round_id)).text_at("assignment.class_name")
      == "Prep 1A"

    salma.send(Server.membership.leave(class_id))
    expect class_names(salma) == ("Prep 1", "Prep 1")
    _ = tarek.send(Server.classes.rename(class_id, calls.Edit.of("Prep 1A", "Prep 1B")))
    expect class_names(salma) == ("Prep 1", "Prep 1")

    salma.send(Server.membership.join(code_of(tarek, class_id)))
    expect class_names(salma) == ("Prep 1B", "Prep 1B")
  })
}

test "a member's list has what's unfinished in all their classes, with the earliest due first" {
  play(() => {
    (tarek, eman, hoda, salma) = (tutor(), editor(), tutor("hoda"), joined("salma"))
    (class_id, tables, tomorrow) = set_up(tarek, eman, [salma], 3)
    done = set_for_tomorrow(tarek, class_id, tables, 1)
    _ = set_for_tomorrow(tarek, class_of(tarek, []), tables)
    _ = hoda.send(Server.homework.set(class_of(hoda, [salma], "Club"), tables, 4, from_now(1h)))
    _ = (work_on(salma, tomorrow, [:added]), work_on(salma, done, [:added]))
    wait(2h)
    expect to_do(salma) == ["Club: not started, overdue", "Prep 1: 1 of 3"]

    withdraw(eman, tables)
    publish_again(tarek, eman, tables)
    wait(24h)
    expect to_do(salma) == ["Club: not started, withdrawn", "Prep 1: 1 of 3, overdue, withdrawn"]
  })
}

// Answers the question that's on the screen.
fn choose(tab: BrowserTab, student: TestClient, position: Int, attempt: Attempt) {
  picked = choice_for(student, tab.address().strip_prefix("/rounds/") else never, position, attempt)
  tab.click(css(".pick:nth-child({picked + 1}) input"))
  tab.click("Check my answer")
}

test "a member does homework from their first screen, and finds it in their history"
    with test_tabs {
  play(() => {
    (tarek, salma) = (tutor(), joined("salma"))
    _ = set_up(tarek, editor(), [salma], 2)
    tab = in_cairo(salma, "/")
    expect tab.texts(css("main :is(h1, h2)"))[0] == "Your homework"
    expect tab.texts(css(".details > *")) == ["Prep 1", "Due Mar 2, 2027, 11:00 AM", "2 questions"]
    tab.click("Start the homework Times tables")
    choose(tab, salma, 0, :right)
    expect tab.count(css(".late")) == 0

    // Its exercise's card still starts a round of practice.
    tab.click("Practice")
    expect tab.is_visible("Start Times tables") and tab.count(css(".overdue")) == 0
    wait(25h)
    tab.reload()
    expect tab.texts(css(".overdue")) == ["Overdue"]
      and tab.has_text(css(".details"), "1 of 2 answered")
    tab.click("Continue the homework Times tables")
    choose(tab, salma, 1, :added)
    expect tab.texts(css(".outcome")) == ["Not quite. You added."]
      and tab.is_visible("Answered late")

    tab.click("Practice")
    expect tab.count(css(".to-do")) == 0 and tab.count(css(".best")) == 0
    tab.click("Progress")
    expect tab.texts(css(".for-class, .result")) == ["Homework for Prep 1", "1 out of 2"]
  })
}

test "a member sees why withdrawn homework can't be started, even with nothing published"
    with test_tabs {
  play(() => {
    (eman, mona) = (editor(), joined("mona"))
    (_, tables, _) = set_up(tutor(), eman, [mona])
    tab = mona.open_tab("/")
    withdraw(eman, tables)
    tab.click("Start the homework Times tables")
    expect tab.texts(css(".why"))
      == ["An editor has withdrawn this exercise, so the homework can't be started."]
    expect tab.count(css(".to-do button")) == 0 and not tab.received_text().contains("too close")
  })
}

test "homework that's due at the end of time doesn't break a member's screens" with test_tabs {
  play(() => {
    (tarek, salma) = (tutor(), joined("salma"))
    (class_id, tables, _) = set_up(tarek, editor(), [salma])
    due = time.parse("9999-12-31T23:59:59Z") else never
    id = tarek.send(Server.homework.set(class_id, tables, 5, due + each(0s, 8760h * 100_000)))
    expect salma.open_tab("/").count(css(".to-do button")) == 2
    expect salma.open_tab("/rounds/{work_on(salma, id, [])}").is_visible("Question 1 of 5")
  })
}

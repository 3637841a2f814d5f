import test_tabs { BrowserTab, css }
import server/scenarios { TestClient, kill }
import ./helpers/answering { carry_on, factors, work_on }
import ./helpers/classroom {
  Prep, after_the_weekend, class_of, code_of, from_now, set_for_tomorrow, to_do,
}
import ./helpers/publishing { publish_again, published, republish, withdraw }
import ./helpers/samples { harder_tables, times_tables }
import ./helpers/users { in_cairo, invited, joined, signed_in, tutor }
import ./main { play }
import ./membership
import ./people
import ./progress

with scenarios

// A cell gives those answered, those right on time and those right late.
fn lines(teacher: TestClient, class_id: Str) -> List<Text> {
  book = teacher.send(Server.markbook.of_class(class_id))
  book.rows
    .map(row => {
      cells = row.cells.map(cell => {
        Text(
          if cell is some(it) { "{it.answered} {it.right_on_time} {it.right_late}" } else { "-" }
        )
      })

      Text("{row.member.name}: {cells.join(", ")} = {row.total}/{book.questions_set}")
    })
    .sorted()
}

fn Prep.lines(self) -> List<Text> { lines(@tarek, @class_id) }

fn Prep.member_id(self, name: Str) -> Text {
  members = @tarek.send(Server.classes.register(@class_id)).members
  members.first_where(it => it.name == name)?.id else panic("not a member")
}

const monday: List<Text> = ["mona: - = 0/5", "omar: 2 1 0 = 1/5", "salma: 5 2 1 = 2/5"]

test "the markbook counts what's answered, right on time and right late" {
  play(() => {
    prep = after_the_weekend()
    expect prep.lines() == monday
    expect prep.salma.send(Server.progress.history()).map(it => (it.right, it.size)) == [(3, 5)]
    expect [prep.mona, prep.omar, prep.salma].flat_map(to_do)
      == ["Prep 1: not started, overdue", "Prep 1: 2 of 5, overdue"]

    republish(prep.tarek, prep.eman, prep.exercise_id, harder_tables)
    kill()
    scenarios.start([])
    _ = work_on(prep.mona, prep.homework_id, [:right, :right])
    expect prep.lines()[0] == "mona: 2 0 2 = 0/5"
  })
}

test "columns are by due time, and a total is of all the homework that isn't withdrawn" {
  play(() => {
    Prep { tarek, eman, mona, omar, class_id, exercise_id, homework_id, .. } = after_the_weekend()
    other = published(tarek, eman, times_tables)
    later = tarek.send(Server.homework.set(class_id, other, 3, from_now(48h)))
    sooner = set_for_tomorrow(tarek, class_id, other, 2)
    _ = (work_on(omar, later, [:right, :right, :right]), work_on(mona, sooner, []))
    expect lines(tarek, class_id)[..2]
      == ["mona: -, 0 0 0, - = 0/10", "omar: 2 1 0, -, 3 3 0 = 4/10"]

    withdraw(eman, exercise_id)
    expect lines(tarek, class_id)[1] == "omar: 2 1 0, -, 3 3 0 = 3/5"
    tarek.send(Server.homework.cancel(homework_id))
    expect lines(tarek, class_id)[1] == "omar: -, 3 3 0 = 3/5"
  })
}

test "withdrawn homework can be finished but never started, and its cells follow" {
  play(() => {
    prep = after_the_weekend()
    withdraw(prep.eman, prep.exercise_id)
    if each(true, false) { publish_again(prep.tarek, prep.eman, prep.exercise_id) }
    expect work_on(prep.mona, prep.homework_id, []) fails e and e.message.contains("withdrawn")
    expect work_on(prep.omar, prep.homework_id, [:right, :added, :right]) == prep.omars_round
    expect prep.lines() == ["mona: - = 0/0", "omar: 5 1 2 = 0/0", "salma: 5 2 1 = 0/0"]
  })
}

test "a tutor reads just their own class's homework, as its student sees it, and can't answer" {
  play(() => {
    (prep, hoda) = (after_the_weekend(), tutor("hoda"))
    Prep { tarek, omar, salma, class_id, exercise_id, homework_id, omars_round, .. } = prep
    practiced = salma.send(Server.practice.start(exercise_id))
    carry_on(salma, practiced, [:right, :added])
    hodas = set_for_tomorrow(hoda, class_of(hoda, [salma], "Club"), exercise_id)
    for id in [practiced, work_on(salma, hodas, [:right]), hodas] {
      expect tarek.send(Server.practice.round(id)) fails e and e.kind is :not_found
      expect tarek.send(Server.markbook.round(id, prep.member_id("salma"))) fails e
        and e.kind is :not_found
    }

    expect prep.lines() == monday

    seen = tarek.send(Server.markbook.round(homework_id, prep.member_id("omar"))).round
    expect seen == omar.send(Server.practice.round(omars_round))
    expect seen.questions.map(it => it.marking is not none) == [true, true, false, false, false]
    expect tarek.send(Server.practice.answer(omars_round, 2, 0)) fails e and e.kind is :not_found

    for other in [omar, hoda, prep.eman, signed_in("admin")] {
      expect other.send(Server.markbook.of_class(class_id)) fails e
        and e.kind is :forbidden | :not_found
      expect other.send(Server.markbook.round(homework_id, prep.member_id("salma"))) fails e
        and e.kind is :not_found
    }
  })
}

test "a member's marks go when they leave, come back when they rejoin, and outlast the homework" {
  play(() => {
    prep = after_the_weekend()
    Prep { tarek, salma, class_id, homework_id, .. } = prep
    (salma_id, code) = (prep.member_id("salma"), code_of(tarek, class_id))
    if each(true, false) {
      salma.send(Server.membership.leave(class_id))
    } else {
      tarek.send(Server.classes.remove_member(class_id, salma_id))
    }

    expect prep.lines() == monday[..2]
    expect tarek.send(Server.markbook.round(homework_id, salma_id)) fails e and e.kind is :not_found

    salma.send(Server.membership.join(code))
    expect work_on(salma, homework_id, []) == prep.salmas_round and prep.lines() == monday

    tarek.send(Server.homework.cancel(homework_id))
    expect tarek.send(Server.markbook.of_class(class_id)).columns.is_empty()
    expect tarek.send(Server.markbook.round(homework_id, salma_id)) fails e and e.kind is :not_found
    expect salma.send(Server.progress.history()).map(it => (it.right, it.size, it.class_name))
      == [(3, 5, "Prep 1")]
  })
}

test "a demoted tutor sees nothing of their class, until they're a tutor again" {
  play(() => {
    ((hoda, hoda_id), (salma, salma_id), admin) =
      (invited("hoda", :tutor), invited("salma"), signed_in("admin"))
    class_id = class_of(hoda, [salma])
    id = set_for_tomorrow(hoda, class_id, published(tutor(), admin, times_tables))
    _ = work_on(salma, id, [:right, :one_short])
    before = hoda.send(Server.markbook.of_class(class_id))

    admin.send(Server.people.set_role(hoda_id, :student))
    demoted = signed_in("hoda")
    expect demoted.send(Server.markbook.of_class(class_id)) fails e and e.kind is :forbidden
    expect demoted.send(Server.classes.register(class_id)) fails e and e.kind is :forbidden
    expect demoted.send(Server.markbook.round(id, salma_id)) fails e and e.kind is :not_found
    expect hoda.send(Server.markbook.of_class(class_id)) fails _

    admin.send(Server.people.set_role(hoda_id, :tutor))
    expect signed_in("hoda").send(Server.markbook.of_class(class_id)) == before
  })
}

test "a class goes on while its tutor is disabled, and his markbook has what was done meanwhile"
    with test_tabs {
  play(() => {
    ((tarek, tarek_id), admin) = (invited("tarek", :tutor), signed_in("admin"))
    class_id = class_of(tarek, [])
    code = code_of(tarek, class_id)
    id = set_for_tomorrow(tarek, class_id, published(tarek, admin, times_tables), 2)
    admin.send(Server.people.set_disabled(tarek_id, true))

    omar = joined("omar")
    omar.send(Server.membership.join(code))
    _ = work_on(omar, id, [:right])

    admin.send(Server.people.set_disabled(tarek_id, false))
    tab = signed_in("tarek").open_tab("/classes/{class_id}")
    tab.click("Markbook")
    expect tab.texts(css(".member, .marks > *")) == ["omar", "1 of 2 answered", "1 right on time"]
  })
}

// A cell has its column's heading with the line break, which `texts` would make a space.
fn first_heading(tab: BrowserTab) -> Text? {
  tab.attribute(css("tbody tr:first-child td:nth-child(2)"), "data-label")
}

test "a tutor reads the markbook, a member's round and the mistakes on their screen"
    with test_tabs {
  play(() => {
    prep = after_the_weekend()
    tab = in_cairo(prep.tarek, "/classes/{prep.class_id}")
    tab.click("Markbook")
    expect tab.texts(css("thead th"))
      == ["Name", "Times tables Mar 7, 2027, 6:00 PM", "Right on time"]
    expect first_heading(tab) == "Times tables\nMar 7, 2027, 6:00 PM"
    expect tab.texts(css(".member, .marks, .total")) == [
      "mona",
      "Not started",
      "0 of 5",
      "omar",
      "2 of 5 answered 1 right on time",
      "1 of 5",
      "salma",
      "5 of 5 answered 2 right on time 1 more right, but late",
      "2 of 5",
    ]

    tab.click(css("a.marks", showing: "2 of 5 answered"))
    short = "Not quite. You're one {factors(prep.omar, prep.omars_round)[0].0} short."
    expect tab.texts(css("h1, .score")) == ["omar", "1 out of 5"]
    expect tab.texts(css(".outcome")) == [short, "That's right!"]
    expect tab.count(css(".unanswered")) == 3 and tab.count(css(".choice.is-right")) == 2
    expect tab.count(css("main :is(input, button)")) == 0

    tab.back()
    tab.click("Homework")
    tab.click("Mistakes in Times tables")
    expect tab.texts(css(".mistake h3, .makers li > *, .outcome")) == [
      "Made twice",
      "salma",
      "twice",
      "Not quite. You added.",
      "Made once",
      "omar",
      "once",
      short,
    ]

    withdraw(prep.eman, prep.exercise_id)
    tab.click("Back to the class")
    tab.click("Markbook")
    expect tab.texts(css(".total")) == ["0 of 0", "0 of 0", "0 of 0"]
      and tab.count(css(".marks")) == 3
    expect tab.has_text(css(".why"), "An editor has withdrawn this exercise")
    expect first_heading(tab) == "Times tables (withdrawn)\nMar 7, 2027, 6:00 PM"
  })
}

test "the markbook and a member's homework are in Arabic too" with test_tabs {
  play(() => {
    prep = after_the_weekend()
    tab = prep.tarek.open_tab("/classes/{prep.class_id}")
    tab.click("العربية")
    tab.click("دفتر الدرجات")
    expect tab.texts(css(".total")) == ["٠ من ٥", "١ من ٥", "٢ من ٥"]
    expect tab.texts(css(".marks"))[..2] == ["لم يبدأ", "المُجاب: ٢ من ٥ صحيح في الموعد: ١"]

    home = prep.mona.open_tab("/")
    home.click("العربية")
    expect home.texts(css(".to-do h2, .overdue")) == ["واجباتك", "فات موعده"]
  })
}

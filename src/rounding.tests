// Follows an exercise whose choices are rounded through each screen that shows them.
import test_tabs { css }
import server/scenarios { TestClient, kill, wait }
import ../share/helpers { sharing_pounds }
import ../share/passage { plain }
import ../share/template { Template }
import ./assignments
import ./exercises
import ./helpers/answering { pick }
import ./helpers/classroom { class_of, set_for_tomorrow }
import ./helpers/publishing { published, republish }
import ./helpers/users { editor, joined, tutor }
import ./main { play }
import ./practice

with scenarios

const setting = "Every choice has to be"

test "the live check shows the rounded choices, and says which two round alike" with test_tabs {
  play(() => {
    tarek = tutor()
    id = tarek.send(Server.exercises.create(Template { ..sharing_pounds, style: :decimal }))
    tab = tarek.open_tab("/exercises/{id}/edit")
    expect tab.is_visible("No usable questions")
    for (choice, sums) in [
      ("Rounded to 0 decimal places", "10 / 3 ≈ 3 pounds, 10 × 3 = 30 pounds"),
      ("Rounded to 1 decimal place", "10 / 3 ≈ 3.3 pounds, 10 × 3 = 30.0 pounds"),
      ("Rounded to 3 decimal places", "10 / 3 ≈ 3.333 pounds, 10 × 3 = 30.000 pounds"),
      ("Rounded to 2 decimal places", "10 / 3 ≈ 3.33 pounds, 10 × 3 = 30.00 pounds"),
    ] {
      tab.type(setting, choice)
      wait(1s)
      expect tab.is_visible("2 usable questions") and tab.texts(css(".sum"))[..2].join(", ") == sums
    }

    tab.type("Wrong choice 2", "3.33")
    wait(1s)
    expect tab.texts(css(".outcome"))
      == ["Usable 1", "Answer and Wrong choice 2 are equal after rounding 1"]
    tab.click(css(".outcome:last-child"))
    expect tab.texts(css(".at-fault .sum")) == ["10 / 3 ≈ 3.33 pounds", "3.33 = 3.33 pounds"]

    tab.click("العربية")
    expect tab.texts(css(".reason"))[1].ends_with("لهما القيمة نفسها بعد التقريب")
    expect tab.texts(css("option")).filter(it => it.starts_with("مقرَّب")) == [
      "مقرَّب إلى أقرب عدد صحيح",
      "مقرَّب إلى رقم عشري واحد",
      "مقرَّب إلى رقمين عشريين",
      "مقرَّب إلى ٣ أرقام عشرية",
    ]
  })
}

test "the editor sees the rounded choices and the setting, and a change to it is a revision"
    with test_tabs {
  play(() => {
    (tarek, eman) = (tutor(), editor())
    id = published(tarek, eman, sharing_pounds)
    desk = eman.open_tab("/exercises/{id}")
    expect desk.texts(css(".is-answer .sum")) == ["10 / 3 ≈ 3.33 pounds"]
    desk.click("All combinations")
    expect desk.texts(css("tbody tr"))
      == ["n = 3, c = 10 3.33 30.00, 7.00 Usable", "n = 3, c = 11 3.67 33.00, 8.00 Usable"]
    desk.click("Formulas")
    expect desk.is_visible("Rounded to 2 decimal places. No choice is negative.")

    study = tarek.open_tab("/exercises/{id}/edit")
    study.type(setting, "Rounded to 3 decimal places")
    study.click("Save draft")
    study.click("Send for review")
    wait(3s)
    expect desk.is_visible("Revision 2 by tarek")
    expect desk.texts(css("del, ins")) == ["2", "3"]

    study.click("More")
    study.click("Make a copy")
    expect study.address() != "/exercises/{id}/edit" and study.value(setting) == "rounded_3"
  })
}

test "an Arabic exercise's rounded choices are in a round, on a worksheet and on its key"
    with test_tabs {
  play(() => {
    (tarek, salma) = (tutor(), joined("salma"))
    source = Template { ..sharing_pounds, language: :arabic, conditions: "c = 10" }
    id = published(tarek, editor(), source)
    choices: List<Text> = ["٣٠٫٠٠ pounds", "٣٫٣٣ pounds", "٧٫٠٠ pounds"]

    round = salma.open_tab("/rounds/{salma.send(Server.practice.start(id))}")
    expect round.texts(css(".choice .value")).sorted() == choices

    sheet = tarek.open_tab("/exercises/{id}/worksheet")
    options = sheet.texts(css(".option"))
    expect options.filter_map(it => it.cut(' ').1.map(rest => Text(rest))).sorted() == choices
    expect sheet.texts(css(".key li")) == options.filter(it => it.ends_with(" ٣٫٣٣ pounds"))
  })
}

// Picks `label` in the question about this many pounds, and says whether it was marked right.
fn share_out(student: TestClient, round_id: Str, pounds: Int, label: Str) -> Bool {
  questions = student.send(Server.practice.round(round_id)).questions
  position = questions.find_where(it => plain(it.wording).contains("{pounds} pounds"))
    else panic("both are dealt")
  pick(student, round_id, label, position).is_right()
}

test "homework keeps the rounding that it was set with, after a revision and a restart"
    with test_tabs {
  play(() => {
    (tarek, eman, salma) = (tutor(), editor(), joined("salma"))
    (class_id, id) = (class_of(tarek, [salma]), published(tarek, eman, sharing_pounds))
    homework_id = set_for_tomorrow(tarek, class_id, id, 2)
    republish(tarek, eman, id, Template { ..sharing_pounds, style: :rounded_1 })
    kill()
    scenarios.start([])

    practiced = salma.send(Server.practice.start(id))
    expect share_out(salma, practiced, 10, "3.3 pounds")
    expect share_out(salma, practiced, 11, "3.7 pounds")

    set = salma.send(Server.assignments.start(homework_id))
    expect share_out(salma, set, 10, "3.33 pounds")

    tab = tarek.open_tab("/classes/{class_id}")
    tab.click("Markbook")
    expect tab.texts(css(".marks > *")) == ["1 of 2 answered", "1 right on time"]
    expect share_out(salma, set, 11, "3.67 pounds")
  })
}

import test_tabs { css }
import server/scenarios { anonymous }
import ../share/helpers { boys_to_girls, mixed_numbers, sharing }
import ./helpers/publishing { latest, revise_to }
import ./helpers/users { editor, invited, joined, signed_in, tutor }
import ./main { play }
import ./people

with scenarios

test "only a tutor has a list of exercises, or can write one" {
  play(() => {
    salma = joined("salma")
    expect tutor().send(Server.exercises.mine()).is_empty()
    expect salma.send(Server.exercises.mine()) fails e and e.kind is :forbidden
    expect salma.send(Server.exercises.create(sharing)) fails e and e.kind is :forbidden
    expect anonymous().send(Server.exercises.mine()) fails e and e.kind is :signed_out
  })
}

test "a tutor's list has all 101 of their exercises" {
  play(() => {
    tarek = tutor()
    var saved = List<Text>()
    for _ in 0..101 { saved.push(tarek.send(Server.exercises.create(sharing))) }
    expect tarek.send(Server.exercises.mine()).map(row => row.id).sorted() == saved.sorted()
  })
}

test "a change makes a new revision, and saving without one doesn't" {
  play(() => {
    tarek = tutor()
    id = tarek.send(Server.exercises.create(sharing))
    revise_to(tarek, id, sharing)
    expect latest(tarek, id).value.revision == 1
    revise_to(tarek, id, Template { ..sharing, answer: "a +" })
    expect latest(tarek, id).value.revision == 2
  })
}

test "a screen that's out of date can't overwrite or delete newer work" {
  play(() => {
    tarek = tutor()
    id = tarek.send(Server.exercises.create(sharing))
    stale = latest(tarek, id)
    revise_to(tarek, id, Template { ..sharing, title: "Newer" })

    change = Edit.of(sharing, Template { ..sharing, title: "Older" })
    expect tarek.send(Server.exercises.revise(id, change)) fails e and e.code == "changed_elsewhere"
    expect tarek.send(Server.exercises.delete(stale)) fails e
      and e.message.contains("revised since")
    tarek.send(Server.exercises.delete(latest(tarek, id)))
    expect tarek.send(Server.exercises.mine()).is_empty()
  })
}

test "an editor can read an exercise but not change it, and another tutor can do neither" {
  play(() => {
    (tarek, hany, eman) = (tutor(), tutor("hany"), editor())
    id = tarek.send(Server.exercises.create(sharing))
    (seen, change) = (latest(eman, id), Edit.of(sharing, Template { ..sharing, title: "Mine" }))
    expect eman.send(Server.exercises.revise(id, change)) fails e and e.kind is :forbidden
    expect eman.send(Server.exercises.delete(seen)) fails e and e.kind is :forbidden

    expect hany.send(Server.exercises.mine()).is_empty()
    expect hany.send(Server.exercises.details(id)) fails e and e.kind is :not_found
    expect hany.send(Server.exercises.revise(id, change)) fails e and e.kind is :not_found
    expect hany.send(Server.exercises.delete(seen)) fails e and e.kind is :not_found
  })
}

test "a tutor who is made a student can no longer open their exercises" {
  play(() => {
    (tarek, tarek_id) = invited("tarek", :tutor)
    id = tarek.send(Server.exercises.create(sharing))
    signed_in("admin").send(Server.people.set_role(tarek_id, :student))
    expect tarek.send(Server.exercises.details(id)) fails e and e.kind is :forbidden
  })
}

// ## Through the page

test "a tutor writes an exercise, and is told of a typo at its field" with test_tabs {
  play(() => {
    tarek = tutor()
    tab = tarek.open_tab("/exercises")
    tab.click("New exercise")
    tab.type("Wording", sharing.wording)
    tab.type("Blank 1 from", "4")
    tab.type("Blank 1 to", "5")
    tab.type("Blank 2 from", "0")
    tab.type("Blank 2 to", "3")
    tab.type("Answer", "a / c")
    expect tab.texts(css(".answer-row .problem")) == ["There's no blank called “c”."]
    tab.click("Add a blank")
    expect tab.value("Blank 3") == "c" and tab.count(css(".problem")) == 0
    tab.click("Remove Blank 3")

    tab.type("Answer", sharing.answer)
    tab.type("Worked solution", sharing.solution)
    for row, mistake in sharing.mistakes {
      tab.type("Wrong choice {row + 1}", mistake.formula)
      tab.type("Feedback {row + 1}", mistake.feedback)
    }

    tab.type("Title", sharing.title)
    tab.reload()
    tab.set_network(:lost_reply(1))
    tab.click("Save draft")
    scenarios.wait(45s)
    [saved] = tarek.send(Server.exercises.mine()) else panic("it should be saved once")
    expect tarek.send(Server.exercises.to_edit(saved.id)) == sharing
  })
}

test "an example replaces what has been typed only if the tutor agrees" with test_tabs {
  play(() => {
    tab = tutor().open_tab("/exercises/new")
    tab.type("Title", "Mine")
    tab.click("Start from an example")
    tab.click("Adding unlike fractions")
    expect tab.is_visible("Replace what you've typed with this example?")
    tab.click("Replace")
    expect tab.value("Answer") == "a/b + c/d" and tab.value("Blank 4 to") == "8"
  })
}

test "a student is turned away from the tutors' screens" with test_tabs {
  play(() => {
    tab = joined("salma").open_tab(each("/exercises", "/exercises/new"))
    expect tab.is_visible("Only tutors can do that. An admin can make you one.")
  })
}

test "the live check counts each reason, and shows the combinations behind it" with test_tabs {
  play(() => {
    tarek = tutor()
    tab = tarek.open_tab("/exercises/{tarek.send(Server.exercises.create(sharing))}/edit")
    expect tab.is_visible("3 usable questions")
      and tab.is_visible("8 combinations tried, 5 held back")
    expect (tab.attribute(css(".gauge div"), "style") else "").contains("37%")
    expect tab.texts(css(".outcome")) == [
      "Usable 3",
      "Answer divides by zero 2",
      "Answer and Wrong choice 1 are equal 2",
      "Answer and Wrong choice 2 are equal 1",
    ]
    tab.click("Previous combination")
    expect tab.texts(css(".numbers")) == ["a = 5, b = 3"]

    tab.click(css(".outcome:last-child"))
    expect tab.texts(css(".wording")) == ["Share 4 loaves among 2 people."]
    expect tab.texts(css(".at-fault .sum")) == ["4 / 2 = 2", "4 − 2 = 2"]

    tab.type("Conditions", "a > 5")
    scenarios.wait(1s)
    expect tab.is_visible("No usable questions")
    expect tab.texts(css(".outcome")) == ["Condition 1 isn't met 8"]
    expect tab.texts(css(".at-fault .sum")) == ["4 > 5"]

    tab.type("Answer", "")
    scenarios.wait(1s)
    expect tab.texts(css(".to-do li")) == ["Answer A formula is needed here."]
  })
}

test "the live check names the setting that holds a zero back, in either language" with test_tabs {
  play(() => {
    tarek = tutor()
    tab = tarek.open_tab("/exercises/{tarek.send(Server.exercises.create(boys_to_girls))}/edit")
    expect tab.texts(css(".outcome"))
      == ["Usable 3", "Shows a zero, and “Allow zero in the question” is off 1"]
    tab.click(css(".outcome:last-child"))
    expect tab.texts(css(".at-fault"))
      == ["Boys to girls is 2 : 0. Of 6 children, how many are boys?"]

    tab.click("العربية")
    expect tab.texts(css(".reason"))[1] == "يظهر فيه صفر، وخيار «السماح بالصفر في السؤال» غير مفعّل"
    tab.click("السماح بالصفر في السؤال")
    scenarios.wait(1s)
    expect tab.texts(css(".reason")) == ["صالح"]
  })
}

test "the live check says where two numbers run together, in either language" with test_tabs {
  play(() => {
    tarek = tutor()
    tab = tarek.open_tab("/exercises/{tarek.send(Server.exercises.create(mixed_numbers))}/edit")
    advice = `Put a comma between them, or use one formula, such as {10*a + b}`
    expect tab.texts(css(".outcome"))
      == ["Usable 3", "Two numbers run together in Wording. {advice} 1"]
    expect tab.count(css(".problem")) == 0
    tab.click(css(".outcome:last-child"))
    expect tab.texts(css(".at-fault .math")) == ["2", "1"]

    tab.click("العربية")
    expect tab.texts(css(".reason"))[1]
      == `عددان متلاصقان في نص السؤال. ضع بينهما فاصلة، أو استخدم صيغة واحدة، مثل {١٠ × أ + ب}`
  })
}

test "an exercise's page lists its formulas, and every combination with its verdict"
    with test_tabs {
  play(() => {
    tarek = tutor()
    _ = tarek.send(Server.exercises.create(sharing))
    tab = tarek.open_tab("/exercises")
    tab.click("Sharing bread")
    expect tab.texts(css(".standing")) == ["Draft Revision 1 by tarek Arithmetic"]
    tab.click("Formulas")
    expect tab.texts(css(".template dd"))[3..7]
      == [sharing.wording, "4 ≤ a ≤ 5", "0 ≤ b ≤ 3", "a / b"]

    tab.click("All combinations")
    expect tab.count(css("tbody tr")) == 8
    expect tab.texts(css("tbody tr"))[..4] == [
      "a = 4, b = 0 — — Answer divides by zero",
      "a = 4, b = 1 4 4, 3 Answer and Wrong choice 1 are equal",
      "a = 4, b = 2 2 8, 2 Answer and Wrong choice 2 are equal",
      "a = 4, b = 3 4/3 12, 1 Usable",
    ]
  })
}

test "a tutor copies an exercise, revises the copy, and deletes it" with test_tabs {
  play(() => {
    tarek = tutor()
    tab = tarek.open_tab("/exercises/{tarek.send(Server.exercises.create(sharing))}")
    tab.click("More")
    tab.click("Make a copy")
    tab.type("Title", "A copy")
    tab.type("Answer", "a * b")
    tab.click("Save draft")
    expect tab.is_visible("Revision 2 by tarek") and tab.is_disabled("Send for review")

    tab.click("More")
    tab.click("Delete")
    tab.click("Delete")
    expect tab.address() == "/exercises" and tab.texts(css(".row-link")) == ["Sharing bread"]
  })
}

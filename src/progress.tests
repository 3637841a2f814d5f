import test_tabs { css }
import server/scenarios { TestClient, wait }
import ../share/helpers { sharing }
import ../share/passage { plain }
import ../share/template { Template }
import ./helpers/answering { pick }
import ./helpers/publishing { published, republish }
import ./helpers/samples { reply_to, single }
import ./helpers/users { editor, joined, tutor }
import ./main { play }

with scenarios, test_tabs

// Plays a round of `sharing`, and gets two of its three right.
fn score_two(student: TestClient, exercise_id: Str) {
  id = student.send(Server.practice.start(exercise_id))
  for position, shown in student.send(Server.practice.round(id)).questions {
    _ = pick(student, id, reply_to(plain(shown.wording)), position)
  }
}

test "a student's figures count their own answers, and no unanswered question" {
  play(() => {
    (tarek, eman, salma) = (tutor(), editor(), joined("salma"))
    bread = published(tarek, eman)
    halves = published(tarek, eman, Template { ..single, title: "Halves", topic: :fractions })
    score_two(joined("omar"), bread)
    tab = salma.open_tab("/progress")
    expect tab.is_visible("Your scores will appear here once you've practiced.")

    score_two(salma, bread)
    for label in ["10", "5/2", "3", "3"] {
      _ = pick(salma, salma.send(Server.practice.start(halves)), label)
    }

    unfinished = salma.send(Server.practice.start(bread))
    tab.reload()
    expect tab.texts(css(".stats dd")) == ["5", "7", "43%"]
    expect tab.texts(css(".share")) == ["Arithmetic 2 of 3 (67%)", "Fractions 1 of 4 (25%)"]
    expect (tab.attribute(css(".share:last-child .fill"), "style") else "").contains("25%")
    expect tab.texts(css(".result"))
      == ["3 questions left", "0 out of 1", "0 out of 1", "1 out of 1", "0 out of 1", "2 out of 3"]

    tab.click("Practice")
    expect tab.texts(css(".best")) == ["Best: 1 of 1", "Best: 2 of 3"]
    tab.click("Continue Sharing bread")
    expect tab.address() == "/rounds/{unfinished}"

    // The catalog only offers to continue a round of the revision that it shows.
    republish(tarek, eman, bread, Template { ..sharing, unit: "each" })
    tab.click("Practice")
    expect tab.is_visible("Start Sharing bread")
  })
}

test "a student's history has all 101 of their rounds, with the newest first" {
  play(() => {
    (salma, id) = (joined("salma"), published(tutor(), editor(), single))
    var started = List<Text>()
    for _ in 0..100 { started.push(salma.send(Server.practice.start(id))) }
    wait(25h)
    started.push(salma.send(Server.practice.start(id)))
    expect salma.send(Server.progress.history()).map(score => score.id) == started.reversed()
  })
}

test "a tutor sees how often each choice of the published revision is picked" {
  play(() => {
    (tarek, eman, salma, omar) = (tutor(), editor(), joined("salma"), joined("omar"))
    id = published(tarek, eman, single)
    score_two(omar, published(tarek, eman))
    for label in ["3", "5/2", "3"] {
      _ = pick(salma, salma.send(Server.practice.start(id)), label)
    }

    _ = pick(omar, omar.send(Server.practice.start(id)), "3")
    tab = tarek.open_tab("/exercises/{id}")
    tab.click("Results")
    expect tab.texts(css(".share")) == [
      "Answer 1 of 4 (25%)",
      `Wrong choice 1 · You multiplied by {b}. 0 of 4 (0%)`,
      "Wrong choice 2 · You subtracted. 3 of 4 (75%)",
    ]

    // An answer to the old revision isn't counted for the new one, even if it comes later.
    late = omar.send(Server.practice.start(id))
    republish(tarek, eman, id, Template { ..single, unit: "each" })
    _ = pick(omar, late, "10")
    tab.reload()
    expect tab.is_visible("Nobody has answered a question from revision 2 yet.")
  })
}

// Runs this build on data that was saved while all exercises shared their worksheets' keys. There,
// Tarek's "Sums" and "Inverses" are published, and he has started a round of "Inverses".
import test_tabs { css }
import server/scenarios { TestClient }
import ../share/passage { plain }
import ../share/template { Template }
import ./helpers/old_data { as_tarek_on }
import ./helpers/publishing {
  exercise_titled, key_of, publish_again, published, republish, revise_to, withdraw,
}
import ./helpers/samples { sums }
import ./helpers/users { editor }
import ./practice
import ./progress
import ./worksheet

with scenarios

const journal_0: [u8] = embed "../test/shared_keys/state.0"
const journal_1: [u8] = embed "../test/shared_keys/state.1"

fn as_tarek(scene: fn(TestClient)) { as_tarek_on(journal_0, journal_1, scene) }

test "a set that was already published keeps its sheets and their keys" {
  as_tarek(tarek => {
    id = exercise_titled(tarek, "Sums")
    expect key_of(tarek, id, 1, 10) == "AADDBDBBCB"
    expect key_of(tarek, id, 1, 20) == "ABACADBDABDBCAAABBDA"

    printed = [
      (18, 11), (16, 13), (16, 19), (15, 11), (11, 11), (12, 19), (12, 13), (15, 13), (19, 18),
      (16, 20),
    ]
    expect tarek.send(Server.worksheet.sheet(id, 1, 10)).questions.map(it => plain(it.wording))
      == printed.map(((a, b)) => "What is {a} + {b}?")
  })
}

const warning = "Other exercises may share this answer key"

test "its screen warns of the shared key, and its printout doesn't" with test_tabs {
  set_time_limit(2m)  // It starts Chromium.
  as_tarek(tarek => {
    tab = tarek.open_tab("/exercises/{exercise_titled(tarek, "Sums")}/worksheet")
    expect tab.has_text(css(".alert"), warning)
    tab.set_printing(true)
    expect tab.is_visible("Answers to sheet 1") and not tab.screen().contains(warning)

    tab.set_printing(false)
    tab.visit("/exercises/{published(tarek, editor(), sums)}/worksheet")
    expect tab.is_visible("Answers to sheet 1") and not tab.screen().contains(warning)
  })
}

test "its key is renewed when it's next published, and not before" with test_tabs {
  is_revised = each(true, false)
  as_tarek(tarek => {
    (eman, id, shared) = (editor(), exercise_titled(tarek, "Sums"), "ABACADBDABDBCAAABBDA")
    if is_revised {
      retitled = Template { ..sums, title: "More sums" }
      revise_to(tarek, id, retitled)
      expect key_of(tarek, id, 1, 20) == shared
      republish(tarek, eman, id, retitled)
    } else {
      withdraw(eman, id)
      publish_again(tarek, eman, id)
    }

    expect key_of(tarek, id, 1, 20) != shared
    tab = tarek.open_tab("/exercises/{id}/worksheet")
    expect tab.is_visible("Answers to sheet 1") and not tab.screen().contains(warning)
  })
}

fn wordings(student: TestClient, round_id: Str) -> List<Text> {
  student.send(Server.practice.round(round_id)).questions.map(it => plain(it.wording)).sorted()
}

test "a published set keeps its combinations and gains brackets, and a dealt round keeps its text" {
  as_tarek(tarek => {
    [earlier] = tarek.send(Server.progress.history()) else panic("he has one round")
    expect wordings(tarek, earlier.id) == [1, 2, 3].map(b => "What is 3 − {b}⁻¹?")
    expect wordings(tarek, tarek.send(Server.practice.start(exercise_titled(tarek, "Inverses"))))
      == [1, 2, 3].map(b => "What is (3 − {b})⁻¹?")
  })
}

// Runs this build on data that an earlier one saved, in which Tarek's "Sums" is published with
// worksheet keys of its own. Its sheets may be on paper, so they must never change.
import test_tabs { css }
import server/scenarios { TestClient }
import ../share/passage { plain }
import ./helpers/old_data { as_tarek_on }
import ./helpers/publishing { exercise_titled, key_of }
import ./worksheet { SheetNumber, SheetSize }

with scenarios

const journal_0: [u8] = embed "../test/own_keys/state.0"
const journal_1: [u8] = embed "../test/own_keys/state.1"

fn as_tarek(scene: fn(TestClient)) { as_tarek_on(journal_0, journal_1, scene) }

// Each line has a question's wording, and then its choices.
fn printout(author: TestClient, id: Str, number: SheetNumber, size: SheetSize) -> List<Text> {
  questions = author.send(Server.worksheet.sheet(id, number, size)).questions
  questions.map(it => Text("{plain(it.wording)} {it.choices.map(plain).join(" ")}"))
}

test "a set that has keys of its own keeps its questions, their choices and the keys" {
  as_tarek(tarek => {
    id = exercise_titled(tarek, "Sums")
    expect key_of(tarek, id, 1, 20) == "DADCBADADDBADCBAAABB"
    expect printout(tarek, id, 1, 20) == [
      "What is 14 + 16? 29 224 40 30",
      "What is 11 + 13? 24 34 23 143",
      "What is 19 + 18? 342 36 47 37",
      "What is 20 + 19? 380 49 39 38",
      "What is 20 + 14? 280 34 44 33",
      "What is 17 + 18? 35 45 306 34",
      "What is 19 + 16? 304 34 45 35",
      "What is 18 + 16? 34 33 288 44",
      "What is 11 + 19? 29 40 209 30",
      "What is 17 + 11? 27 187 38 28",
      "What is 18 + 11? 198 29 28 39",
      "What is 20 + 11? 31 41 220 30",
      "What is 15 + 14? 210 39 28 29",
      "What is 15 + 20? 34 45 35 300",
      "What is 15 + 18? 270 33 32 43",
      "What is 15 + 15? 30 40 29 225",
      "What is 13 + 15? 28 27 38 195",
      "What is 18 + 14? 32 252 42 31",
      "What is 11 + 16? 26 27 176 37",
      "What is 19 + 12? 30 31 41 228",
    ]

    expect tarek.post_call(Server.worksheet.sheet(id, 2, 5)).contains(`"has_own_key":true`)
    expect key_of(tarek, id, 2, 5) == "DABBA"
    expect printout(tarek, id, 2, 5) == [
      "What is 18 + 19? 342 36 47 37",
      "What is 14 + 20? 34 33 280 44",
      "What is 15 + 12? 37 27 26 180",
      "What is 18 + 20? 37 38 48 360",
      "What is 13 + 16? 29 208 28 39",
    ]
  })
}

test "its screen has no warning of a shared key" with test_tabs {
  (number, size) = each((1, 20), (2, 5))
  as_tarek(tarek => {
    id = exercise_titled(tarek, "Sums")
    tab = tarek.open_tab("/exercises/{id}/worksheet?number={number}&size={size}")
    expect tab.is_visible("Answers to sheet {number}") and tab.count(css(".alert")) == 0
  })
}

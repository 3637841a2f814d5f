// Runs this build on data that was saved while all exercises shared their worksheets' keys. There,
// Tarek's "Sums" and "Inverses" are published, and he has started a round of "Inverses".
import server/scenarios { TestClient }
import ../share/passage { plain }
import ./first_release { as_tarek_on, id_of }
import ./worksheet { key_of }

with scenarios

const journal_0: [u8] = embed "../test/shared_keys/state.0"
const journal_1: [u8] = embed "../test/shared_keys/state.1"

fn as_tarek(scene: fn(TestClient)) { as_tarek_on(journal_0, journal_1, scene) }

test "a set that was already published keeps its sheets and their keys" {
  as_tarek(tarek => {
    id = id_of(tarek, "Sums")
    expect key_of(tarek, id, 1, 10) == "AADDBDBBCB"
    expect key_of(tarek, id, 1, 20) == "ABACADBDABDBCAAABBDA"

    printed = [
      (18, 11), (16, 13), (16, 19), (15, 11), (11, 11), (12, 19), (12, 13), (15, 13), (19, 18),
      (16, 20),
    ]
    expect tarek.send(Server.worksheet.sheet(id, 1, 10)).questions.map(it => plain(it.wording))
      == printed.map(((a, b)) => "What is {a} + {b}?")
  })
}

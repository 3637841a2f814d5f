// Published questions on paper, for a tutor to hand out.
import calls
import json { Json }
import sha256
import server/backend { User }
import ../share/passage { Piece }
import ../share/template { Language, Template }
import ./access
import ./question
import ./state { Edition, State }

pub type SheetSize = Int where 1 <= it <= 30
pub type SheetNumber = Int where 1 <= it <= 999

// `right` is the answer's position among the choices.
pub data Printed { wording: List<Piece>, choices: List<List<Piece>>, right: Int }

pub data Sheet {
  title: Text,
  revision: Int,
  language: Language,
  questions: List<Printed>,
  has_own_keys: Bool,
}

// Replies keep the name that pages already read.
pub Sheet is Json { has_own_keys as "has_own_key" }

// A revision always gives the same sheet for the same number and size, so a lost key can be printed
// again.
export query sheet(user: User, db: State, id: Text, number: SheetNumber, size: SheetSize) -> Sheet {
  _ = access.exercise_to_read(db, user, id)
  edition =
    db.editions.get(id) else fail calls.not_found("Only a published exercise has worksheets.")
  seed = seed_for(id, edition, number, size)
  questions = question.deal(edition.recipe(), edition.variants, size, seed).map(dealt => Printed {
    wording: dealt.wording,
    choices: dealt.labels(),
    right: dealt.right_position(),
  })

  Template { title, language, .. } = edition.template
  Sheet {
    title,
    revision: edition.revision,
    language,
    questions,
    has_own_keys: edition.has_own_keys,
  }
}

// Sheets are on paper, so this must never change for a set that's already published. It goes by
// how many questions there will be, since that's what a heading says, and not the size.
fn seed_for(id: Str, edition: Edition, number: SheetNumber, size: SheetSize) -> Int {
  if not edition.has_own_keys { return number }
  name: Text = "{id} {edition.revision} {number} {min(size, edition.variants.size)}"
  Int(sha256.sha256(name).load_le64(0) >> 1)
}

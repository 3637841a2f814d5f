// Published questions on paper, for a tutor to hand out.
import calls
import server/backend { User }
import ../share/passage { Piece }
import ../share/template { Language, Template }
import ./access
import ./question
import ./state { State }

pub type SheetSize = Int where 1 <= it <= 30
pub type SheetNumber = Int where 1 <= it <= 999

// `right` is the answer's position among the choices.
pub data Printed { wording: List<Piece>, choices: List<List<Piece>>, right: Int }
pub data Sheet { title: Text, revision: Int, language: Language, questions: List<Printed> }

// A revision always gives the same sheet for the same number and size, so a lost key can be printed
// again.
export query sheet(user: User, db: State, id: Text, number: SheetNumber, size: SheetSize) -> Sheet {
  _ = access.exercise_to_read(db, user, id)
  edition =
    db.editions.get(id) else fail calls.not_found("Only a published exercise has worksheets.")
  questions = question.deal(edition.recipe(), edition.variants, size, number).map(dealt => Printed {
    wording: dealt.wording,
    choices: dealt.labels(),
    right: dealt.right_position(),
  })

  Template { title, language, .. } = edition.template
  Sheet { title, revision: edition.revision, language, questions }
}

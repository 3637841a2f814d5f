// A question as its student is sent it, and the marks that the page reads from that. They're here
// so that the server's claims can be about the very functions that the page calls.
import ./passage { Piece }

// `picked` and `right` are positions among the choices.
pub data Marking {
  picked: Int,
  right: Int,
  feedback: List<Piece>,
  solution: List<Piece>,
  is_late: Bool,
}

// Until it has a marking, nothing here tells one choice from another.
pub data ShownQuestion { wording: List<Piece>, choices: List<List<Piece>>, marking: Marking? }

pub fn Marking.is_right(self) -> Bool { @picked == @right }

pub fn score(questions: [ShownQuestion]) -> Int {
  questions.count(question => question.marking is some(marking) and marking.is_right())
}

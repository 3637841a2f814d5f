// An exercise as its tutor types it. A form shows the message that follows each `where`.
import server/store
import ./fraction { Places }

pub const max_blanks = 6
pub const max_mistakes = 5

pub type Title = Text
  where not it.is_blank() and it.char_count() <= 80, "Enter a title of up to 80 characters."

pub type Paragraph = Text where it.char_count() <= 500, "Keep this to 500 characters."
pub type Line = Text where it.char_count() <= 200, "Keep this to 200 characters."
pub type Word = Text where it.char_count() <= 20, "Keep this to 20 characters."

pub type Bound = Int where -99_999 <= it <= 99_999, "Enter a whole number of up to five digits."

pub type Topic = arithmetic | fractions | percentages | algebra | geometry | statistics

// An Arabic exercise reads from right to left, and its numbers have Arabic-Indic digits.
pub type Language = english | arabic

// What every choice has to be, and how numbers are written. `places` is what choices are rounded
// to.
pub table NumberStyle | has_decimals: Bool | places: Places? {
  fraction            | false              | none
  decimal             | true               | none
  whole               | false              | none
  rounded_0           | true               | 0
  rounded_1           | true               | 1
  rounded_2           | true               | 2
  rounded_3           | true               | 3
}

// A blank takes each whole number from `low` to `high`. Its id only tells a form's rows apart.
pub data Blank { key id: Int, name: Word, low: Bound, high: Bound }

// A wrong choice, and what to tell a student who picks it.
pub data Mistake { key id: Int, formula: Line, feedback: Line }

pub data Template {
  title: Title,
  topic: Topic = :arithmetic,
  language: Language = :english,
  wording: Paragraph = "",
  blanks: Blanks = [],
  conditions: Line = "",
  answer: Line = "",
  unit: Word = "",
  solution: Paragraph = "",
  mistakes: Mistakes = [],
  style: NumberStyle = :fraction,
  allows_negatives: Bool = false,
  allows_zero: Bool = false,  // Whether a zero may be filled into the wording.
}

pub type Blanks = List<Blank> where it.size <= max_blanks, "Use up to 6 blanks."
pub type Mistakes = List<Mistake> where it.size <= max_mistakes, "Use up to 5 wrong choices."

// An exercise that was saved before there was a setting for zero goes on allowing it.
pub Template is store.Row {
  version = 2

  fn upgrade(take old: TemplateV1) -> Template {
    Template {
      title: old.title,
      topic: old.topic,
      language: old.language,
      wording: old.wording,
      blanks: old.blanks,
      conditions: old.conditions,
      answer: old.answer,
      unit: old.unit,
      solution: old.solution,
      mistakes: old.mistakes,
      style: old.style,
      allows_negatives: old.allows_negatives,
      allows_zero: true,
    }
  }
}

data TemplateV1 {
  title: Title,
  topic: Topic = :arithmetic,
  language: Language = :english,
  wording: Paragraph = "",
  blanks: Blanks = [],
  conditions: Line = "",
  answer: Line = "",
  unit: Word = "",
  solution: Paragraph = "",
  mistakes: Mistakes = [],
  style: NumberStyle = :fraction,
  allows_negatives: Bool = false,
}

pub TemplateV1 is store.Row

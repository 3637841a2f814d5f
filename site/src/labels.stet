// The names of things that several screens show.
import locale
import messages
import ../../share/recipe { Place }
import ../../share/template { Language, NumberStyle, Topic }
import ../../src/exercises { Status }
import ../../src/roles { Role }

pub fn role(it: Role) -> Text { say(:role(it)) }
pub fn topic(it: Topic) -> Text { say(:topic(it)) }
pub fn status(it: Status) -> Text { say(:status(it)) }
pub fn negatives(are_allowed: Bool) -> Text { say(:negatives(are_allowed)) }
pub fn questions(count: Int) -> Text { say(:questions(count)) }

pub fn style(it: NumberStyle) -> Text {
  say(if it.places is some(places) { :rounded(places) } else { :style(it) })
}

pub fn withdrawn() -> Text { say(:withdrawn) }
pub fn due(at: Moment) -> Text { say(:due(locale.date_time(at))) }

// A field of an exercise that a problem or a flaw can be in.
pub fn place(it: Place) -> Text {
  say(match it {
    :wording => :wording
    :blanks => :blanks
    :blank(row) => :blank(row + 1)
    :conditions => :conditions
    :answer => :answer
    :unit => :unit
    :solution => :solution
    :mistakes => :mistakes
    :mistake(row) => :mistake(row + 1)
    :feedback(row) => :feedback(row + 1)
  })
}

// An exercise's other fields.
pub fn title_field() -> Text { say(:title_field) }
pub fn topic_field() -> Text { say(:topic_field) }
pub fn written_in() -> Text { say(:written_in) }
pub fn every_choice() -> Text { say(:every_choice) }
pub fn allow_zero() -> Text { say(:allow_zero) }

pub table language(it: Language) -> Str {
  :english => "English (123)"
  :arabic  => "العربية (١٢٣)"
}

pub view TopicBadge(of: Topic) { <span class="badge hue-{Int(of) + 1}">{topic(of)}</span> }

pub view StatusMark(of: Status) { <span class="status {tone(of)}">{status(of)}</span> }

table tone(of: Status) -> Literal {
  :draft     => "muted"
  :submitted => "primary"
  :returned  => "warning"
  :published => "success"
}

table Say                   | text: Literal? {
  role(role: Role)          | `{role, select, student {Student} tutor {Tutor} editor {Editor} other {Admin}}`
  topic(topic: Topic)       | `{topic, select, arithmetic {Arithmetic} fractions {Fractions} percentages {Percentages} algebra {Algebra} geometry {Geometry} other {Statistics}}`
  questions(count: Int)     | `{count, plural, one {# question} other {# questions}}`
  style(style: NumberStyle) | `{style, select, fraction {A fraction or a whole number} decimal {A decimal of up to three places} other {A whole number}}`
  rounded(places: Int)      | `Rounded to {places, plural, one {# decimal place} other {# decimal places}}`
  status(status: Status)    | `{status, select, draft {Draft} submitted {In review} returned {Sent back} other {Published}}`
  negatives(allowed: Bool)  | `{allowed, select, true {Choices may be negative} other {No choice is negative}}`
  due(time: Text)           | `Due {time}`
  withdrawn                 | `An editor has withdrawn this exercise, so nobody can start it, and it's left out of the totals.`

  wording                   | `Wording`
  blanks                    | `Blanks`
  blank(number: Int)        | `Blank {number, number}`
  conditions                | `Conditions`
  answer                    | `Answer`
  unit                      | `Unit`
  solution                  | `Worked solution`
  mistakes                  | `Wrong choices`
  mistake(number: Int)      | `Wrong choice {number, number}`
  feedback(number: Int)     | `Feedback {number, number}`
  title_field               | `Title`
  topic_field               | `Topic`
  written_in                | `Written in`
  every_choice              | `Every choice has to be`
  allow_zero                | `Allow zero in the question`
}

Say is translated

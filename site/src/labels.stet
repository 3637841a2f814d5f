// The names of things that several screens show.
import locale
import messages
import ../../share/template { Language, NumberStyle, Topic }
import ../../src/exercises { Status }
import ../../src/roles { Role }

pub fn role(it: Role) -> Text { say(:role(it)) }
pub fn topic(it: Topic) -> Text { say(:topic(it)) }
pub fn status(it: Status) -> Text { say(:status(it)) }
pub fn negatives(are_allowed: Bool) -> Text { say(:negatives(are_allowed)) }
pub fn allow_zero() -> Text { say(:allow_zero) }
pub fn questions(count: Int) -> Text { say(:questions(count)) }

pub fn style(it: NumberStyle) -> Text {
  say(if it.places is some(places) { :rounded(places) } else { :style(it) })
}

pub fn withdrawn() -> Text { say(:withdrawn) }
pub fn due(at: Moment) -> Text { say(:due(locale.date_time(at))) }

pub table language(it: Language) -> Str {
  :english => "English (123)"
  :arabic  => "العربية (١٢٣)"
}

pub view TopicBadge(of: Topic) { <span class="badge hue-{Int(of) + 1}">{topic(of)}</span> }

pub view StatusMark(of: Status) { <span class="status {tone(of)}">{status(of)}</span> }

table tone(of: Status) -> Literal {
  :draft     => "muted"
  :submitted => "primary"
  :returned  => "warning"
  :published => "success"
}

table Say                   | text: Literal? {
  role(role: Role)          | `{role, select, student {Student} tutor {Tutor} editor {Editor} other {Admin}}`
  topic(topic: Topic)       | `{topic, select, arithmetic {Arithmetic} fractions {Fractions} percentages {Percentages} algebra {Algebra} geometry {Geometry} other {Statistics}}`
  questions(count: Int)     | `{count, plural, one {# question} other {# questions}}`
  style(style: NumberStyle) | `{style, select, fraction {A fraction or a whole number} decimal {A decimal of up to three places} other {A whole number}}`
  rounded(places: Int)      | `Rounded to {places, plural, one {# decimal place} other {# decimal places}}`
  status(status: Status)    | `{status, select, draft {Draft} submitted {In review} returned {Sent back} other {Published}}`
  negatives(allowed: Bool)  | `{allowed, select, true {Choices may be negative} other {No choice is negative}}`
  due(time: Text)           | `Due {time}`
  withdrawn                 | `An editor has withdrawn this exercise, so nobody can start it, and it's left out of the totals.`
  allow_zero                | `Allow zero in the question`
}

Say is translated

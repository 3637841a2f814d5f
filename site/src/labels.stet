// The names of things that several screens show.
import messages
import ../../share/template { Topic }
import ../../src/roles { Role }

pub fn role(it: Role) -> Text { say(:role(it)) }
pub fn topic(it: Topic) -> Text { say(:topic(it)) }
pub fn questions(count: Int) -> Text { say(:questions(count)) }

pub view TopicBadge(of: Topic) { <span class="badge hue-{Int(of) + 1}">{topic(of)}</span> }

table Say               | text: Literal? {
  role(role: Role)      | `{role, select, student {Student} tutor {Tutor} editor {Editor} other {Admin}}`
  topic(topic: Topic)   | `{topic, select, arithmetic {Arithmetic} fractions {Fractions} percentages {Percentages} algebra {Algebra} geometry {Geometry} other {Statistics}}`
  questions(count: Int) | `{count, plural, one {# question} other {# questions}}`
}

Say is translated

// The names of things that several screens show.
import messages
import ../../src/roles { Role }

pub fn role(it: Role) -> Text { say(:role(it)) }

table Say          | text: Literal? {
  role(role: Role) | `{role, select, student {Student} tutor {Tutor} editor {Editor} other {Admin}}`
}

Say is translated

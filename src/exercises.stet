// What a tutor does with their exercises.
import calls { Edit, Seen }
import fields
import server/backend { After, Tx, User }
import server/http
import ../share/checker
import ../share/template { Template, Topic }
import ./access
import ./account
import ./state { database, Edition, Exercise, State }

pub type Status = state.Status

// What someone had in front of them when they chose to submit, publish or delete an exercise.
pub data Version { id: Text, revision: Int }

pub data Listed {
  key id: Text,
  title: Text,
  topic: Topic,
  author: Text,
  status: Status,
  published_questions: Int,
  changed_at: Moment,
}

pub Listed is fields.Fields

// `picks` says how often students have picked the answer, and then each mistake.
pub data Published {
  version: Version,
  template: Template,
  questions: Int,
  picks: List<Int>,
  editor: Text,
  at: Moment,
}

pub data EditorsNote { editor: Text, text: Text }

pub data Details {
  version: Version,
  template: Template,
  author: Text,
  status: Status,
  note: EditorsNote?,
  published: Published?,
  is_mine: Bool,
  is_editor: Bool,
}

pub fn listed(db: State, id: Str, exercise: Exercise) -> Listed {
  Listed {
    id,
    title: exercise.template.title,
    topic: exercise.template.topic,
    author: account.name_of(db, exercise.author_id),
    status: exercise.status,
    published_questions: db.editions.read(id, edition => edition.variants.size) else 0,
    changed_at: exercise.changed_at,
  }
}

pub fn check_version(seen: Seen<Version>, exercise: Exercise) {
  seen.check_unchanged(
    Version { id: seen.value.id, revision: exercise.revision },
    message: "This exercise has been revised since you opened it. Read it again first.",
  )
}

export query mine(user: User, db: State) -> List<Listed> {
  claim if succeeds {
    every row in result {
      db.exercises.row(row.id) is some(own)
        and own.author_id == user.id
        and row.title == own.template.title
    }
  }

  claim if succeeds {
    every id: Text {
      if db.exercises.row(id)?.author_id == user.id {
        any row in result { row.id == id }
      }
    }
  }

  access.own_exercises(db, user).map(((id, exercise)) => listed(db, id, exercise))
}

export query details(user: User, db: State, id: Text) -> Details {
  exercise = access.exercise_to_read(db, user, id)
  Details {
    version: Version { id, revision: exercise.revision },
    template: exercise.template,
    author: account.name_of(db, exercise.author_id),
    status: exercise.status,
    note: exercise.remark.map(remark => EditorsNote {
      editor: account.name_of(db, remark.editor_id),
      text: remark.text,
    }),
    published: db.editions.read(id, edition => published(db, id, edition)),
    is_mine: access.is_author(user, exercise),
    is_editor: access.can(user, :review),
  }
}

fn published(db: State, id: Str, edition: Edition) -> Published {
  Published {
    version: Version { id, revision: edition.revision },
    template: edition.template,
    questions: edition.variants.size,
    picks: List.filled_by(1 + edition.template.mistakes.size, source => {
      db.answers.count_by(it => it.choice, (id, edition.revision, source))
    }),
    editor: account.name_of(db, edition.editor_id),
    at: edition.published_at,
  }
}

// This turns a student away before they've typed out an exercise that they couldn't save.
export query may_write(user: User) { access.permit(user, :write) }

export query to_edit(user: User, db: State, id: Text) -> Template {
  access.exercise_to_change(db, user, id).template
}

// A draft is saved even if it has typos, so that unfinished work isn't lost.
export mutation create(user: User, edit db: State, edit tx: Tx, source: Template) -> Text {
  access.permit(user, :write)
  id = tx.new_id()
  db.exercises.insert(id, Exercise { author_id: user.id, template: source, changed_at: tx.now })
  id
}

export mutation revise(
  user: User,
  edit db: State,
  edit tx: Tx,
  id: Text,
  change: Edit<Template>,
) -> Template {
  saved = access.exercise_to_change(db, user, id)
  source = change.over(saved.template)
  if source != saved.template {
    revision = saved.revision + 1
    db.exercises.put(id, Exercise {
      ..saved,
      template: source,
      revision,
      status: :draft,
      changed_at: tx.now,
    })
  }

  source
}

export mutation submit(
  user: User,
  request: http.Request,
  seen: Seen<Version>,
) -> After<Submission, ()> {
  saved = database.read(request, db => to_submit(db, user, seen))
  if saved.status is not :submitted { check_aside(request, saved.template) }
  After(Submission { seen })
}

data Submission { seen: Seen<Version> }

Submission is backend.Change {
  // If it's still the same revision, then it has the template that was checked.
  fn save(self, user: User, edit db: State, edit tx: Tx) {
    saved = to_submit(db, user, @seen)
    if saved.status is :submitted { return }
    db.exercises.put(@seen.value.id, Exercise { ..saved, status: :submitted, changed_at: tx.now })
  }
}

fn to_submit(db: State, user: User, seen: Seen<Version>) -> Exercise {
  saved = access.exercise_to_change(db, user, seen.value.id)
  check_version(seen, saved)
  if saved.status is :published {
    fail calls.invalid("This revision has already been published.")
  }

  saved
}

// Fails if there's nothing to publish. Other calls go on meanwhile, so a transaction can't call
// this.
pub fn check_aside(request: http.Request, source: Template) {
  if request.compute(() => checker.usable_set(source).is_empty()) { fail nothing_usable() }
}

fn nothing_usable() -> calls.CallError {
  calls.invalid("This exercise has no usable questions yet.")
}

pub fn questions_to_publish(source: Template) -> List<checker.Variant> {
  variants = checker.usable_set(source)
  if variants.is_empty() { fail nothing_usable() }
  variants
}

export mutation delete(user: User, edit db: State, seen: Seen<Version>) {
  id = seen.value.id
  check_version(seen, access.exercise_to_change(db, user, id))
  if db.editions.has(id) {
    fail calls.invalid("This exercise is published. Ask an editor to withdraw it first.")
  }

  db.exercises.remove(id)
}

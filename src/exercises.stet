// What a tutor does with their exercises.
import calls { Edit, Seen }
import server/backend { Tx, User }
import ../share/template { Template, Topic }
import ./access
import ./account
import ./state { Exercise, State }

pub type Status = state.Status

// What someone had in front of them when they chose to submit, publish or delete an exercise.
pub data Version { id: Text, revision: Int }

pub data Listed {
  key id: Text,
  title: Text,
  topic: Topic,
  author: Text,
  status: Status,
  changed_at: Moment,
}

pub data Details {
  version: Version,
  template: Template,
  author: Text,
  status: Status,
  is_mine: Bool,
}

pub fn listed(db: State, id: Str, exercise: Exercise) -> Listed {
  Listed {
    id,
    title: exercise.template.title,
    topic: exercise.template.topic,
    author: account.name_of(db, exercise.author_id),
    status: exercise.status,
    changed_at: exercise.changed_at,
  }
}

pub fn check_version(seen: Seen<Version>, exercise: Exercise) {
  seen.check_unchanged(
    Version { id: seen.value.id, revision: exercise.revision },
    message: "This exercise has been revised since you opened it. Read it again first.",
  )
}

export query mine(user: User, db: State) -> List<Listed> {
  access.own_exercises(db, user).map(((id, exercise)) => listed(db, id, exercise))
}

export query details(user: User, db: State, id: Text) -> Details {
  exercise = access.exercise_to_read(db, user, id)
  Details {
    version: Version { id, revision: exercise.revision },
    template: exercise.template,
    author: account.name_of(db, exercise.author_id),
    status: exercise.status,
    is_mine: access.is_author(user, exercise),
  }
}

export query to_edit(user: User, db: State, id: Text) -> Template {
  access.exercise_to_change(db, user, id).template
}

// A draft is saved even if it has typos, so that unfinished work isn't lost.
export mutation create(user: User, edit db: State, edit tx: Tx, source: Template) -> Text {
  access.permit(user, :write)
  id = tx.new_id()
  db.exercises.insert(id, Exercise { author_id: user.id, template: source, changed_at: tx.now })
  id
}

export mutation revise(
  user: User,
  edit db: State,
  edit tx: Tx,
  id: Text,
  change: Edit<Template>,
) -> Template {
  saved = access.exercise_to_change(db, user, id)
  source = change.over(saved.template)
  if source != saved.template {
    revision = saved.revision + 1
    db.exercises.put(id, Exercise {
      ..saved,
      template: source,
      revision,
      status: :draft,
      changed_at: tx.now,
    })
  }

  source
}

export mutation delete(user: User, edit db: State, seen: Seen<Version>) {
  id = seen.value.id
  check_version(seen, access.exercise_to_change(db, user, id))
  db.exercises.remove(id)
}

// What an editor does: publishing an exercise, sending it back, or withdrawing it.
import calls { Seen }
import server/backend { Tx, User }
import ../share/checker
import ./access
import ./exercises { Listed, Version }
import ./homework
import ./roles { Role }
import ./state { Edition, Exercise, Remark, State }

pub type RemarkText = state.RemarkText

export query library(user: User, db: State) -> List<Listed> {
  access.all_exercises(db, user).map(((id, exercise)) => exercises.listed(db, id, exercise))
}

// The questions are worked out here, so nothing that a browser sends can add one.
export mutation publish(user: User, edit db: State, edit tx: Tx, seen: Seen<Version>) {
  // It works just when another editor names the revision that's waiting, and that has a question.
  spec waiting = (old db).exercises.row(seen.value.id)
  claim succeeds
    == (waiting is some(it)
      and is_theirs_to_decide(it, user, seen.value)
      and not checker.usable_set(it.template).is_empty())
  claim if succeeds {
    db.editions.row(seen.value.id)?.template == waiting?.template
  }

  id = seen.value.id
  exercise = awaiting_review(db, user, seen)
  db.editions.put(id, Edition {
    revision: exercise.revision,
    template: exercise.template,
    variants: exercises.questions_to_publish(exercise.template),
    author_id: exercise.author_id,
    editor_id: user.id,
    published_at: tx.now,
    has_own_keys: true,
  })

  db.exercises.put(id, Exercise {
    ..exercise,
    status: :published,
    remark: none,
    changed_at: tx.now,
  })
}

export mutation send_back(
  user: User,
  edit db: State,
  edit tx: Tx,
  seen: Seen<Version>,
  reason: RemarkText,
) {
  spec waiting = (old db).exercises.row(seen.value.id)
  claim succeeds == (waiting is some(it) and is_theirs_to_decide(it, user, seen.value))

  exercise = awaiting_review(db, user, seen)
  remark = Remark { editor_id: user.id, text: reason }
  db.exercises.put(seen.value.id, Exercise {
    ..exercise,
    status: :returned,
    remark,
    changed_at: tx.now,
  })
}

// Whether the user is an editor but not its author, and has read the very revision that's waiting.
spec fn is_theirs_to_decide(exercise: Exercise, user: User, version: Version) -> Bool {
  user.role >= Role.editor.rank()
    and exercise.author_id != user.id
    and exercise.revision == version.revision
    and exercise.status is :submitted
}

fn awaiting_review(db: State, user: User, seen: Seen<Version>) -> Exercise {
  exercise = access.exercise_to_review(db, user, seen.value.id)
  exercises.check_version(seen, exercise)
  match exercise.status {
    :submitted => exercise
    :draft => fail calls.invalid("Its author hasn't sent this revision for review.")
    :returned => fail calls.invalid("An editor has already sent this revision back.")
    :published => fail calls.invalid("This revision has already been published.")
  }
}

// Here `seen` is the published version, which may not be the latest.
export mutation withdraw(
  user: User,
  edit db: State,
  edit tx: Tx,
  seen: Seen<Version>,
  reason: RemarkText,
) {
  claim if succeeds { homework.is_all_withdrawn(db, seen.value.id) }

  id = seen.value.id
  var exercise = access.exercise_to_withdraw(db, user, id)
  revision = db.editions.read(id, edition => edition.revision)
    else fail calls.invalid("This exercise is no longer published.")
  seen.check_unchanged(
    Version { id, revision },
    message: "A newer revision has been published since you opened this. Read it first.",
  )

  if exercise.status is :published { exercise.status = :returned }
  exercise.remark = Remark { editor_id: user.id, text: reason }
  exercise.changed_at = tx.now
  db.exercises.put(id, exercise)
  db.editions.remove(id)
  homework.withdraw_all(edit db, id)
}

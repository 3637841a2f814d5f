// The rules that `State.rules` holds every change to. Each `proved require` has the prover show
// that no mutation can break its rule. state.tests breaks each one on purpose.
import server/saved_state { Tx }
import ../share/checker
import ./roles { Role }
import ./state {
  Class, Edition, Exercise, Homework, QuestionKey, Round, RoundKey, State, inside, max_members,
}

pub fn for_writing(before: State, after: State, edit tx: Tx) {
  exercises = after.exercises

  only_authors = exercises.all_changes(before.exercises, (_, was, now) => {
    is_authors_change(was, now, tx.user_id, tx.role) or is_same_work(was, now)
  })

  kept_only_authors =
    tx.keeps_rule("only its author, who is a tutor, writes or deletes an exercise", only_authors)
  proved require kept_only_authors

  counts_revisions = exercises.all_changes(before.exercises, (_, was, now) => {
    (some(earlier), some(later)) = (was, now) else return true
    is_same_work(was, now) or (later.revision > earlier.revision and later.status is :draft)
  })

  kept_counts_revisions =
    tx.keeps_rule("a changed exercise is a new revision, and a draft again", counts_revisions)
  proved require kept_counts_revisions

  // An editor withdraws a set by way of its exercise, so one that had none would stay for good.
  withdrawn_first = exercises.all_changes(before.exercises, (id, _, now) => {
    now is not none or not before.editions.has(id)
  })

  kept_withdrawn_first =
    tx.keeps_rule("a published exercise is withdrawn before it's deleted", withdrawn_first)
  proved require kept_withdrawn_first
}

pub fn for_publishing(before: State, after: State, edit tx: Tx) {
  editions = after.editions

  only_editors = editions.all_changes(before.editions, (_, _, now) => {
    tx.role >= Role.editor.rank() and now?.author_id != tx.user_id
  })

  kept_only_editors = tx.keeps_rule(
    "only an editor publishes or withdraws, and nobody publishes their own",
    only_editors,
  )
  proved require kept_only_editors

  as_submitted = editions.all_changes(before.editions, (id, _, now) => {
    edition = now else return true
    before.exercises.get(id) is some(exercise) and is_as_submitted(edition, exercise)
  })

  kept_as_submitted =
    tx.keeps_rule("what's published is the revision that was submitted", as_submitted)
  proved require kept_as_submitted

  // With the claim on `usable_set`, this means that no published question divides by zero or has
  // two equal choices.
  only_usable = editions.all_changes(before.editions, (_, _, now) => {
    edition = now else return true
    not edition.variants.is_empty() and edition.variants == checker.usable_set(edition.template)
  })

  kept_only_usable =
    tx.keeps_rule("the published questions are exactly the usable ones", only_usable)
  proved require kept_only_usable

  own_keys = editions.all_changes(before.editions, (_, _, now) => now?.has_own_keys != false)
  kept_own_keys = tx.keeps_rule("a newly published set has worksheet keys of its own", own_keys)
  proved require kept_own_keys
}

pub fn for_practice(before: State, after: State, edit tx: Tx) {
  State { rounds, questions, answers, .. } = after

  is_fixed = rounds.all_old_rows(before.rounds, _ => false)
    and questions.all_old_rows(before.questions, _ => false)
    and answers.all_old_rows(before.answers, _ => false)
  kept_is_fixed = tx.keeps_rule("a round, its questions and their answers never change", is_fixed)
  proved require kept_is_fixed

  own_work = rounds.all_new_values(before.rounds, row => row.owner, id => id == tx.user_id)
    and questions.all_new_values(before.questions, row => row.owner, id => id == tx.user_id)
    and answers.all_new_values(before.answers, row => row.owner, id => id == tx.user_id)
  kept_own_work = tx.keeps_rule("nobody practices in someone else's name", own_work)
  proved require kept_own_work
}

pub fn for_classes(before: State, after: State, edit tx: Tx) {
  State { classes, memberships, .. } = after

  only_tutors = classes.all_changes(before.classes, (_, was, now) => {
    (was is none or is_run_by(was, tx.user_id, tx.role))
      and (now is none or is_run_by(now, tx.user_id, tx.role))
  })

  kept_only_tutors = tx.keeps_rule("only its tutor makes, changes or deletes a class", only_tutors)
  proved require kept_only_tutors

  by_choice = memberships.all_changes(before.memberships, (key, _, now) => {
    class = before.classes.get(key.0)
    if now is none {
      return key.1 == tx.user_id or is_run_by(class, tx.user_id, tx.role)
    }

    key.1 == tx.user_id and class is some(joined) and joined.tutor_id != tx.user_id
  })

  kept_by_choice = tx.keeps_rule(
    "people join someone else's class by themselves, and only its tutor removes them",
    by_choice,
  )
  proved require kept_by_choice

  has_room = memberships.all_changes(before.memberships, (key, _, now) => {
    now is none or memberships.count_under(key.0) <= max_members
  })

  kept_has_room = tx.keeps_rule("a class holds 200", has_room)
  proved require kept_has_room
}

pub fn for_homework(before: State, after: State, edit tx: Tx) {
  State { homework, set_editions, .. } = after

  only_tutors = homework.all_changes(before.homework, (_, was, now) => match (was, now) {
    (some(earlier), some(later)) => tx.role >= Role.editor.rank()
      and later == Homework { ..earlier, is_withdrawn: true }
    (some(it), none) | (none, some(it)) =>
      is_run_by(before.classes.get(it.class_id), tx.user_id, tx.role)
    (none, none) => true
  })

  kept_only_tutors = tx.keeps_rule(
    "only its class's tutor sets or cancels homework, and its only change is to be withdrawn",
    only_tutors,
  )
  proved require kept_only_tutors

  of_published = homework.all_changes(before.homework, (_, was, now) => {
    (none, some(new)) = (was, now) else return true
    before.editions.read(new.exercise_id, edition => edition.revision) == new.revision
  })

  kept_of_published = tx.keeps_rule("homework is set from the published revision", of_published)
  proved require kept_of_published

  true_copies = set_editions.all_changes(before.set_editions, (key, was, now) => {
    edition = now else return true
    was is none and edition.revision == key.1 and before.editions.get(key.0) == edition
  })

  kept_true_copies =
    tx.keeps_rule("what homework is dealt from is a copy of what was published", true_copies)
  proved require kept_true_copies
}

// `key` is a new round's.
pub fn is_started_as_set(before: State, after: State, key: RoundKey, round: Round) -> Bool {
  (student_id, round_id) = key
  note = round.homework else return true
  before.homework.get(note.homework_id) is some(assigned)
    and not assigned.is_withdrawn
    and before.memberships.has((assigned.class_id, student_id))
    and round.exercise_id == assigned.exercise_id
    and round.revision == assigned.revision
    and note.due == assigned.due
    and not before.homework_rounds.has((note.homework_id, student_id))
    and after.homework_rounds.get((note.homework_id, student_id)) == round_id
}

fn is_run_by(class: Class?, user_id: Str, rank: Int) -> Bool {
  rank >= Role.tutor.rank() and class?.tutor_id == user_id
}

pub spec fn deals_what_is_published(before: State, after: State) -> Bool {
  every key: QuestionKey {
    if before.questions.row(key) is none { is_dealt_as_published(before, after, key) }
  }
}

// A new question comes with a new round, and is made from one of that exercise's published set.
// For homework, that's the copy of the round's revision.
spec fn is_dealt_as_published(before: State, after: State, key: QuestionKey) -> Bool {
  stored = after.questions.row(key) else return true
  (round_id, _) = key
  before.rounds.row((stored.owner, round_id)) is none
    and inside(after.rounds.row((stored.owner, round_id))) is some(round)
    and inside(some(stored)) is some(dealt)
    and edition_for(before, round) is some(edition)
    and if edition.recipe() returns made { dealt.is_one_of(made, edition.variants) }
}

spec fn edition_for(db: State, round: Round) -> Edition? {
  if round.homework is none {
    db.editions.row(round.exercise_id)
  } else {
    db.set_editions.row((round.exercise_id, round.revision))
  }
}

fn is_authors_change(was: Exercise?, now: Exercise?, user_id: Str, rank: Int) -> Bool {
  rank >= Role.tutor.rank()
    and (was is none or was?.author_id == user_id)
    and (now is none or now?.author_id == user_id)
}

fn is_as_submitted(edition: Edition, exercise: Exercise) -> Bool {
  exercise.status is :submitted
    and edition.author_id == exercise.author_id
    and edition.revision == exercise.revision
    and edition.template == exercise.template
}

fn is_same_work(was: Exercise?, now: Exercise?) -> Bool {
  (some(earlier), some(later)) = (was, now) else return false
  earlier.author_id == later.author_id
    and earlier.revision == later.revision
    and earlier.template == later.template
}

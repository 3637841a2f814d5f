// These tests break each rule on purpose. The mutations never do, so nothing else would notice if a
// rule were weakened or removed.
import ../share/helpers { sharing }
import ./helpers/samples { sharing_question }

fn exercise_by(author_id: Str) -> Exercise {
  Exercise { author_id, template: sharing, status: :submitted, changed_at: Moment.epoch() }
}

// Tarek has submitted an exercise, and an older one is published. Salma has answered the first of
// her two questions, and is in his class, which has the older one as homework.
fn sample_state() -> State {
  var sample = State {}
  sample.exercises.insert("bread", exercise_by("tarek"))
  sample.exercises.insert("older", retitled(2, :draft))
  sample.editions.insert("older", good_edition())
  sample.rounds.insert(("salma", "round"), round_by("salma", "older", 1))
  for position in 0..2 {
    sample.questions.insert(("round", position), Private("salma", sharing_question(1)))
  }

  sample.answers.insert(("round", 0), answer_by("salma", 0, sharing_question(1).choices[0].source))
  sample.classes.insert("prep", class_by("tarek"))
  sample.memberships.insert(("prep", "salma"), membership)
  sample.homework.insert("sums", sums_homework)
  sample.set_editions.insert(("older", 1), good_edition())
  sample
}

fn is_allowed(
  user_id: Str,
  role: Role,
  make_edit: fn(edit State),
  before: State = sample_state(),
) -> Bool {
  var after = copy before, tx = saved_state.fake_tx(user_id, Moment.epoch(), role.rank())
  make_edit(edit after)
  saved_state.run_rules(before, after, edit tx)
  tx.broken_rule is none
}

test "only an admin can set someone else's name" {
  expect is_allowed("ann", :student, db => db.names.put("ann", "Ann"))
  expect not is_allowed("bo", :editor, db => db.names.put("ann", "Ann"))
  expect is_allowed("bo", :admin, db => db.names.put("ann", "Ann"))
}

test "only its author, who is a tutor, writes or deletes an exercise" {
  expect is_allowed("hany", :tutor, db => db.exercises.put("new", exercise_by("hany")))
  expect not is_allowed("hany", :student, db => db.exercises.put("new", exercise_by("hany")))
  expect not is_allowed("hany", :admin, db => db.exercises.put("new", exercise_by("tarek")))
  expect is_allowed("tarek", :tutor, db => db.exercises.remove("bread"))
  expect not is_allowed("hany", :admin, db => db.exercises.remove("bread"))
  expect not is_allowed("hany", :admin, db => db.exercises.put("bread", retitled(2, :draft)))
}

test "a published exercise is withdrawn before it's deleted" {
  expect not is_allowed("tarek", :tutor, db => db.exercises.remove("older"))
}

fn retitled(revision: Int, status: Status) -> Exercise {
  Exercise {
    ..exercise_by("tarek"),
    template: Template { ..sharing, title: "New" },
    revision,
    status,
  }
}

test "a changed exercise is a new revision, and a draft again" {
  expect is_allowed("tarek", :tutor, db => db.exercises.put("bread", retitled(2, :draft)))
  expect not is_allowed("tarek", :tutor, db => db.exercises.put("bread", retitled(1, :draft)))
  expect not is_allowed("tarek", :tutor, db => db.exercises.put("bread", retitled(2, :submitted)))
}

fn good_edition() -> Edition {
  Edition {
    revision: 1,
    template: sharing,
    variants: checker.usable_set(sharing),
    author_id: "tarek",
    editor_id: "eman",
    published_at: Moment.epoch(),
    has_own_keys: true,
  }
}

fn may_publish(edition: Edition, user_id: Str = "eman", role: Role = :editor) -> Bool {
  is_allowed(user_id, role, db => db.editions.put("bread", edition))
}

test "only an editor publishes or withdraws, and nobody publishes their own" {
  expect may_publish(good_edition())
  expect not may_publish(good_edition(), "hany", :tutor)
  expect not may_publish(good_edition(), "tarek", :admin)
  expect is_allowed("eman", :editor, db => db.editions.remove("older"))
  expect not is_allowed("tarek", :tutor, db => db.editions.remove("older"))
}

test "what's published is the revision that was submitted" {
  expect not may_publish(Edition { ..good_edition(), revision: 2 })
  expect not may_publish(Edition { ..good_edition(), author_id: "hany" })
  expect not may_publish(Edition { ..good_edition(), template: Template { ..sharing, unit: "kg" } })
  expect not is_allowed("eman", :editor, db => db.editions.put("unwritten", good_edition()))
}

test "a newly published set has worksheet keys of its own" {
  expect not may_publish(Edition { ..good_edition(), has_own_keys: false })
}

test "the published questions are exactly the usable ones" {
  var (short, dividing_by_zero) = (good_edition(), good_edition())
  _ = short.variants.pop()
  dividing_by_zero.variants[0].numbers = [4, 0]
  expect not may_publish(short) and not may_publish(dividing_by_zero)
}

fn round_by(student_id: Str, exercise_id: Str, revision: Int) -> Private<Round> {
  Template { title, topic, language, .. } = sharing
  started_at = Moment.epoch()
  Private(student_id, Round { exercise_id, revision, title, topic, language, size: 2, started_at })
}

fn may_start(exercise_id: Str, revision: Int) -> Bool {
  is_allowed(
    "salma",
    :student,
    db => db.rounds.put(("salma", "next"), round_by("salma", exercise_id, revision)),
  )
}

test "a practice round is of the revision that's published" {
  expect may_start("older", 1)
  expect not may_start("older", 2) and not may_start("bread", 1)
}

fn answer_by(student_id: Str, picked: Size, source: Source) -> Private<Answer> {
  Private(student_id, Answer { picked, source, exercise_id: "older", revision: 1 })
}

// The choice at `picked` gets the mark of the one at `marked_as`.
fn may_answer(user_id: Str, position: Int, picked: Size, marked_as: Int) -> Bool {
  answer = answer_by("salma", picked, sharing_question(1).choices[marked_as].source)
  is_allowed(user_id, :admin, db => db.answers.put(("round", position), answer))
}

test "a round, its questions and their answers never change" {
  expect not may_answer("salma", 0, 2, 2)
  expect not is_allowed("salma", :admin, db => db.rounds.remove(("salma", "round")))
  expect not is_allowed("salma", :admin, db => db.answers.remove(("round", 0)))
  expect not is_allowed(
    "salma",
    :admin,
    db => db.questions.put(("round", 1), Private("salma", sharing_question(2))),
  )
}

test "nobody practices in someone else's name" {
  expect not may_answer("omar", 1, 2, 2)
  expect not is_allowed(
    "omar",
    :admin,
    db => db.rounds.put(("salma", "next"), round_by("salma", "older", 1)),
  )
  expect not is_allowed(
    "omar",
    :admin,
    db => db.questions.put(("round", 2), Private("salma", sharing_question(2))),
  )
}

test "an answer is marked against the question that was shown" {
  expect may_answer("salma", 1, 2, 2)
  expect not may_answer("salma", 1, each(1, 3), 2)
  expect not may_answer("salma", 2, 2, 2)
}

fn class_by(tutor_id: Str) -> Class { Class { tutor_id, name: "Prep 1", code: tutor_id } }

const membership = Membership { joined_at: Moment.epoch() }

test "only its tutor makes, changes or deletes a class" {
  expect is_allowed("hoda", :tutor, db => db.classes.put("new", class_by("hoda")))
  expect not is_allowed("hoda", :student, db => db.classes.put("new", class_by("hoda")))
  expect not is_allowed("hoda", :admin, db => db.classes.put("prep", class_by("hoda")))
  expect not is_allowed("tarek", :tutor, db => db.classes.put("prep", class_by("hoda")))
  expect not is_allowed("hoda", :admin, db => db.classes.remove("prep"))
}

fn may_join(user_id: Str, key: MemberKey) -> Bool {
  is_allowed(user_id, :admin, db => db.memberships.put(key, membership))
}

fn may_remove_salma(user_id: Str, role: Role) -> Bool {
  is_allowed(user_id, role, db => db.memberships.remove(("prep", "salma")))
}

test "people join someone else's class by themselves, and only its tutor removes them" {
  expect may_join("omar", ("prep", "omar")) and not may_join("omar", ("deleted", "omar"))
  expect not may_join("tarek", ("prep", "omar")) and not may_join("tarek", ("prep", "tarek"))
  expect may_remove_salma("salma", :student) and may_remove_salma("tarek", :tutor)
  expect not may_remove_salma("tarek", :student) and not may_remove_salma("hoda", :admin)
}

test "a class holds 200" {
  var before = sample_state()
  size = each(199, 200)
  for number in 1..size {
    before.memberships.insert(("prep", "student {number}"), membership)
  }

  expect is_allowed(
    "omar",
    :student,
    db => db.memberships.put(("prep", "omar"), membership),
    before,
  ) == (size == 199)
}

const sums_homework = Homework {
  class_id: "prep",
  exercise_id: "older",
  revision: 1,
  title: "Sums",
  size: 2,
  due: Moment.epoch(),
}

fn may_save(user_id: Str, role: Role, id: Str, assigned: Homework) -> Bool {
  is_allowed(user_id, role, db => db.homework.put(id, assigned))
}

test "only its class's tutor sets or cancels homework, and its only change is to be withdrawn" {
  expect may_save("tarek", :tutor, "new", sums_homework)
  expect not may_save("tarek", :student, "new", sums_homework)
    and not may_save("hoda", :admin, "new", sums_homework)
  expect is_allowed("tarek", :tutor, db => db.homework.remove("sums"))
  expect not is_allowed("hoda", :admin, db => db.homework.remove("sums"))

  withdrawn = Homework { ..sums_homework, is_withdrawn: true }
  expect may_save("eman", :editor, "sums", withdrawn)
  expect not may_save("tarek", :tutor, "sums", withdrawn)
  expect not may_save("tarek", :admin, "sums", Homework { ..withdrawn, size: 3 })

  var before = sample_state()
  before.homework.put("sums", withdrawn)
  expect not is_allowed("tarek", :admin, db => db.homework.put("sums", sums_homework), before)
}

test "homework is set from the published revision" {
  expect not may_save("tarek", :tutor, "new", Homework { ..sums_homework, revision: 2 })
  expect not may_save("tarek", :tutor, "new", Homework { ..sums_homework, exercise_id: "bread" })
}

test "what homework is dealt from is a copy of what was published" {
  var before = sample_state(), short = good_edition()
  _ = short.variants.pop()
  expect not is_allowed("tarek", :tutor, db => db.set_editions.put(("older", 1), short))

  before.set_editions.remove(("older", 1))
  for (revision, edition, is_copy) in [
    (1, good_edition(), true),
    (2, good_edition(), false),
    (1, short, false),
  ] {
    key = (Text("older"), revision)
    expect is_allowed("tarek", :tutor, db => db.set_editions.put(key, edition), before) == is_copy
  }
}

const for_sums = HomeworkNote {
  homework_id: "sums",
  class_id: "prep",
  class_name: "Prep 1",
  due: sums_homework.due,
}

fn sums_round(revision: Int = 1, homework: HomeworkNote = for_sums) -> Round {
  Template { title, topic, language, .. } = sharing
  (exercise_id, started_at) = (Text("older"), Moment.epoch())
  Round { exercise_id, revision, title, topic, language, size: 2, started_at, homework }
}

fn may_do(
  student_id: Str,
  round: Round,
  before: State = sample_state(),
  is_handed_in: Bool = true,
) -> Bool {
  is_allowed(student_id, :student, db => {
    db.rounds.put((student_id, "next"), Private(student_id, round))
    if is_handed_in { db.homework_rounds.put(("sums", student_id), "next") }
  }, before)
}

test "a member has one round for a homework, of the revision that was set" {
  expect may_do("salma", sums_round()) and not may_do("omar", sums_round())
  expect not may_do("salma", sums_round(), is_handed_in: false)
  expect not may_do("salma", Round { ..sums_round(), exercise_id: "bread" })
  expect not may_do("salma", sums_round(1, HomeworkNote {
    ..for_sums,
    due: sums_homework.due + 1h,
  }))

  var (revised, withdrawn, started) = (sample_state(), sample_state(), sample_state())
  revised.editions.put("older", Edition { ..good_edition(), revision: 2 })
  expect may_do("salma", sums_round(1), revised) and not may_do("salma", sums_round(2), revised)
  withdrawn.homework.put("sums", Homework { ..sums_homework, is_withdrawn: true })
  expect not may_do("salma", sums_round(), withdrawn)
  started.homework_rounds.put(("sums", "salma"), "first")
  expect not may_do("salma", sums_round(), started, is_handed_in: each(true, false))
}

test "only a round that was dealt for a homework is handed in, for good" {
  key = (Text("sums"), Text("salma"))
  expect not is_allowed("salma", :admin, db => db.homework_rounds.put(key, "round"))

  var started = sample_state()
  started.homework_rounds.put(key, "first")
  expect not is_allowed("salma", :admin, db => db.homework_rounds.remove(key), started)
}

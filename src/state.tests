// These tests break each rule on purpose. The mutations never do, so nothing else would notice if a
// rule were weakened or removed.
import ../share/recipe { sharing }

fn exercise_by(author_id: Str) -> Exercise {
  Exercise { author_id, template: sharing, status: :submitted, changed_at: Moment.epoch() }
}

// Tarek has submitted an exercise.
fn sample_state() -> State {
  var sample = State {}
  sample.exercises.insert("bread", exercise_by("tarek"))
  sample
}

fn is_allowed(user_id: Str, role: Role, make_edit: fn(edit State)) -> Bool {
  before = sample_state()
  var after = copy before, tx = saved_state.fake_tx(user_id, Moment.epoch(), role.rank())
  make_edit(edit after)
  saved_state.run_rules(before, after, edit tx)
  tx.broken_rule is none
}

test "only an admin can set someone else's name" {
  expect is_allowed("ann", :student, db => db.names.put("ann", "Ann"))
  expect not is_allowed("bo", :editor, db => db.names.put("ann", "Ann"))
  expect is_allowed("bo", :admin, db => db.names.put("ann", "Ann"))
}

test "only its author, who is a tutor, writes or deletes an exercise" {
  expect is_allowed("hany", :tutor, db => db.exercises.put("new", exercise_by("hany")))
  expect not is_allowed("hany", :student, db => db.exercises.put("new", exercise_by("hany")))
  expect not is_allowed("hany", :admin, db => db.exercises.put("new", exercise_by("tarek")))
  expect is_allowed("tarek", :tutor, db => db.exercises.remove("bread"))
  expect not is_allowed("hany", :admin, db => db.exercises.remove("bread"))
  expect not is_allowed("hany", :admin, db => db.exercises.put("bread", retitled(2, :draft)))
}

fn retitled(revision: Int, status: Status) -> Exercise {
  Exercise {
    ..exercise_by("tarek"),
    template: Template { ..sharing, title: "New" },
    revision,
    status,
  }
}

test "a changed exercise is a new revision, and a draft again" {
  expect is_allowed("tarek", :tutor, db => db.exercises.put("bread", retitled(2, :draft)))
  expect not is_allowed("tarek", :tutor, db => db.exercises.put("bread", retitled(1, :draft)))
  expect not is_allowed("tarek", :tutor, db => db.exercises.put("bread", retitled(2, :submitted)))
}

// Who may see and do what. Queries and mutations get their rows from these functions, and don't
// test the user themselves.
import calls
import unicode
import server/backend { User }
import server/private_rows { Private, Reader }
import ./question { Question }
import ./roles { Role }
import ./state { Answer, Class, Exercise, Homework, Round, State, inside }

pub type Ability = write | teach | review | manage_people

// Each role can do all that those below it can.
table least_role(ability: Ability) -> Role {
  :write         => :tutor
  :teach         => :tutor
  :review        => :editor
  :manage_people => :admin
}

pub fn can(user: User, ability: Ability) -> Bool { user.role >= least_role(ability).rank() }

pub fn permit(user: User, ability: Ability) {
  if can(user, ability) { return }
  match ability {
    :write | :teach => fail calls.forbidden("Only tutors can do that. An admin can make you one.")
    :review => fail calls.forbidden("Only editors can do that.")
    :manage_people => fail calls.forbidden("Only admins can do that.")
  }
}

// ## Exercises

pub fn own_exercises(db: State, user: User) -> List<(Text, Exercise)> {
  permit(user, :write)
  db.exercises.all_with_key(it => it.author, user.id).to_list()
}

// Another tutor is told no more than if it didn't exist.
pub fn exercise_to_read(db: State, user: User, id: Str) -> Exercise {
  permit(user, :write)
  if db.exercises.get(id) is some(exercise) and (is_author(user, exercise) or can(user, :review)) {
    return exercise
  }

  fail calls.not_found("That exercise can't be found. It may have been deleted.")
}

pub fn exercise_to_change(db: State, user: User, id: Str) -> Exercise {
  exercise = exercise_to_read(db, user, id)
  if not is_author(user, exercise) {
    fail calls.forbidden("Only its author can change an exercise.")
  }

  exercise
}

pub fn all_exercises(db: State, user: User) -> List<(Text, Exercise)> {
  permit(user, :review)
  db.exercises.all().to_list()
}

pub fn exercise_to_review(db: State, user: User, id: Str) -> Exercise {
  permit(user, :review)
  exercise = exercise_to_read(db, user, id)
  if is_author(user, exercise) {
    fail calls.forbidden("Another editor has to review your own exercise.")
  }

  exercise
}

pub fn exercise_to_withdraw(db: State, user: User, id: Str) -> Exercise {
  permit(user, :review)
  exercise_to_read(db, user, id)
}

pub fn is_author(user: User, exercise: Exercise) -> Bool { exercise.author_id == user.id }

// ## Classes
// No role gives anyone a look at another tutor's.

pub fn own_classes(db: State, user: User) -> List<(Text, Class)> {
  permit(user, :teach)
  db.classes.all_with_key(it => it.tutor, user.id).to_list()
}

// Anyone else is told no more than if it didn't exist.
pub fn own_class(db: State, user: User, id: Str) -> Class {
  claim succeeds == is_tutor_of(db, user, id)
  claim if succeeds { db.classes.row(id) == result }

  permit(user, :teach)
  if db.classes.get(id) is some(class) and class.tutor_id == user.id { return class }
  fail calls.not_found("That class can't be found. It may have been deleted.")
}

pub spec fn is_tutor_of(db: State, user: User, class_id: Str) -> Bool {
  user.role >= Role.tutor.rank() and db.classes.row(class_id)?.tutor_id == user.id
}

fn teaches(db: State, user: User, class_id: Str) -> Bool {
  can(user, :teach) and db.classes.read(class_id, class => class.tutor_id == user.id) == true
}

// Returns the class that has this code, with its id.
pub fn class_to_join(db: State, user: User, code: Str) -> (Text, Class) {
  (id, class) = db.classes.find(it => it.code, unicode.trim(code).upper_ascii())
    else fail calls.not_found("No class has that code. Check it with your tutor.")
  if class.tutor_id == user.id { fail calls.invalid("You can't join your own class.") }
  (id, class)
}

pub fn is_member(db: State, user: User, class_id: Str) -> Bool {
  db.memberships.has((class_id, user.id))
}

pub fn joined_classes(db: State, user: User) -> List<(Text, Class)> {
  db.memberships.all_with_key(it => it.member, user.id).keys().map(((id, _)) => {
    (copy id, db.classes.get(id) else panic("a class's members go with it"))
  })
}

// ## Homework

pub fn own_homework(db: State, user: User, id: Str) -> Homework {
  claim succeeds == (db.homework.row(id) is some(it) and is_tutor_of(db, user, it.class_id))
  claim if succeeds { db.homework.row(id) == result }

  permit(user, :teach)
  if db.homework.get(id) is some(assigned) and teaches(db, user, assigned.class_id) {
    return assigned
  }

  fail no_such_homework()
}

pub fn homework_to_do(db: State, user: User, id: Str) -> (Homework, Class) {
  if db.homework.get(id) is some(assigned)
      and is_member(db, user, assigned.class_id)
      and db.classes.get(assigned.class_id) is some(class) {
    return (assigned, class)
  }

  fail no_such_homework()
}

// Returns none if they haven't started it.
pub fn own_round_id(db: State, user: User, homework_id: Str) -> Text? {
  db.homework_rounds.get((homework_id, user.id))
}

fn no_such_homework() -> calls.CallError {
  calls.not_found("That homework can't be found. It may have been cancelled.")
}

// ## Rounds
// No role gives anyone a look at another person's. The only way to one is `handed_in`.

// Returns none if the row is someone else's.
pub fn own<T>(user: User, stored: Private<T>) -> read T? {
  from stored

  claim (result is not none) == (stored.owner == user.id)

  stored.read(private_rows.read_as(user.id))
}

pub fn own_round(db: State, user: User, id: Str) -> Round {
  if db.rounds.get((user.id, id)) is some(stored) and own(user, stored) is some(round) {
    return round
  }

  fail calls.not_found("That round can't be found.")
}

// The newest come first, each with its id.
pub fn own_rounds(db: State, user: User) -> List<(Text, Round)> {
  db.rounds.all().under(user.id).reversed().keys().map(((_, id)) => (id, own_round(db, user, id)))
}

pub fn own_question(db: State, user: User, round_id: Str, position: Int) -> Question {
  if db.questions.get((round_id, position)) is some(stored) and own(user, stored) is some(dealt) {
    return dealt
  }

  fail calls.not_found("That question can't be found.")
}

pub fn own_answer(db: State, user: User, round_id: Str, position: Int) -> Answer? {
  spec row = db.answers.row((round_id, position))
  claim result == if row?.owner == user.id { inside(row) } else { none }

  stored = try db.answers.get((round_id, position))
  copy own(user, stored)
}

// Leave to read one round, which is a member's homework. Its Reader never leaves this file.
pub check HandedIn { reader: Reader, pub round_id: Text }

pub spec fn HandedIn.student_id(self) -> Text { @reader.owner }

// Returns none unless the user is the tutor of that homework's class, and the student is in the
// class and has started it.
pub fn handed_in(db: State, user: User, homework_id: Str, student_id: Str) -> HandedIn? {
  spec started = db.homework_rounds.row((homework_id, student_id))
  claim (result is not none)
    == (started is not none and may_mark(db, user, homework_id, student_id))
  claim if result is some(work) { work.student_id() == student_id and started == work.round_id }

  class_id = try db.homework.read(homework_id, assigned => copy assigned.class_id)
  if not teaches(db, user, class_id) or not db.memberships.has((class_id, student_id)) {
    return none
  }

  round_id = try db.homework_rounds.get((homework_id, student_id))
  HandedIn { reader: private_rows.read_as(student_id), round_id }
}

pub spec fn may_mark(db: State, user: User, homework_id: Str, student_id: Str) -> Bool {
  db.homework.row(homework_id) is some(assigned)
    and is_tutor_of(db, user, assigned.class_id)
    and db.memberships.row((assigned.class_id, student_id)) is not none
}

pub fn HandedIn.round(self, db: State) -> Round {
  claim inside(db.rounds.row((@student_id(), @round_id))) == result

  @read(db.rounds.get((@reader.owner, @round_id))) else panic("a round is never removed")
}

pub fn HandedIn.question(self, db: State, position: Int) -> Question {
  claim inside(db.questions.row((@round_id, position))) == result

  @read(db.questions.get((@round_id, position))) else panic("a round has all its questions")
}

pub fn HandedIn.answer(self, db: State, position: Int) -> Answer? {
  spec row = db.answers.row((@round_id, position))
  claim result == if row?.owner == @student_id() { inside(row) } else { none }

  @read(db.answers.get((@round_id, position)))
}

fn HandedIn.read<T: Copy>(self, row: Private<T>?) -> T? {
  stored = try row
  copy stored.read(@reader)
}

// Proves that a reply doesn't depend on what its reader may not know. Each proof makes the real
// calls on two copies of the data, which differ only in a secret. Nothing calls this code.
import server/backend { Now, User }
import server/private_rows { Private }
import ../share/template { Template }
import ./access
import ./account
import ./assignments
import ./catalog
import ./classes
import ./exercises
import ./homework
import ./markbook
import ./membership
import ./mistakes
import ./practice
import ./progress
import ./question { Question }
import ./review
import ./roles { Role }
import ./rounds
import ./state { QuestionKey, State, inside }
import ./worksheet { SheetNumber, SheetSize }

// Every query that takes the State, with its arguments. Add a case for each new one.
pub type Query =
  | me
  | offers
  | round(Text)
  | history
  | mine
  | details(Text)
  | to_edit(Text)
  | library
  | sheet(Text, SheetNumber, SheetSize)
  | taught
  | class(Text)
  | invitation(Text)
  | joined
  | homework(Text)
  | unfinished(Now)
  | markbook(Text)
  | members_round(Text, Text)
  | mistakes(Text)

type Reply =
  | profile(account.Profile)
  | offers(List<catalog.Offer>)
  | round(rounds.ShownRound)
  | history(List<progress.RoundScore>)
  | listing(List<exercises.Listed>)
  | details(exercises.Details)
  | template(Template)
  | sheet(worksheet.Sheet)
  | taught(List<classes.Taught>)
  | class(classes.Register)
  | invitation(membership.Invitation)
  | joined(List<membership.Joined>)
  | homework(List<homework.Listed>)
  | unfinished(List<assignments.ToDo>)
  | markbook(markbook.Markbook)
  | members_round(markbook.MembersRound)
  | mistakes(mistakes.Report)

fn reply_to(db: State, user: User, asked: Query) -> Reply {
  match asked {
    :me => Reply.profile(account.me(user, db))
    :offers => :offers(catalog.offers(user, db))
    :round(id) => :round(practice.round(user, db, id))
    :history => :history(progress.history(user, db))
    :mine => :listing(exercises.mine(user, db))
    :details(id) => :details(exercises.details(user, db, id))
    :to_edit(id) => :template(exercises.to_edit(user, db, id))
    :library => :listing(review.library(user, db))
    :sheet(id, number, size) => :sheet(worksheet.sheet(user, db, id, number, size))
    :taught => :taught(classes.taught(user, db))
    :class(id) => :class(classes.register(user, db, id))
    :invitation(code) => :invitation(membership.invitation(user, db, code))
    :joined => :joined(membership.joined(user, db))
    :homework(id) => :homework(homework.of_class(user, db, id))
    :unfinished(now) => :unfinished(assignments.unfinished(user, db, now))
    :markbook(id) => :markbook(markbook.of_class(user, db, id))
    :members_round(id, member_id) => :members_round(markbook.round(user, db, id, member_id))
    :mistakes(id) => :mistakes(mistakes.in_homework(user, db, id))
  }
}

// A refusal can give a secret away too.
type Outcome<T, E> = replied(T) | refused(E)

fn outcome<T, E>(call: fn() -> T fails E) -> Outcome<T, E> {
  :replied(call() catch refusal { return :refused(refusal) })
}

// Swaps one of the student's unanswered questions for any other that reads the same. That may have
// another right choice, and other feedback.
fn with_lookalike(db: State, student: User, key: QuestionKey, other: Question) -> State? {
  claim if result is some(changed) { differ_only_in_secrets(db, changed) }

  dealt = access.own_question(db, student, key.0, key.1) catch _ { return none }
  if db.answers.has(key) or dealt.wording != other.wording { return none }
  if dealt.choices.map(it => it.label) != other.choices.map(it => it.label) { return none }
  var changed = copy db
  changed.questions.put(key, Private(student.id, other))
  changed
}

// No query tells which choice is right in a question that hasn't been answered, whether the user
// is its student, their tutor or anyone else.
pub fn no_query_tells_the_answer(
  db: State,
  student: User,
  user: User,
  key: QuestionKey,
  other: Question,
  asked: Query,
) -> ProofOnly<Bool> fails nothing {
  claim result

  changed = with_lookalike(db, student, key, other) else return proof_only(true)
  same_reply(db, changed, user, asked)
}

// Nor does sending an answer, unless it's accepted as the answer to that very question. The refusal
// is the same, and so is each query afterward.
pub fn no_other_answer_tells_it(
  db: State,
  user: User,
  key: QuestionKey,
  other: Question,
  sent: QuestionKey,
  picked: Size,
  at: Moment,
  asked: Query,
) -> ProofOnly<Bool> fails nothing {
  claim result

  var one = copy db, changed = with_lookalike(db, user, key, other) else return proof_only(true)

  // allow(lost-edit): This is a dry run.
  first = outcome(() => rounds.save_answer(user, edit one, sent.0, sent.1, picked, at))

  // allow(lost-edit): So is this.
  second = outcome(() => rounds.save_answer(user, edit changed, sent.0, sent.1, picked, at))
  if one.answers.has(key) {
    return proof_only(sent == key and first is :replied(_) and second is :replied(_))
  }

  is_hidden = same_reply(one, changed, user, asked)
  proof_only(identical(first, second) and is_hidden)
}

// A student or a tutor can't tell what's in someone else's exercise, or whether there is one. This
// leaves out a tutor's own list, which walks an index and has a claim of its own.
pub fn no_query_shows_anothers_exercise(
  edit db: State,
  user: User,
  id: Text,
  asked: Query,
) -> ProofOnly<Bool> fails nothing {
  claim result

  is_tutor = user.role >= Role.tutor.rank()
  if user.role >= Role.editor.rank()
      or (is_tutor and (asked is :mine or db.exercises.get(id)?.author_id == user.id)) {
    return proof_only(true)
  }

  before = copy db
  db.exercises.remove(id)
  if asked is :round(round_id) { _ = same_round(before, db, user, round_id) }
  if asked is :history { _ = same_history(before, db, user) }
  if asked is :members_round(homework_id, member_id) {
    _ = same_members_round(before, db, user, homework_id, member_id)
  }

  if asked is :mistakes(homework_id) { _ = same_mistakes(before, db, user, homework_id) }
  first = outcome(() => reply_to(before, user, asked))
  second = outcome(() => reply_to(db, user, asked))
  proof_only(identical(first, second))
}

// ## Steps of those proofs

fn same_reply(db: State, changed: State, user: User, asked: Query) -> ProofOnly<Bool>
    fails nothing {
  proved require differ_only_in_secrets(db, changed)
  claim result

  if asked is :round(id) { _ = same_round(db, changed, user, id) }
  if asked is :history { _ = same_history(db, changed, user) }
  if asked is :members_round(id, member_id) {
    _ = same_members_round(db, changed, user, id, member_id)
  }

  if asked is :mistakes(id) { _ = same_mistakes(db, changed, user, id) }
  first = outcome(() => reply_to(db, user, asked))
  second = outcome(() => reply_to(changed, user, asked))
  proof_only(identical(first, second))
}

spec fn differ_only_in_secrets(db: State, changed: State) -> Bool {
  identical(changed, State { ..db, questions: changed.questions }) and look_alike(db, changed)
}

// Their rounds are the same, apart from what's hidden in the questions that haven't been answered.
spec fn look_alike(db: State, changed: State) -> Bool {
  identical(changed, State { ..db, exercises: changed.exercises, questions: changed.questions })
    and every key: QuestionKey {
      (one, other) = (db.questions.row(key), changed.questions.row(key))
      identical(one, other) or (db.answers.row(key) is none and read_the_same(one, other))
    }
}

spec fn read_the_same(one: Private<Question>?, other: Private<Question>?) -> Bool {
  one?.owner == other?.owner
    and inside(one) is some(first)
    and inside(other) is some(second)
    and first.wording == second.wording
    and first.choices.map(it => it.label) == second.choices.map(it => it.label)
}

fn same_round(db: State, changed: State, user: User, id: Text) -> ProofOnly<Bool> fails nothing {
  proved require look_alike(db, changed)
  claim result

  first = outcome(() => practice.round(user, db, id))
  second = outcome(() => practice.round(user, changed, id))
  prove (first is :replied(_)) == (second is :replied(_))
  prove if first is :refused(one) and second is :refused(other) { identical(one, other) }
  prove if first is :replied(one) and second is :replied(other) {
    one.questions.size == other.questions.size
      and every at in 0..one.questions.size { one.questions[at] == other.questions[at] }
  }

  proof_only(identical(first, second))
}

fn same_history(db: State, changed: State, user: User) -> ProofOnly<Bool> fails nothing {
  proved require look_alike(db, changed)
  claim result

  first = outcome(() => progress.history(user, db))
  second = outcome(() => progress.history(user, changed))
  proof_only(identical(first, second))
}

fn same_members_round(
  db: State,
  changed: State,
  user: User,
  id: Text,
  member_id: Text,
) -> ProofOnly<Bool> fails nothing {
  proved require look_alike(db, changed)
  claim result

  first = outcome(() => markbook.round(user, db, id, member_id))
  second = outcome(() => markbook.round(user, changed, id, member_id))
  prove (first is :replied(_)) == (second is :replied(_))
  prove if first is :replied(one) and second is :replied(other) {
    one.round.questions.size == other.round.questions.size
      and every at in 0..one.round.questions.size {
        one.round.questions[at] == other.round.questions[at]
      }
  }

  proof_only(identical(first, second))
}

fn same_mistakes(db: State, changed: State, user: User, id: Text) -> ProofOnly<Bool> fails nothing {
  proved require look_alike(db, changed)
  claim result

  first = outcome(() => mistakes.in_homework(user, db, id))
  second = outcome(() => mistakes.in_homework(user, changed, id))
  prove (first is :replied(_)) == (second is :replied(_))
  prove if first is :replied(one) and second is :replied(other) {
    one.mistakes.size == other.mistakes.size
      and every at in 0..one.mistakes.size { one.mistakes[at] == other.mistakes[at] }
  }

  proof_only(identical(first, second))
}

// Dealing a round, showing it and marking its answers. These are the same for practice and for
// homework, and the markbook shows a round just as its student sees it.
import calls
import json { Json }
import server/backend { Tx, User }
import server/private_rows { Private }
import ../share/marks { Marking, ShownQuestion }
import ../share/recipe
import ../share/template { Language }
import ./access
import ./question { Question, the_answer }
import ./state { Answer, Edition, HomeworkNote, QuestionKey, Round, State, inside }

// ## Dealing

// It asks for up to `size` of the edition's questions.
pub data Deal {
  exercise_id: Text,
  edition: Edition,
  size: Size,
  seed: Int,
  homework: HomeworkNote? = none,
}

// Returns the id of the user's new round.
pub fn add(user: User, edit db: State, edit tx: Tx, deal: Deal) -> Text {
  Deal { exercise_id, edition, size, seed, homework } = deal
  (id, questions) = (tx.new_id(), question.deal(edition.recipe(), edition.variants, size, seed))
  db.rounds.insert((user.id, id), Private(user.id, Round {
    exercise_id,
    revision: edition.revision,
    title: edition.template.title,
    topic: edition.template.topic,
    language: edition.template.language,
    size: questions.size,
    started_at: tx.now,
    homework,
  }))

  for position, dealt in questions {
    invariant every key: QuestionKey {
      (was, now) = ((old db).questions.row(key), db.questions.row(key))
      identical(was, now)
        or (was is none
          and key.0 == id
          and now?.owner == user.id
          and inside(now) is some(added)
          and questions.get(key.1) == added)
    }

    db.questions.insert((id, position), Private(user.id, dealt))
  }

  id
}

// ## Showing

// What has become of a round's exercise since it was dealt.
pub type Since = unchanged | revised | withdrawn

pub data ShownHomework { class_name: Text, due: Moment }

pub data ShownRound {
  exercise_id: Text,
  title: Text,
  language: Language,
  since: Since,
  homework: ShownHomework?,
  questions: List<ShownQuestion>,
}

// Replies keep the name that pages already read.
pub ShownRound is Json { homework as "assignment" }

pub fn shown_round(
  db: State,
  student_id: Str,
  saved: Round,
  take questions: List<ShownQuestion>,
) -> ShownRound {
  ShownRound {
    exercise_id: saved.exercise_id,
    title: saved.title,
    language: saved.language,
    since: since(db, saved),
    homework: homework_of(db, student_id, saved),
    questions,
  }
}

pub fn since(db: State, dealt: Round) -> Since {
  revision = db.editions.read(dealt.exercise_id, edition => edition.revision) else return :withdrawn
  if revision == dealt.revision { :unchanged } else { :revised }
}

// Someone who has left a class isn't told its later names.
pub fn homework_of(db: State, student_id: Str, dealt: Round) -> ShownHomework? {
  HomeworkNote { class_id, class_name, due, .. } = try dealt.homework
  if db.memberships.has((class_id, student_id)) and db.classes.get(class_id) is some(class) {
    return ShownHomework { class_name: class.name, due }
  }

  ShownHomework { class_name, due }
}

pub fn shown(dealt: Question, given: Answer?) -> ShownQuestion {
  claim is_sent_as(result, dealt, given)

  ShownQuestion {
    wording: dealt.wording,
    choices: dealt.labels(),
    marking: given.map(it => marking(dealt, it.picked, it.is_late)),
  }
}

fn marking(dealt: Question, picked: Int, is_late: Bool) -> Marking {
  claim result.picked == picked and result.is_late == is_late and is_marking_of(result, dealt)

  right = dealt.right_position()
  Marking {
    picked,
    right,
    feedback: dealt.choices[picked].feedback,
    solution: dealt.solution,
    is_late,
  }
}

// The student sees the saved question, with its choices in the saved order. Once they've answered,
// they see what they picked, its feedback, and the only choice that's right.
pub spec fn is_sent_as(sent: ShownQuestion, dealt: Question, given: Answer?) -> Bool {
  sent.wording == dealt.wording
    and sent.choices == dealt.choices.map(choice => choice.label)
    and match (sent.marking, given) {
      (none, none) => true
      (some(mark), some(saved)) =>
        mark.picked == saved.picked and mark.is_late == saved.is_late and is_marking_of(mark, dealt)
      else => false
    }
}

spec fn is_marking_of(mark: Marking, dealt: Question) -> Bool {
  dealt.choices.get(mark.picked)?.feedback == mark.feedback
    and mark.solution == dealt.solution
    and dealt.choices.find_where(choice => choice.source == the_answer) == mark.right
    and if dealt.has_one_right_choice() {
      every position, choice in dealt.choices {
        (position == mark.right) == (choice.source == the_answer)
      }
    }
}

// ## Answering

// This reads the student's own copy of the question, and never the exercise.
pub fn save_answer(
  user: User,
  edit db: State,
  round_id: Text,
  position: Int,
  picked: Size,
  received_at: Moment,
) {
  // It's accepted just when it's the student's first pick of one of their own question's choices.
  spec asked = (old db).questions.row((round_id, position))
  claim succeeds
    == ((old db).rounds.row((user.id, round_id))?.owner == user.id
      and asked?.owner == user.id
      and inside(asked) is some(open)
      and picked < open.choices.size
      and (old db).answers.row((round_id, position)) is none)
  claim if succeeds {
    inside(db.answers.row((round_id, position)))?.picked == picked
  }

  // It's late just when it's for homework, and came after the due time.
  spec due = inside((old db).rounds.row((user.id, round_id)))?.homework?.due
  claim if succeeds {
    inside(db.answers.row((round_id, position)))?.is_late
      == (due is some(time) and time < received_at)
  }

  Round { exercise_id, revision, homework, .. } = access.own_round(db, user, round_id)
  dealt = access.own_question(db, user, round_id, position)
  choice = dealt.choices.get(picked) else fail calls.invalid("That isn't one of the choices.")
  if db.answers.has((round_id, position)) {
    fail calls.invalid("You've already answered that question, and your first answer stands.")
  }

  is_late = homework is some(it) and received_at > it.due
  given = Answer { picked, source: choice.source, exercise_id, revision, is_late }
  db.answers.insert((round_id, position), Private(user.id, given))
}

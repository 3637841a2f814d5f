// What the server saves, and the rules that it follows. Rows are held in memory, and each change is
// synced to a log on disk before the reply is sent.
import server/members
import server/private_rows { Private }
import server/saved_state
import server/store
import ../share/checker { Variant }
import ../share/recipe { Recipe }
import ../share/template { Language, Template, Topic }
import ./question { Question, Source }
import ./roles { Role }
import ./state_rules

// A form shows the message that follows each `where`.
pub type UserName = Text
  where not it.is_blank() and it.char_count() <= 100, "Enter a name of up to 100 characters."

// Where an exercise's latest revision stands. An earlier one may be published meanwhile.
pub type Status = draft | submitted | returned | published

pub type RemarkText = Text
  where not it.is_blank() and it.char_count() <= 500, "Give the reason, in up to 500 characters."

// Why an editor sent an exercise back or withdrew it. It stays until the exercise is published.
pub data Remark { editor_id: Text, text: RemarkText }

// `revision` goes up by one each time that the template changes.
pub data Exercise {
  author_id: Text,
  template: Template,
  revision: Int = 1,
  status: Status = :draft,
  changed_at: Moment,
  remark: Remark? = none,
}

pub data ExerciseIndexes { author: store.Index<Text> }

pub ExerciseIndexes is store.Indexes<Text, Exercise> {
  fn add_keys(edit self, _id: Text, exercise: Exercise) { @author.add(exercise.author_id) }
}

// What students are dealt questions from. It has its own copy of the template, so its tutor can
// revise the exercise meanwhile.
pub data Edition {
  revision: Int,
  template: Template,
  variants: List<Variant>,
  author_id: Text,
  editor_id: Text,
  published_at: Moment,

  // This is false for a set that was published while all exercises shared their worksheets' keys.
  has_own_keys: Bool = false,
}

pub fn Edition.recipe(self) -> Recipe {
  :ready(made) = recipe.read(@template) else panic("a published template has no problems")
  made
}

// What a round keeps of the homework that it's for, since that may be cancelled.
pub data HomeworkNote { homework_id: Text, class_id: Text, class_name: Text, due: Moment }

// A student's turn at one exercise. It's practice if it has no `homework`.
pub data Round {
  exercise_id: Text,
  revision: Int,
  title: Text,
  topic: Topic,
  language: Language,
  size: Size,
  started_at: Moment,
  homework: HomeworkNote? = none,
}

pub Round is store.Row { homework as "assignment" }

// A student's id, and the id of one of their rounds.
pub type RoundKey = (Text, Text)

// A round's id, and a question's position in it.
pub type QuestionKey = (Text, Int)

// `picked` is the position of the student's choice, and `source` is the mark that it got.
pub data Answer {
  picked: Size,
  source: Source,
  exercise_id: Text,
  revision: Int,
  is_late: Bool = false,
}

// This lets a tutor count how often each choice is picked, without reading anyone's answers.
pub data AnswerIndexes { choice: store.Index<(Text, Int, Int)> }

pub AnswerIndexes is store.Indexes<QuestionKey, Private<Answer>> {
  fn add_keys(edit self, _key: QuestionKey, stored: Private<Answer>) {
    answer = stored.read_for_index(@choice)
    @choice.add((answer.exercise_id, answer.revision, answer.source))
  }
}

pub type ClassName = Text
  where not it.is_blank() and it.char_count() <= 100, "Enter a name of up to 100 characters."

// People join by `code`, which is in capitals.
pub data Class { tutor_id: Text, name: ClassName, code: Text }

pub data ClassIndexes { tutor: store.Index<Text>, code: store.Index<Text> }

pub ClassIndexes is store.Indexes<Text, Class> {
  fn add_keys(edit self, _id: Text, class: Class) {
    @tutor.add(class.tutor_id)
    @code.add_unique(class.code)
  }
}

pub const max_members = 200

// A class's id, and a member's.
pub type MemberKey = (Text, Text)

pub data Membership { joined_at: Moment }

pub data MembershipIndexes { member: store.Index<Text> }

pub MembershipIndexes is store.Indexes<MemberKey, Membership> {
  fn add_keys(edit self, key: MemberKey, _membership: Membership) { @member.add(key.1) }
}

pub type HomeworkSize = Int where 1 <= it <= 30, "Choose from 1 to 30 questions."

// Cancelling it removes the row. `is_withdrawn` stays true if its exercise is published again.
pub data Homework {
  class_id: Text,
  exercise_id: Text,
  revision: Int,
  title: Text,
  size: HomeworkSize,
  due: Moment,
  is_withdrawn: Bool = false,
}

// A homework's id, and the id of a student who has started it.
pub type WorkKey = (Text, Text)

// An exercise's id, and one of its revisions.
pub type EditionKey = (Text, Int)

pub data HomeworkIndexes {
  class: store.Index<Text>,
  exercise: store.Index<Text>,
  open_edition: store.Index<EditionKey>,
}

pub HomeworkIndexes is store.Indexes<Text, Homework> {
  fn add_keys(edit self, _id: Text, assigned: Homework) {
    @class.add(assigned.class_id)
    @exercise.add(assigned.exercise_id)
    if not assigned.is_withdrawn { @open_edition.add((assigned.exercise_id, assigned.revision)) }
  }
}

// A claim may look inside anyone's row, since it never runs.
pub spec fn inside<T: Copy>(row: Private<T>?) -> T? {
  stored = try row
  stored.read(private_rows.read_as(stored.owner))
}

pub type State {
  // By user id. Show these to others, and not email addresses.
  pub names: store.Table<Text, UserName> = store.Table(),
  pub exercises: store.Table<Text, Exercise, store.InMemory, ExerciseIndexes> = store.Table(),
  pub editions: store.Table<Text, Edition> = store.Table(),  // by exercise id

  // These belong to their student.
  pub rounds: store.Table<RoundKey, Private<Round>> = store.Table(),
  pub questions: store.Table<QuestionKey, Private<Question>> = store.Table(),
  pub answers: store.Table<QuestionKey, Private<Answer>, store.InMemory, AnswerIndexes> =
    store.Table(),

  pub classes: store.Table<Text, Class, store.InMemory, ClassIndexes> = store.Table(),
  pub memberships: store.Table<MemberKey, Membership, store.InMemory, MembershipIndexes> =
    store.Table(),
  pub homework: store.Table<Text, Homework, store.InMemory, HomeworkIndexes> = store.Table(),

  // What homework is dealt from, since a newer revision takes the place of the one in `editions`.
  pub set_editions: store.Table<EditionKey, Edition> = store.Table(),

  // The id of each round that's for homework.
  pub homework_rounds: store.Table<WorkKey, Text> = store.Table(),
}

pub State is store.Tables

// Each question has one right choice. Each answer is to one of its student's own questions, and has
// the mark of the choice that it picked.
pub spec fn State.has_true_marks(self) -> Bool {
  every key: QuestionKey { is_marked_truly(@questions.row(key), @answers.row(key)) }
}

spec fn is_marked_truly(asked: Private<Question>?, given: Private<Answer>?) -> Bool {
  dealt = inside(asked) else return given is none
  dealt.has_one_right_choice()
    and if inside(given) is some(answer) {
      given?.owner == asked?.owner and dealt.choices.get(answer.picked)?.source == answer.source
    }
}

pub proof fn a_new_state_has_true_marks() { claim State {}.has_true_marks() }

// Each homework round is the one that `homework_rounds` has for its homework and its student, so no
// student has two.
pub spec fn State.has_one_round_each(self) -> Bool {
  every key: RoundKey {
    (student_id, round_id) = key
    if inside(@rounds.row(key))?.homework is some(note) {
      @homework_rounds.row((note.homework_id, student_id)) == round_id
    }
  }
}

pub proof fn a_new_state_has_one_round_each() { claim State {}.has_one_round_each() }

pub const database = saved_state.Database<State>.new()

// Users sign in with an email address that they've shown is theirs. Their session is in a cookie.
pub const store_options: saved_state.Options = saved_state.Options {
  members: members.Options {
    token_transport: :cookie,
    names: :confirmed_emails,
    // So that an admin who leaves can be removed by another.
    top_role: Role.admin.rank(),
  },
}

pub State is saved_state.Stored {
  keeps_members = true
  keeps_jobs = true
  staff_role = Role.admin.rank()  // The lowest rank for an export that takes `Staff`.

  // This runs after every change, whichever mutation, job or sign-up made it. If a rule is broken,
  // nothing is saved.
  fn rules(before: State, after: State, edit tx: saved_state.Tx) {
    // A new table won't compile until it's listed here. Give it a rule, or write `name: _`.
    State {
      names,
      exercises: _,
      editions: _,
      rounds,
      questions: _,
      answers,
      classes: _,
      memberships: _,
      homework: _,
      set_editions: _,
      homework_rounds,
    } = after

    only_own_name = names.all_changes(before.names, (member_id, _, _) => member_id == tx.user_id)
    tx.guard_rule(
      "only an admin can set someone else's name",
      only_own_name or tx.role >= Role.admin.rank(),
    )

    state_rules.for_writing(before, after, edit tx)
    state_rules.for_publishing(before, after, edit tx)
    state_rules.for_practice(before, after, edit tx)
    state_rules.for_classes(before, after, edit tx)
    state_rules.for_homework(before, after, edit tx)

    // These look inside private rows, so they can't be in a function that a query could call.
    of_published = rounds.all_changes(before.rounds, (_, _, now) => {
      stored = now else return true
      stored.read(private_rows.read_as(stored.owner)) is some(round)
        and (round.homework is not none
          or before.editions.read(round.exercise_id, edition => edition.revision) == round.revision)
    })

    kept_of_published =
      tx.keeps_rule("a practice round is of the revision that's published", of_published)
    proved require kept_of_published

    as_set = rounds.all_changes(before.rounds, (key, _, now) => {
      stored = now else return true
      stored.read(private_rows.read_as(stored.owner)) is some(round)
        and state_rules.is_started_as_set(before, after, key, round)
    })

    kept_as_set =
      tx.keeps_rule("a member has one round for a homework, of the revision that was set", as_set)
    proved require kept_as_set

    // A tutor can read whatever round one of these rows names.
    only_homework = homework_rounds.all_changes(before.homework_rounds, (key, was, now) => {
      (homework_id, student_id) = key
      (none, some(round_id)) = (was, now) else return false
      rounds.get((student_id, round_id)) is some(stored)
        and stored.read(private_rows.read_as(student_id)) is some(round)
        and round.homework?.homework_id == homework_id
    })

    kept_only_homework = tx.keeps_rule(
      "only a round that was dealt for a homework is handed in, for good",
      only_homework,
    )
    proved require kept_only_homework

    marked_as_shown = answers.all_changes(before.answers, (key, _, now) => {
      stored = now else return true
      reader = private_rows.read_as(stored.owner)
      before.questions.get(key) is some(dealt)
        and dealt.read(reader) is some(shown)
        and stored.read(reader) is some(answer)
        and shown.choices.get(answer.picked)?.source == answer.source
    })

    kept_marked_as_shown =
      tx.keeps_rule("an answer is marked against the question that was shown", marked_as_shown)
    proved require kept_marked_as_shown

    if not tx.skips_proof {
      // This has no guard, since that could write out 10,000 questions to find each one.
      proved require state_rules.deals_what_is_published(before, after)

      // The rules above are about one change. Together they keep these true of all the rows.
      proved require if before.has_true_marks() { after.has_true_marks() }
      proved require if before.has_one_round_each() { after.has_one_round_each() }
    }
  }
}

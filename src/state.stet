// What the server saves, and the rules that it follows. Rows are held in memory, and each change is
// synced to a log on disk before the reply is sent.
import server/members
import server/private_rows { Private }
import server/saved_state
import server/store
import ../share/checker { Variant }
import ../share/recipe { Recipe }
import ../share/template { Language, Template, Topic }
import ./question { Question, Source }
import ./roles { Role }

// A form shows the message that follows each `where`.
pub type UserName = Text
  where not it.is_blank() and it.char_count() <= 100, "Enter a name of up to 100 characters."

// Where an exercise's latest revision stands. An earlier one may be published meanwhile.
pub type Status = draft | submitted | returned | published

pub type RemarkText = Text
  where not it.is_blank() and it.char_count() <= 500, "Give the reason, in up to 500 characters."

// Why an editor sent an exercise back or withdrew it. It stays until the exercise is published.
pub data Remark { editor_id: Text, text: RemarkText }

// `revision` goes up by one each time that the template changes.
pub data Exercise {
  author_id: Text,
  template: Template,
  revision: Int = 1,
  status: Status = :draft,
  changed_at: Moment,
  remark: Remark? = none,
}

pub data ExerciseIndexes { author: store.Index<Text> }

pub ExerciseIndexes is store.Indexes<Text, Exercise> {
  fn add_keys(edit self, _id: Text, exercise: Exercise) { @author.add(exercise.author_id) }
}

// What students are dealt questions from. It has its own copy of the template, so its tutor can
// revise the exercise meanwhile.
pub data Edition {
  revision: Int,
  template: Template,
  variants: List<Variant>,
  author_id: Text,
  editor_id: Text,
  published_at: Moment,
}

pub fn Edition.recipe(self) -> Recipe {
  :ready(made) = recipe.read(@template) else panic("a published template has no problems")
  made
}

// A student's turn at one exercise.
pub data Round {
  exercise_id: Text,
  revision: Int,
  title: Text,
  topic: Topic,
  language: Language,
  size: Size,
  started_at: Moment,
}

// A round's id, and a question's position in it.
pub type QuestionKey = (Text, Int)

// `picked` is the position of the student's choice, and `source` is the mark that it got.
pub data Answer { picked: Size, source: Source, exercise_id: Text, revision: Int }

// This lets a tutor count how often each choice is picked, without reading anyone's answers.
pub data AnswerIndexes { choice: store.Index<(Text, Int, Int)> }

pub AnswerIndexes is store.Indexes<QuestionKey, Private<Answer>> {
  fn add_keys(edit self, _key: QuestionKey, stored: Private<Answer>) {
    answer = stored.read_for_index(@choice)
    @choice.add((answer.exercise_id, answer.revision, answer.source))
  }
}

pub type State {
  // By user id. Show these to others, and not email addresses.
  pub names: store.Table<Text, UserName> = store.Table(),
  pub exercises: store.Table<Text, Exercise, store.InMemory, ExerciseIndexes> = store.Table(),
  pub editions: store.Table<Text, Edition> = store.Table(),  // by exercise id

  // These belong to their student. A round's key is the student's id and its own.
  pub rounds: store.Table<(Text, Text), Private<Round>> = store.Table(),
  pub questions: store.Table<QuestionKey, Private<Question>> = store.Table(),
  pub answers: store.Table<QuestionKey, Private<Answer>, store.InMemory, AnswerIndexes> =
    store.Table(),
}

pub State is store.Tables

pub const database = saved_state.Database<State>.new()

// Users sign in with an email address that they've shown is theirs. Their session is in a cookie.
pub const store_options: saved_state.Options = saved_state.Options {
  members: members.Options {
    token_transport: :cookie,
    names: :confirmed_emails,
    // So that an admin who leaves can be removed by another.
    top_role: Role.admin.rank(),
  },
}

pub State is saved_state.Stored {
  keeps_members = true
  keeps_jobs = true
  staff_role = Role.admin.rank()  // The lowest rank for an export that takes `Staff`.

  // This runs after every change, whichever mutation, job or sign-up made it. If a rule is broken,
  // nothing is saved.
  fn rules(before: State, after: State, edit tx: saved_state.Tx) {
    // A new table won't compile until it's listed here. Give it a rule, or write `name: _`.
    State { names, exercises, editions, rounds, questions, answers } = after

    only_own_name = names.all_changes(before.names, (member_id, _, _) => member_id == tx.user_id)
    tx.guard_rule(
      "only an admin can set someone else's name",
      only_own_name or tx.role >= Role.admin.rank(),
    )

    only_authors = exercises.all_changes(before.exercises, (_, was, now) => {
      is_authors_change(was, now, tx.user_id, tx.role) or is_same_work(was, now)
    })

    kept_only_authors =
      tx.keeps_rule("only its author, who is a tutor, writes or deletes an exercise", only_authors)
    proved require kept_only_authors

    counts_revisions = exercises.all_changes(before.exercises, (_, was, now) => {
      (some(earlier), some(later)) = (was, now) else return true
      is_same_work(was, now) or (later.revision > earlier.revision and later.status is :draft)
    })

    kept_counts_revisions =
      tx.keeps_rule("a changed exercise is a new revision, and a draft again", counts_revisions)
    proved require kept_counts_revisions

    only_editors = editions.all_changes(before.editions, (_, _, now) => {
      tx.role >= Role.editor.rank() and now?.author_id != tx.user_id
    })

    kept_only_editors = tx.keeps_rule(
      "only an editor publishes or withdraws, and nobody publishes their own",
      only_editors,
    )
    proved require kept_only_editors

    as_submitted = editions.all_changes(before.editions, (id, _, now) => {
      edition = now else return true
      before.exercises.get(id) is some(exercise) and is_as_submitted(edition, exercise)
    })

    kept_as_submitted =
      tx.keeps_rule("what's published is the revision that was submitted", as_submitted)
    proved require kept_as_submitted

    // With the claim on `usable_set`, this means that no published question divides by zero or has
    // two equal choices.
    only_usable = editions.all_changes(before.editions, (_, _, now) => {
      edition = now else return true
      not edition.variants.is_empty() and edition.variants == checker.usable_set(edition.template)
    })

    kept_only_usable =
      tx.keeps_rule("the published questions are exactly the usable ones", only_usable)
    proved require kept_only_usable

    is_fixed = rounds.all_old_rows(before.rounds, _ => false)
      and questions.all_old_rows(before.questions, _ => false)
      and answers.all_old_rows(before.answers, _ => false)
    kept_is_fixed = tx.keeps_rule("a round, its questions and their answers never change", is_fixed)
    proved require kept_is_fixed

    own_work = rounds.all_new_values(before.rounds, row => row.owner, id => id == tx.user_id)
      and questions.all_new_values(before.questions, row => row.owner, id => id == tx.user_id)
      and answers.all_new_values(before.answers, row => row.owner, id => id == tx.user_id)
    kept_own_work = tx.keeps_rule("nobody practices in someone else's name", own_work)
    proved require kept_own_work

    marked_as_shown = answers.all_changes(before.answers, (key, _, now) => {
      stored = now else return true
      reader = private_rows.read_as(stored.owner)
      before.questions.get(key) is some(dealt)
        and dealt.read(reader) is some(shown)
        and stored.read(reader) is some(answer)
        and shown.choices.get(answer.picked)?.source == answer.source
    })

    kept_marked_as_shown =
      tx.keeps_rule("an answer is marked against the question that was shown", marked_as_shown)
    proved require kept_marked_as_shown
  }
}

fn is_authors_change(was: Exercise?, now: Exercise?, user_id: Str, rank: Int) -> Bool {
  rank >= Role.tutor.rank()
    and (was is none or was?.author_id == user_id)
    and (now is none or now?.author_id == user_id)
}

fn is_as_submitted(edition: Edition, exercise: Exercise) -> Bool {
  exercise.status is :submitted
    and edition.author_id == exercise.author_id
    and edition.revision == exercise.revision
    and edition.template == exercise.template
}

fn is_same_work(was: Exercise?, now: Exercise?) -> Bool {
  (some(earlier), some(later)) = (was, now) else return false
  earlier.author_id == later.author_id
    and earlier.revision == later.revision
    and earlier.template == later.template
}

// One exercise, for its tutor or an editor: where it stands, and what its check found.
import messages
import widgets/tabs
import ../../share/checker { Trial }
import ../../share/recipe
import ../../src/exercises { Details }
import ./author_actions { AuthorActions }
import ./check_report { CheckReport, ProblemList }
import ./labels
import ./layout { Shell }
import ./publication { Publication }
import ./review_actions { ReviewActions }
import ./student_results { StudentResults }
import ./template_sheet { TemplateSheet }
import ./trial_table { TrialTable }

table Tab      | title: Say {
  report       | :report
  source       | :source
  combinations | :combinations
  results      | :results
}

view ExerciseScreen(id: Text, edit tab: Tab = :report) at "/exercises/{id}" in Shell {
  live exercise = await Server.exercises.details(id)
  live reading = recipe.read(@exercise.template)
  live trials: List<Trial> = if @reading is :ready(made) { checker.try_all(made) } else { [] }
  live usable = @trials.count(trial => trial.flaw is none)

  task live { await Server.follow_changes() }

  <title>{@exercise.template.title}</title>
  <header>
    <Heading exercise={@exercise}/>
    <div class="row">
      if @exercise.is_mine {
        <AuthorActions exercise={@exercise} has_usable={@usable > 0}/>
      } else if @exercise.is_editor {
        <ReviewActions exercise={@exercise} usable={@usable}/>
      }
    </div>
  </header>
  if @exercise.note is some(note) {
    <p class="note alert warning">
      <span><strong>{say(:note_from(note.editor))}</strong>" "<bdi>{note.text}</bdi></span>
    </p>
  }
  if @exercise.published is some(published) {
    <Publication exercise={@exercise} published={published}/>
  }

  <tabs.Tabs
    id="exercise"
    aria-label={@exercise.template.title}
    items={Tab.all}
    selected={@tab}
    on.select={@tab = value}
  >
    view label(item) { {say(item.title)} }
  </tabs.Tabs>
  <tabs.Panel id="exercise">
    match (@tab, @reading) {
      (:source, _) => <TemplateSheet source={@exercise.template}/>
      (:results, _) => if @exercise.published is some(published) {
        <StudentResults published={published}/>
      } else {
        <p class="empty">{say(:not_published)}</p>
      }
      (_, :faulty(problems)) => <ProblemList problems={problems}/>
      (:report, :ready(made)) => <CheckReport made={made} trials={@trials}/>
      (:combinations, :ready(made)) => <TrialTable made={made} trials={@trials}/>
    }
  </tabs.Panel>
}

view Heading(exercise: Details) {
  <hgroup>
    <h1><bdi>{exercise.template.title}</bdi></h1>
    <p class="standing row">
      <labels.StatusMark of={exercise.status}/>
      <span>{say(:byline(exercise.version.revision, exercise.author))}</span>
      <labels.TopicBadge of={exercise.template.topic}/>
    </p>
  </hgroup>
}

table Say                             | text: Literal? {
  report                              | `Check`
  source                              | `Formulas`
  combinations                        | `All combinations`
  results                             | `Results`
  not_published                       | `Students' answers are counted here while the exercise is published.`
  byline(revision: Int, author: Text) | `Revision {revision, number} by {author}`
  note_from(editor: Text)             | `Note from {editor}:`
}

Say is translated

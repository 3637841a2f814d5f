// What students are being given of an exercise, and how its latest revision differs from that.
import icons { Icon }
import locale
import messages
import ../../src/exercises { Details, Published }
import ./review_actions { WithdrawButton }
import ./template_sheet { TemplateChanges }

pub view Publication(exercise: Details, published: Published) {
  <div class="card stack">
    <div class="row">
      <span class="success"><Icon name={icons.circle_check}/></span>
      <div class="summary">
        <p class="on-offer">{say(:on_offer(published.questions, published.version.revision))}</p>
        <small>{say(:published_by(published.editor, locale.moment_date(published.at)))}</small>
      </div>
      <a class="button" href="/exercises/{published.version.id}/worksheet">
        <Icon name={icons.printer}/>{say(:worksheet)}
      </a>
      if exercise.is_editor { <WithdrawButton version={published.version}/> }
    </div>
    if published.template != exercise.template {
      <details open={exercise.status is :submitted}>
        <summary>{say(:changes(exercise.version.revision))}</summary>
        <TemplateChanges before={published.template} after={exercise.template}/>
      </details>
    }
  </div>
}

table Say                               | text: Literal? {
  on_offer(count: Int, revision: Int)   | `Students get {count, plural, one {# question} other {# questions}} from revision {revision, number}.`
  published_by(editor: Text, day: Text) | `Published by {editor} on {day}`
  changes(revision: Int)                | `What revision {revision, number} changes`
  worksheet                             | `Worksheet`
}

Say is translated

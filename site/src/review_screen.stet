// The editors' desk: what's waiting for them, and everything else that has been written.
import messages
import widgets/relative_time { RelativeTime }
import ../../src/exercises { Listed }
import ../../src/review
import ./exercise_table { ExerciseTable }
import ./labels
import ./layout { Shell }

view ReviewScreen() at "/review" in Shell {
  live rows = await Server.review.library()
  live waiting = @rows.filter(row => row.status is :submitted).sorted_by(row => row.changed_at)

  task live { await Server.follow_changes() }

  <title>{say(:title)}</title>
  <hgroup><h1>{say(:title)}</h1><p>{say(:subtitle)}</p></hgroup>
  if @waiting.is_empty() {
    <p class="empty">{say(:nothing_waiting)}</p>
  } else {
    <ul class="list waiting">
      for row in @waiting { <WaitingRow row={row}/> }
    </ul>
  }
  <section class="stack">
    <h2>{say(:library)}</h2>
    <ExerciseTable rows={@rows} label={say(:library)} shows_author={true}/>
  </section>
}

view WaitingRow(row: Listed) {
  <li>
    <div>
      <strong><bdi>{row.title}</bdi></strong>
      <small><bdi>{row.author}</bdi>" · "<RelativeTime at={row.changed_at} is_past={true}/></small>
    </div>
    <labels.TopicBadge of={row.topic}/>
    <a class="button" href="/exercises/{row.id}" aria-label={say(:review_this(row.title))}>
      {say(:open)}
    </a>
  </li>
}

table Say                  | text: Literal? {
  title                    | `Waiting for review`
  subtitle                 | `The numbers have been checked. Make sure that each formula answers its wording.`
  nothing_waiting          | `Nothing is waiting.`
  library                  | `All exercises`
  review_this(title: Text) | `Read {title}`
  open                     | `Read`
}

Say is translated

// A tutor's own exercises.
import icons { Icon }
import messages
import ../../src/exercises
import ./exercise_table { ExerciseTable }
import ./layout { Shell }

view ExercisesScreen() at "/exercises" in Shell {
  live rows = await Server.exercises.mine()

  task live { await Server.follow_changes() }

  <title>{say(:title)}</title>
  <header>
    <hgroup><h1>{say(:title)}</h1><p>{say(:subtitle)}</p></hgroup>
    <a class="button primary" href="/exercises/new"><Icon name={icons.plus}/>{say(:add)}</a>
  </header>
  if @rows.is_empty() {
    <p class="empty">{say(:nothing_yet)}</p>
  } else {
    <ExerciseTable rows={@rows} label={say(:title)} shows_author={false}/>
  }
}

table Say     | text: Literal? {
  title       | `My exercises`
  subtitle    | `Write a question once, with blanks, and get every good version of it.`
  add         | `New exercise`
  nothing_yet | `You haven't written an exercise yet. There are examples to start from.`
}

Say is translated

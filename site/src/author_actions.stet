// What a tutor can do with their own exercise.
import calls
import icons { Icon }
import messages
import router
import widgets/dialog
import widgets/menus
import widgets/toasts
import ../../src/exercises { Details }

pub view AuthorActions(exercise: Details, has_usable: Bool) {
  live decision = calls.deciding_on(exercise.version)

  <menus.Menu class="ghost icon" aria-label={say(:more)}>
    view label() { <Icon name={icons.ellipsis}/> }
    <menus.MenuItem
      on.click={
        id = await Server.exercises.create(exercise.template)
        router.push("/exercises/{id}/edit")
      }
    >
      {say(:duplicate)}
    </menus.MenuItem>
    if exercise.published is none {
      <menus.MenuItem
        on.click={
          if await dialog.confirm(say(:delete_it), accept: say(:delete), is_destructive: true) {
            await Server.exercises.delete(@decision.seen)
            router.push("/exercises")
          }
        }
      >
        {say(:delete)}
      </menus.MenuItem>
    }
  </menus.Menu>
  <a class="button" href="/exercises/{exercise.version.id}/edit">
    <Icon name={icons.pencil}/>{say(:revise)}
  </a>
  if exercise.status is :draft | :returned {
    <button
      class="primary"
      disabled={not has_usable}
      on.click={
        await Server.exercises.submit(@decision.seen)
        toasts.show(say(:submitted), kind: :success)
      }
    >
      {say(:submit)}
    </button>
  }
}

table Say   | text: Literal? {
  more      | `More`
  duplicate | `Make a copy`
  delete    | `Delete`
  delete_it | `Delete this exercise? That can't be undone.`
  revise    | `Revise`
  submit    | `Send for review`
  submitted | `It's now with the editors.`
}

Say is translated

// Writing a new exercise, and revising one.
import drafts
import editing { Draft }
import form_state
import icons { Icon }
import messages
import router
import widgets/dialog
import widgets/menus
import ../../share/checker
import ../../share/examples
import ../../share/recipe
import ../../share/template { Template }
import ../../src/exercises
import ./check_report { CheckReport, ProblemList }
import ./layout { Shell, page_language }
import ./template_fields { TemplateFields }

view NewExerciseScreen() at "/exercises/new" in Shell {
  live _allowed = await Server.exercises.may_write()
  var draft = Draft<Template>.blank().preset((edit new) => {
    new.set(examples.outline(page_language()))
    new.title = Draft<template.Title>.blank()
  })

  fn start_from(example: Template) {
    if form_state.is_dirty("editor")
        and not await dialog.confirm(say(:replace_typing), accept: say(:replace)) {
      return
    }

    @draft.set(example)
  }

  <title>{say(:new_title)}</title>
  <header>
    <h1>{say(:new_title)}</h1>
    <menus.Menu>
      view label() { <Icon name={icons.sparkles}/>{say(:from_example)} }
      for example in examples.all key example.title {
        <menus.MenuItem on.click={await start_from(example)}>{example.title}</menus.MenuItem>
      }
    </menus.Menu>
  </header>
  <form
    id="editor"
    class="editor"
    edits={edit @draft}
    key={1}
    on.submit={
      id = await Server.exercises.create(form)
      router.push("/exercises/{id}")
    }
  >
    <drafts.Autosave name="new exercise"/>
    <Workbench draft={edit @draft}/>
    <footer>
      <button
        type="button"
        on.click={
          form.reset()
          router.push("/exercises")
        }
      >
        {say(:cancel)}
      </button>
      <button class="primary">{say(:save)}</button>
    </footer>
  </form>
}

view EditExerciseScreen(id: Text) at "/exercises/{id}/edit" in Shell {
  live saved = await Server.exercises.to_edit(id)
  var draft = Draft.of(@saved)

  <title>{say(:edit_title)}</title>
  <hgroup><h1>{say(:edit_title)}</h1><p>{say(:edit_subtitle)}</p></hgroup>
  <form
    class="editor"
    edits={edit @draft}
    key={id}
    on.submit={
      await Server.exercises.revise(id, form)
      router.push("/exercises/{id}")
    }
  >
    <drafts.Autosave name="exercise"/>
    <Workbench draft={edit @draft}/>
    <footer>
      <button
        type="button"
        on.click={
          form.reset()
          router.push("/exercises/{id}")
        }
      >
        {say(:cancel)}
      </button>
      <button class="primary">{say(:save)}</button>
    </footer>
  </form>
}

view Workbench(edit draft: Draft<Template>) {
  live reading = typed_so_far(@draft).map(recipe.read)
  live problems: List<recipe.Problem> = if @reading is some(:faulty(found)) { found } else { [] }

  <div class="workbench">
    <div class="stack"><TemplateFields draft={edit @draft} problems={@problems}/></div>
    <aside aria-label={say(:live_check)}><LiveCheck reading={@reading}/></aside>
  </div>
}

// Trying thousands of combinations takes a moment, so this waits for a pause in the typing.
view LiveCheck(reading: recipe.Reading?) {
  var settled = reading

  task settle {
    restart on reading

    await sleep(300ms)
    @settled = reading
  }

  match @settled {
    none => <p class="alert warning">{say(:out_of_range)}</p>
    some(:faulty(problems)) => <ProblemList problems={problems}/>
    some(:ready(made)) => <CheckReport made={made} trials={checker.try_all(made)}/>
  }
}

// The title doesn't affect the questions, so they're checked even before it has been typed.
fn typed_so_far(draft: Draft<Template>) -> Template? {
  var titled = copy draft
  titled.title.set("Untitled")
  titled.value()
}

table Say        | text: Literal? {
  new_title      | `New exercise`
  edit_title     | `Revise the exercise`
  edit_subtitle  | `Students won't see your changes until an editor has published them.`
  from_example   | `Start from an example`
  replace_typing | `Replace what you've typed with this example?`
  replace        | `Replace`
  cancel         | `Cancel`
  save           | `Save draft`
  live_check     | `Live check`
  out_of_range   | `Give each blank two whole numbers of up to five digits, and shorten any text that's too long.`
}

Say is translated

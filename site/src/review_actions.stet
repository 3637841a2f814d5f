// An editor's decisions. Each names the revision that they were looking at.
import calls
import messages
import widgets/dialog
import widgets/toasts
import ../../src/exercises { Details, Version }
import ../../src/review { RemarkText }

// This stays on the page while it has no buttons, so that it notices if the exercise is revised and
// submitted again under the editor's eyes.
pub view ReviewActions(exercise: Details, usable: Int) {
  live decision = calls.deciding_on(exercise.version)

  if exercise.status is not :submitted { return }
  <WithReason
    verb={say(:send_back)}
    hint={say(:send_back_hint)}
    on.give={await Server.review.send_back(@decision.seen, value)}
  />
  <button
    class="primary"
    on.click={
      await Server.review.publish(@decision.seen)
      toasts.show(say(:published), kind: :success)
    }
  >
    {say(:publish(usable))}
  </button>
}

pub view WithdrawButton(version: Version) {
  live decision = calls.deciding_on(version)

  <WithReason
    verb={say(:withdraw)}
    hint={say(:withdraw_hint)}
    on.give={await Server.review.withdraw(@decision.seen, value)}
  />
}

data Typed { reason: RemarkText }

// A button that asks why before it acts.
view WithReason(verb: Str, hint: Str, on.give: RemarkText) {
  var is_asking = false

  fn give(typed: Typed) {
    await on.give(typed.reason)
    @is_asking = false
  }

  <button on.click={@is_asking = true}>"{verb}…"</button>
  if @is_asking {
    <dialog.Dialog aria-label={verb} on.close={@is_asking = false}>
      <form on.submit={await give(form)}>
        <hgroup><h2>{verb}</h2><p>{hint}</p></hgroup>
        <div>
          <label>
            {say(:reason)} <textarea name="reason" dir="auto" required autofocus></textarea>
          </label>
        </div>
        <footer>
          <button type="button" on.click={@is_asking = false}>{say(:cancel)}</button>
          <button class="primary">{verb}</button>
        </footer>
      </form>
    </dialog.Dialog>
  }
}

table Say             | text: Literal? {
  publish(count: Int) | `{count, plural, one {Publish # question} other {Publish # questions}}`
  published           | `Students can now practice it.`
  send_back           | `Send back`
  send_back_hint      | `Its tutor can revise it and send it again.`
  withdraw            | `Withdraw`
  withdraw_hint       | `Nobody will be able to start it. Rounds that have begun can be finished.`
  reason              | `Note for the tutor`
  cancel              | `Cancel`
}

Say is translated

// The classes that someone teaches or is in, and the way to join another.
import messages
import router
import widgets/dialog
import widgets/toasts
import ../../src/classes
import ../../src/membership { Invitation, Joined }
import ./layout { Field, Shell }
import ../../src/account

view ClassesScreen() at "/classes" in Shell {
  live me = await Server.account.me()
  live joined = await Server.membership.joined()

  <title>{say(:title)}</title>
  <h1>{say(:title)}</h1>
  if @me.abilities.has(:teach) { <TaughtClasses/> }
  <section class="stack">
    <h2>{say(:joined)}</h2>
    if @joined.is_empty() {
      <p class="muted">{say(:none_joined)}</p>
    } else {
      <ul class="joined list">
        for class in @joined { <JoinedClass class={class}/> }
      </ul>
    }
    <JoinForm/>
  </section>
}

view TaughtClasses() {
  live taught = Server.classes.taught()

  <section class="stack">
    <h2>{say(:taught)}</h2>
    if @taught is some(rows) {
      if rows.is_empty() { <p class="muted">{say(:none_taught)}</p> }
      <ul class="taught list">
        for class in rows {
          <li>
            <a href="/classes/{class.id}"><bdi>{class.name}</bdi></a>
            <span class="muted">{say(:members(class.members))}</span>
          </li>
        }
      </ul>
    }
    <form
      class="one-field"
      on.submit={
        id = await Server.classes.create(form)
        form.reset()
        router.push("/classes/{id}")
      }
    >
      <Field label={say(:new_name)} name="name" dir="auto" required autocomplete="off"/>
      <button>{say(:create)}</button>
    </form>
  </section>
}

view JoinedClass(class: Joined) {
  <li>
    <div><bdi>{class.name}</bdi><small><bdi>{class.tutor}</bdi></small></div>
    <button
      aria-label={say(:leave_this(class.name))}
      on.click={
        if await dialog.confirm(say(:leave_it(class.name)), accept: say(:leave)) {
          await Server.membership.leave(class.id)
        }
      }
    >
      {say(:leave)}
    </button>
  </li>
}

// A code first shows whose class it is, and what joining gives away.
view JoinForm() {
  var found: (Text, Invitation)? = none

  fn look_up(code: Text) {
    invitation = await Server.membership.invitation(code)
    @found = (code, invitation)
  }

  <form
    class="one-field"
    data-never-store=""
    on.submit={
      await look_up(form)
      form.reset()
    }
  >
    <Field
      label={say(:code)}
      name="code"
      dir="ltr"
      required
      autocomplete="off"
      autocapitalize="characters"
      spellcheck="false"
    />
    <button>{say(:find)}</button>
  </form>
  if @found is some((code, invitation)) {
    <JoinDialog code={code} invitation={invitation} on.close={@found = none}/>
  }
}

view JoinDialog(code: Text, invitation: Invitation, on.close) {
  <dialog.Dialog aria-label={say(:join)} on.close={on.close()}>
    <form
      on.submit={
        await Server.membership.join(code)
        toasts.show(say(:welcome), kind: :success)
        await on.close()
      }
    >
      <hgroup>
        <h2><bdi>{invitation.name}</bdi></h2>
        <p>{say(:run_by(invitation.tutor))}</p>
      </hgroup>
      <p>{say(:warning)}</p>
      <footer>
        <button type="button" on.click={on.close()}>{say(:cancel)}</button>
        <button class="primary">{say(:join)}</button>
      </footer>
    </form>
  </dialog.Dialog>
}

table Say                | text: Literal? {
  title                  | `Classes`
  taught                 | `Classes that you teach`
  none_taught            | `Make a class, and give its code to your students.`
  members(count: Int)    | `{count, plural, =0 {No members} one {# member} other {# members}}`
  new_name               | `New class's name`
  create                 | `Make a class`
  joined                 | `Classes that you're in`
  none_joined            | `To get a tutor's homework, ask them for their class's code.`
  leave                  | `Leave`
  leave_this(name: Text) | `Leave {name}`
  leave_it(name: Text)   | `Leave {name}? You keep your rounds, and its tutor no longer sees them.`
  code                   | `Class code`
  find                   | `Find the class`
  run_by(tutor: Text)    | `Taught by {tutor}`
  warning                | `If you join, this tutor will see your name and your homework answers. Your practice stays private.`
  cancel                 | `Cancel`
  join                   | `Join the class`
  welcome                | `You're in the class. Its homework is on your Practice screen.`
}

Say is translated

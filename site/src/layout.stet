// The frame around every screen.
import avatar { Avatar }
import drafts
import icons { Icon }
import locale
import messages
import router
import widgets/dialog
import widgets/menus
import widgets/toasts
import ../../share/template { Language }
import ../../src/account { Profile }
import ./labels
import ./sign_in { SignInAgain }

// Goes around every screen.
pub view Layout(children: view()) {
  <title>{say(:brand)}</title>
  if Server.session_ended { <SignInAgain/> }

  // An invisible screen keeps its typing and its scroll position.
  <div class.signed-out={Server.session_ended}>children()</div>
  <dialog.ConfirmDialog/>
  <toasts.ToastList/>

  // The last title wins, and the screen's may be private.
  if Server.session_ended { <title>{say(:brand)}</title> }
}

// Goes around the screens that a visitor can see.
pub view Lobby(children: view()) in Layout { <LobbyFrame>children()</LobbyFrame> }

pub view LobbyFrame(children: view()) {
  <header class="lobby-bar row"><Brand/><LanguageLink/></header>
  <main class="flow lobby">children()</main>
}

// Goes around the screens that need an account.
pub view Shell(children: view()) in Layout {
  live me = await Server.account.me()

  <div class="shell">
    <header>
      <Brand/>
      <nav>
        <NavLink section="" href="/"><Icon name={icons.pencil_line}/>{say(:practice)}</NavLink>
        <NavLink section="progress" href="/progress">
          <Icon name={icons.trending_up}/>{say(:progress)}
        </NavLink>
        <NavLink section="classes" href="/classes">
          <Icon name={icons.school}/>{say(:classes)}
        </NavLink>
        if @me.abilities.has(:write) {
          <NavLink section="exercises" href="/exercises">
            <Icon name={icons.square_function}/>{say(:exercises)}
          </NavLink>
        }
        if @me.abilities.has(:review) {
          <NavLink section="review" href="/review">
            <Icon name={icons.clipboard_check}/>{say(:review)}
          </NavLink>
        }
        if @me.abilities.has(:manage_people) {
          <NavLink section="people" href="/people">
            <Icon name={icons.users}/>{say(:people)}
          </NavLink>
        }
      </nav>
      <div class="row"><LanguageLink/><AccountMenu me={@me}/></div>
    </header>
    <main class="flow">children() <drafts.UnsavedDrafts/></main>
  </div>
}

view Brand() {
  <a class="brand" href="/"><span class="logo"><Icon name={icons.divide}/></span>{say(:brand)}</a>
}

view NavLink(section: Str, children: view(), ...a) {
  <a aria-current={if router.segments().join("/") == section { "page" }} ...>
    children()
  </a>
}

pub fn page_language() -> Language {
  if locale.language().starts_with("ar") { :arabic } else { :english }
}

// Each language is named in itself, for someone who can't read the other.
view LanguageLink() {
  if page_language() is :arabic {
    <a class="button ghost" href="?lang=en" lang="en">"English"</a>
  } else {
    <a class="button ghost" href="?lang=ar-EG" lang="ar">"العربية"</a>
  }
}

view AccountMenu(me: Profile) {
  <menus.Menu class="ghost" aria-label={say(:account)}>
    view label() {
      <Avatar name={me.name}/>
      <span class="who wide-only">{me.name}<small>{labels.role(me.role)}</small></span>
    }
    <menus.MenuLink href="/account">{say(:change_password)}</menus.MenuLink>
    <menus.MenuItem on.click={Server.sign_out("/")}>{say(:sign_out)}</menus.MenuItem>
  </menus.Menu>
}

// An input and its label. If what's typed is refused, Stet puts the reason after the label, inside
// the div.
pub view Field(label: Str, ...input) {<div><label>{label} <input .../></label></div>}

table Say         | text: Literal? {
  brand           | `Masael`
  practice        | `Practice`
  progress        | `Progress`
  classes         | `Classes`
  exercises       | `My exercises`
  review          | `Review`
  people          | `People`
  account         | `Your account`
  change_password | `Change password`
  sign_out        | `Sign out`
}

Say is translated

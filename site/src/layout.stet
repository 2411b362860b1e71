// What the screens share.
import avatar { Avatar }
import icons { Icon }
import router
import widgets/dialog
import widgets/toasts
import widgets/tooltips
import ../../src/account
import ./sign_in { SignInAgain }
import ../../src/course
import ../../src/proposal_list

pub const app_name = "Ten New Words a Week"

// Goes around every screen, including the sign-in form.
pub view Layout(children: view()) {
  <title>{app_name}</title>
  if Server.session_ended { <SignInAgain/> }

  // An invisible screen keeps its typing and its scroll position.
  <div class.signed-out={Server.session_ended}>children()</div>
  <dialog.ConfirmDialog/>
  <toasts.ToastList/>
  <tooltips.Tooltips/>

  // The last title wins, and the screen's may be private.
  if Server.session_ended { <title>"Sign in again"</title> }
}

// Goes around the screens that a visitor may open.
pub view Lobby(children: view()) in Layout { <main class="flow narrow">children()</main> }

// Goes around the screens that need an account.
pub view Shell(children: view()) in Layout {
  live name = await Server.account.my_name()
  live sent = await Server.course.get()
  live awaited = await Server.proposal_list.awaited_count()
  live unlinked = @sent.phrases.count(phrase => phrase.links.is_empty())

  // Shows what everyone else has done meanwhile.
  task live { await Server.follow_changes() }

  <div class="shell">
    <header>
      <a class="brand" href="/" aria-label={app_name}>
        <span class="logo" aria-hidden="true">"10"</span>
        <span class="name">"New Words a Week"</span>
      </a>
      <nav>
        <NavLink href="/" sections={["", "weeks"]}>
          <Icon name={icons.calendar_days}/>"Course"
        </NavLink>
        <NavLink href="/proposals" sections={["proposals"]}>
          <Icon name={icons.handshake}/>"Proposals"
          if @awaited > 0 { <span class="badge count">"{@awaited}"</span> }
        </NavLink>
        <NavLink href="/phrases" sections={["phrases"]}>
          <Icon name={icons.messages_square}/>"Phrases"
        </NavLink>
        <NavLink href="/words" sections={["words"]}><Icon name={icons.book_a}/>"Words"</NavLink>
        if @sent.rights.is_tutor {
          <NavLink href="/linking" sections={["linking"]}>
            <Icon name={icons.link}/>"To link"
            if @unlinked > 0 { <span class="badge count">"{@unlinked}"</span> }
          </NavLink>
        }
        <NavLink href="/departments" sections={["departments"]}>
          <Icon name={icons.concierge_bell}/>"Departments"
        </NavLink>
        if @sent.rights.is_admin {
          <NavLink href="/people" sections={["people"]}><Icon name={icons.users}/>"People"</NavLink>
        }
      </nav>
      <div class="row screen-only">
        <a class="me" href="/account" aria-label="Your account">
          <Avatar name={@name}/><span class="wide-only">{@name}</span>
        </a>
        <button
          class="ghost icon"
          aria-label="Sign out"
          title="Sign out"
          on.click={Server.sign_out("/")}
        >
          <Icon name={icons.log_out}/>
        </button>
      </div>
    </header>
    <main class="flow">children()</main>
  </div>
}

// The link is the current one while the address begins with one of `sections`.
view NavLink(sections: [Str], children: view(), ...a) {
  live section = router.segments().first() else ""

  <a aria-current={if sections.has(@section) { "page" }} ...>
    children()
  </a>
}

// An input and its label. If what's typed is refused, Stet puts the reason after the label, inside
// the div.
pub view Field(label: Str, ...input) {<div><label>{label} <input .../></label></div>}

// The end of a form that can be closed. `label` is on the button that sends it.
pub view FormButtons(label: Str, on.cancel) {
  <footer>
    <button class="primary">{label}</button>
    <button type="button" on.click={on.cancel()}>"Cancel"</button>
  </footer>
}

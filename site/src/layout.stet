// What the screens share.
import avatar { Avatar }
import form_state
import icons { Icon }
import router
import widgets/dialog
import widgets/menus
import widgets/toasts
import ../../src/access { Right }
import ../../src/account { Me }
import ./sign_in { SignInAgain, sign_out }

// Goes around every screen, including the sign-in form.
view Layout(children: view()) {
  <title>"Income tax by example"</title>
  if Server.session_ended { <SignInAgain/> }

  // An invisible screen keeps its typing and its scroll position.
  <div class.signed-out={Server.session_ended}>children()</div>
  <dialog.ConfirmDialog/>
  <toasts.ToastList/>

  // The last title wins, and the screen's may be private.
  if Server.session_ended { <title>"Sign in again"</title> }
}

// Adds the bar along the top.
pub view Shell(children: view()) in Layout {
  live me = await Server.account.me()

  <div class="shell">
    <header>
      <a class="brand" href="/"><Icon name={icons.book_open_check}/>"Income tax by example"</a>
      <nav>
        <SectionLink section=""><Icon name={icons.book_open}/>"Guide"</SectionLink>
        <SectionLink section="calculator"><Icon name={icons.calculator}/>"Calculator"</SectionLink>
        if may(@me, :see_drafts) {
          <SectionLink section="review"><Icon name={icons.list_checks}/>"Review"</SectionLink>
          <SectionLink section="examples"><Icon name={icons.pen_line}/>"Examples"</SectionLink>
          <SectionLink section="years"><Icon name={icons.percent}/>"Rates"</SectionLink>
        }
        if may(@me, :manage_people) {
          <SectionLink section="people"><Icon name={icons.users}/>"People"</SectionLink>
        }
      </nav>
      <div class="row screen-only">
        if @me is some(me) {
          <AccountMenu me={me}/>
        } else {
          <a href="/sign-in">"Staff sign-in"</a>
        }
      </div>
    </header>
    children()
  </div>
}

// For a screen that's one short form.
pub view Narrow(children: view()) in Shell { <main class="flow narrow">children()</main> }

view SectionLink(section: Str, children: view()) {
  live is_current = (router.segments().first() else "") == section

  // A link can't have an empty hole in its path.
  live address: Href = if section.is_empty() { "/" } else { "/{section}" }

  <a href={@address} aria-current={if @is_current { "page" }}>
    children()
  </a>
}

view AccountMenu(me: Me) {
  // Staff see each other's changes as they're made. A visitor's page holds no connection open.
  task live { await Server.follow_changes() }

  <menus.Menu aria-label="Your account" class="ghost">
    view label() {
      <Avatar name={me.name}/>
      <span class="wide-only">{me.name}</span>
    }
    <menus.MenuLink href="/account">"Change password"</menus.MenuLink>
    <menus.MenuItem on.click={sign_out()}>"Sign out"</menus.MenuItem>
  </menus.Menu>
}

// Whether to offer something. The server decides for itself whether to allow it.
pub fn may(me: Me?, right: Right) -> Bool { me is some(known) and known.rights.has(right) }

// An input and its label. If what's typed is refused, Stet puts the reason after the label, inside
// the div.
pub view Field(label: Str, ...input) {<div><label>{label} <input .../></label></div>}

// For a form that may hold a draft year's figures, which are never kept on the device.
pub view AskBeforeLeaving(form_id: Str) {
  task ask {
    run while form_state.is_dirty(form_id)

    await router.ask_before_leaving("Leave without saving?")
  }
}

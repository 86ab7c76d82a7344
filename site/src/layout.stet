// The frames that go around the screens.
import avatar { Avatar }
import icons { Icon }
import router
import widgets/dialog
import widgets/toasts
import ../../src/account
import ./sign_in { SignInAgain }

// Goes around every screen.
pub view Layout(children: view()) {
  <title>"Prayer Diary"</title>
  if Server.session_ended { <SignInAgain/> }

  // An invisible screen keeps its typing and its scroll position.
  <div class.signed-out={Server.session_ended}>
    children()
    <dialog.ConfirmDialog/>
    <toasts.ToastList/>
  </div>

  // The last title wins, and the screen's may be private.
  if Server.session_ended { <title>"Sign in again"</title> }
}

// Goes around the screens that a visitor can see.
pub view VisitorLayout(children: view()) in Layout { <Porch>children()</Porch> }

pub view Porch(children: view()) {
  <main class="flow narrow porch">
    <hgroup>
      <Icon name={icons.flame}/>
      <p class="temple-name">"Fire Temple Prayer Diary"</p>
      <p>"Your family's remembrance prayers, kept on their proper day."</p>
    </hgroup>
    children()
  </main>
}

// Goes around the screens that need an account.
pub view Shell(children: view()) in Layout {
  live name = await Server.account.my_name()
  live role = await Server.account.my_role()

  task live { await Server.follow_changes() }

  <div class="shell">
    <header>
      <a class="brand" href="/"><Icon name={icons.flame}/>"Prayer Diary"</a>
      <nav>
        if @role is :administrator {
          <NavLink section="diary" icon={icons.calendar_days} label="Diary"/>
          <NavLink section="needed" icon={icons.flag} label="Needed"/>
          <NavLink section="requests" icon={icons.book_open} label="Requests"/>
          <NavLink section="calendars" icon={icons.sun_moon} label="Calendars"/>
          <NavLink section="people" icon={icons.users} label="People"/>
        } else {
          if @role is :priest {
            <NavLink section="duties" icon={icons.list_checks} label="Daily list"/>
          }
          <NavLink section="prayers" icon={icons.flame} label="My prayers"/>
        }
      </nav>
      <div class="row">
        <a class="account-link" href="/account" aria-label="Your account">
          <Avatar name={@name}/>
          <span class="wide-only">{@name}</span>
        </a>
        <button class="ghost small" on.click={Server.sign_out("/")}>"Sign out"</button>
      </div>
    </header>
    <main class="flow">children()</main>
  </div>
}

view NavLink(section: Str, icon: icons.Drawing, label: Str) {
  <a href="/{section}" aria-current={if router.segments().first() == section { "page" }}>
    <Icon name={icon}/>
    {label}
  </a>
}

// An input and its label. If what's typed is refused, Stet puts the reason after the label, inside
// the div.
pub view Field(label: Str, ...input) {<div><label>{label} <input .../></label></div>}

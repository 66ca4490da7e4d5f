// What the screens share.
import avatar { Avatar }
import drafts
import icons { Icon }
import router
import widgets/dialog
import widgets/toasts
import ../../src/account
import ./sign_in { SignInAgain }

// Goes around every screen.
pub view Layout(children: view()) {
  <title>"Varieties Slipping Away"</title>
  if Server.session_ended { <SignInAgain/> }

  // An invisible screen keeps its typing and its scroll position.
  <div class.signed-out={Server.session_ended}>children()</div>

  // The last title wins, and the screen's may be private.
  if Server.session_ended { <title>"Sign in again"</title> }
}

// Goes around the screens that need no account.
pub view Doorstep(children: view()) in Layout { <main class="flow narrow">children()</main> }

// Goes around the screens that need one.
pub view Shell(children: view()) in Layout {
  live me = await Server.account.me()

  task live { await Server.follow_changes() }

  <div class="shell side">
    <header>
      <a class="brand" href="/"><Icon name={icons.wheat}/>"Varieties Slipping Away"</a>
      <nav>
        if @me.role is :curator {
          <NavLink section="collect"><Icon name={icons.sprout}/>"Collect"</NavLink>
          <NavLink section="boxes"><Icon name={icons.layout_grid}/>"Boxes"</NavLink>
          <NavLink section="changes"><Icon name={icons.trending_down}/>"Changes"</NavLink>
          <NavLink section="villages"><Icon name={icons.map_pin}/>"Villages"</NavLink>
          <NavLink section="names"><Icon name={icons.link}/>"Names"</NavLink>
        }
        <NavLink section="households"><Icon name={icons.clipboard_list}/>"Interviews"</NavLink>
        if @me.role is :curator {
          <NavLink section="setup"><Icon name={icons.settings}/>"Set-up"</NavLink>
          <NavLink section="people"><Icon name={icons.users}/>"People"</NavLink>
        }
      </nav>
      <div class="row">
        <a class="row account" href="/account" aria-label="Your account">
          <Avatar name={@me.name}/>
          <span class="wide-only">{@me.name}<small>{@me.role.label}</small></span>
        </a>
        <button class="ghost icon end" aria-label="Sign out" on.click={await sign_out()}>
          <Icon name={icons.log_out}/>
        </button>
      </div>
    </header>
    <main class="flow">
      children()
      <drafts.UnsavedDrafts/>
    </main>
  </div>
  <dialog.ConfirmDialog/>
  <toasts.ToastList/>
}

fn sign_out() {
  if not drafts.all.is_empty() {
    is_sure = await dialog.confirm(
      "Sign out with an unsaved interview or visit?",
      detail: "It will be erased from this device. To save it first, go to New interview, or to Interviews for a return visit.",
      accept: "Erase it and sign out",
      is_destructive: true,
    )
    if not is_sure { return }
  }

  Server.sign_out("/")
}

// Goes around the curators' screens. This is only a courtesy, since the server refuses their calls.
pub view CuratorShell(children: view()) in Shell {
  live me = await Server.account.me()

  if @me.role is :curator { children() } else { <h1>"That screen is only for curators."</h1> }
}

view NavLink(section: Str, children: view()) {
  <a href="/{section}" aria-current={if router.segments().first() == section { "page" }}>
    children()
  </a>
}

pub view Stat(label: Str, value: Str, remark: Str = "") {
  <div>
    <dt>{label}</dt>
    <dd>{value}</dd>
    if not remark.is_empty() { <dd>{remark}</dd> }
  </div>
}

pub view YesOrNo(is_yes: Bool) {
  if is_yes { <span class="badge success">"Yes"</span> } else { "No" }
}

// What the screens share.
import icons { Icon }
import router
import widgets/dialog
import widgets/toasts
import widgets/tooltips
import ../../src/account
import ../../src/team
import ./person_avatar { Avatar }
import ./sign_in { SignInAgain }

// Goes around every screen.
pub view Layout(children: view()) {
  <title>"Who Else Knows This"</title>
  if Server.session_ended { <SignInAgain/> }

  // An invisible screen keeps its typing and its scroll position.
  <div class.signed-out={Server.session_ended}>children()</div>

  // The last title wins, and the screen's may be private.
  if Server.session_ended { <title>"Sign in again"</title> }
}

// Goes around the screens that a visitor may open.
pub view Lobby(children: view()) in Layout { <main class="flow narrow">children()</main> }

// Goes around the screens that need an account.
pub view Shell(children: view()) in Layout {
  live name = await Server.account.my_name()
  live is_manager = await Server.account.is_manager()
  live overview = await Server.team.overview()
  live to_confirm = @overview.count_to_confirm()

  task live { await Server.follow_changes() }

  <div class="shell">
    <header>
      <a class="brand" href="/" aria-label="Who Else Knows This">
        <Icon name={icons.life_buoy}/><span>"Who Else Knows This"</span>
      </a>
      <nav>
        <NavLink to="/"><Icon name={icons.grid_3x3}/>"Coverage"</NavLink>
        <NavLink to="/services"><Icon name={icons.server}/>"Services"</NavLink>
        <NavLink to="/claims">
          <Icon name={icons.badge_check}/>
          "Claims"
          if @to_confirm > 0 { <span class="count">{@to_confirm}</span> }
        </NavLink>
        <NavLink to="/time-off"><Icon name={icons.tree_palm}/>"Time off"</NavLink>
        <NavLink to="/team"><Icon name={icons.users}/>"Team"</NavLink>
        if @is_manager {
          <NavLink to="/what-if"><Icon name={icons.door_open}/>"What if"</NavLink>
        }
      </nav>
      <div class="row">
        <a class="account" href="/account" aria-label="Your account"><Avatar name={@name}/></a>
        <button class="ghost icon" aria-label="Sign out" on.click={Server.sign_out("/")}>
          <Icon name={icons.log_out}/>
        </button>
      </div>
    </header>
    <main class="flow">children()</main>
  </div>
  <dialog.ConfirmDialog/>
  <toasts.ToastList/>
  <tooltips.Tooltips/>
}

view NavLink(to: Href, children: view()) {
  live section = router.segments().first() else ""
  live is_current = to.text() == "/{@section}"

  <a href={to} aria-current={if @is_current { "page" }}>
    children()
  </a>
}

// An input and its label. If what's typed is refused, Stet puts the reason after the label, inside
// the div.
pub view Field(label: Str, ...input) {<div><label>{label} <input .../></label></div>}

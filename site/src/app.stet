// The page. Each screen is a view with an address. To add one, write it in a file of its own and
// import that file here.
import avatar
import calls { CallError }
import site
import widgets/dialog
import ./layout { Layout }
import ./account_screen
import ./claims_screen
import ./coverage_screen
import ./day_dialog
import ./handover_screen
import ./people_screen
import ./person_avatar
import ./preview_screen
import ./reset_screens
import ./service_screen
import ./services_screen
import ./sign_in
import ./team_screen
import ./time_off_screen
import ./welcome { Welcome }

// A preview never changes anything that other people see. Only these views can ask the server to
// save something, so never list the preview's screen, or a view that it draws.
claim never uses Server.mutations except [
  account_screen.AccountScreen,
  claims_screen.ClaimsScreen,
  handover_screen.HandoverScreen,
  people_screen.PeopleScreen,
  reset_screens.ChoosePassword,
  reset_screens.ForgotPassword,
  service_screen.ServiceScreen,
  services_screen.ServicesScreen,
  sign_in.SignInForm,
  time_off_screen.TimeOffScreen,
]

// Nor can a preview get round that by a request of its own, or by leaving its ticks on the device.
claim never uses network except [Server]
claim never uses Storage

// A click beside a Dialog closes it, which would lose what was typed. Put a form in an AlertDialog.
claim never uses dialog.Dialog except [day_dialog.DayDialog]

// Drawn directly, an avatar could have other initials than the grid has.
claim never uses avatar.Avatar except [person_avatar.Avatar]

// The page's settings, which an ordinary app leaves as they are.
const config = site.Config {}

// This takes a screen's place if there's no such address, or if a query that the screen awaits is
// refused.
view ErrorPage(error: CallError) at else in Layout {
  // If a session has just ended, the layout is already offering a sign-in.
  if error.kind is :signed_out and not Server.session_ended {
    <Welcome/>
  } else {
    <main class="flow narrow">
      <h1>{error.message}</h1>
      <a href="/">"Back to the grid"</a>
    </main>
  }
}

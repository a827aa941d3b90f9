// How a scene works the screens, and reads what they show.
import test_tabs { BrowserTab, css }
import server/scenarios { TestClient, wait }

pub const phone_width = 390

pub const addresses: [Str] = [
  "/", "/services", "/claims", "/time-off", "/team", "/team/accounts", "/what-if", "/account",
]

pub fn sign_in_by_form(tab: BrowserTab, name: Str, password: Str) {
  tab.type("Email", "{name}@example.com")
  tab.type("Password", password)
  tab.click("Sign in")
}

// Chooses this from their menu under Accounts.
pub fn manage(tab: BrowserTab, name: Str, choice: Str) {
  tab.click("Manage {name.lower_ascii()}@example.com")
  tab.click(choice)
}

// Returns what the open dialog lists as going for good.
pub fn warned_of(tab: BrowserTab) -> List<Text> {
  text = tab.texts(css("dialog p")).filter(it => it.contains("for good")).join(" ")
  parts = text.replace("Successors who will be dropped for good:", "").split_text("• ").list()
  parts[1..].map(it => Text(it.trim()))
}

pub fn type_days(tab: BrowserTab, first: Str, last: Str) {
  tab.type("First day away", first)
  tab.type("Last day away", last)
}

// Returns what's written in each service's cells, as one text for each row.
pub fn grid_of(tab: BrowserTab) -> List<Text> {
  tab.texts(css(".cover")).chunks(tab.count(css(".cover-grid thead th"))).map(row => row.join(""))
}

// In a preview, each total is followed by how it compares with the real one.
pub fn totals_of(tab: BrowserTab) -> List<Text> { tab.texts(css(".stats dd")) }

pub fn gaps_of(tab: BrowserTab) -> List<Text> {
  tab.texts(css("#gaps a, #gaps small, #gaps .danger")).chunks(3).map(row => row.join(" | "))
}

pub fn ranking_of(tab: BrowserTab) -> List<Text> {
  tab.texts(css("#needs a, #needs small, #needs li > .badge")).chunks(3).map(row => row.join(" | "))
}

pub fn period_of(tab: BrowserTab) -> Text { tab.texts(css(".period h2")).join("") }

// Ticks someone in a preview. With a blank last day, they're gone throughout.
pub fn tick(tab: BrowserTab, name: Str, last_day: Str) {
  if not tab.is_checked("{name} leaves") { tab.click("{name} leaves") }
  tab.type("{name}'s last day", last_day)
}

// Returns what a preview says about those who have yet to go.
pub fn notice_of(tab: BrowserTab) -> Text { tab.texts(css(".still-here span")).join("") }

pub fn open_handover(viewer: TestClient) -> BrowserTab {
  tab = viewer.open_tab("/team")
  tab.click("Ann's handover")
  tab
}

// Returns a handover's rows. It waits for any live update first.
pub fn handover_of(tab: BrowserTab) -> List<Text> {
  wait(3s)
  cells = tab.texts(css(".handover a, .handover > li > :first-child small, .successor > span"))
  cells.chunks(3).map(row => row.join(" | "))
}

pub fn takeovers_of(person: TestClient) -> List<Text> {
  person.open_tab("/claims")
    .texts(css("#to-take-over a, #to-take-over small, #to-take-over .badge"))
}

// The page is no wider than the window, which has to be `phone_width`, and any dialog is wholly in
// view.
pub fn check_fits_phone(tab: BrowserTab) {
  expect not tab.overflows_horizontally(css("html"))
  if tab.count(css("dialog")) == 0 { return }
  box = tab.bounding_box(css("dialog"))
  expect box.x >= 0.0 and box.x + box.width <= F64(phone_width)
  expect not tab.overflows_horizontally(css("dialog"))
}

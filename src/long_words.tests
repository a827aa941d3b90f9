// No word is long enough to make a screen too wide for a phone. The team is in leaving_team.tests.
import calls { Edit }
import test_tabs { BrowserTab, css }
import server/scenarios { TestClient }
import ../share/directory { ServiceDetails }
import ./every_screen { addresses }
import ./initials { rename }
import ./leaving_team { team_with_successors }
import ./main { play }
import ./successors { service_seen_by }
import ./services

with scenarios, test_tabs

const phone_width = 390

fn describe(manager: TestClient, service_id: Str, change: fn(edit ServiceDetails)) {
  saved = service_seen_by(manager, service_id).details
  var details = copy saved
  change(edit details)
  _ = manager.send(Server.services.update(service_id, Edit.of(saved, details)))
}

// The page is no wider than the window, and any dialog is wholly in view.
fn check_fits(tab: BrowserTab) {
  expect not tab.overflows_horizontally(css("html"))
  for box in tab.bounding_boxes(css("dialog")) {
    expect box.x >= 0.0 and box.x + box.width <= F64(phone_width)
  }
}

test "a long link and a long name fit a phone" {
  set_time_limit(3m)
  play(() => {
    (team, name) = (team_with_successors(), "A" + "n".repeat(66))
    rename(team.ann, name)
    describe(team.maya, team.fax, details => {
      details.summary =
        "See https://docs.example.com/document/d/1BxiMVs0XRA5nFMdKvBdBZjgmUUqptlbs74OgvE2upms/edit"
    })

    tab = team.maya.open_tab("/services/{team.fax}")
    tab.resize(phone_width, 800)
    check_fits(tab)
    tab.click("Edit")
    check_fits(tab)
    tab.click("Cancel")
    for address in addresses.map(it => Text(it)) + ["/team/handovers/{team.ann_id}"] {
      tab.visit(address)
      if address == "/what-if" { tab.click("{name} leaves") }
      check_fits(tab)
    }
  })
}

// The expected figures are worked out by hand, from the table in sample_team.tests.
import test_tabs { BrowserTab, TabStorageArea, css }
import server/scenarios { StoredRow, TestClient, checkpoint, stored_rows, wait }
import ./helpers/leaving_team { leaving_team, team_in_handover }
import ./helpers/sample_team { sample_team }
import ./helpers/screens { addresses, gaps_of, grid_of, ranking_of, totals_of }
import ./helpers/users { invited }
import ./main { play }

with scenarios, test_tabs

test "a preview redraws the grid, the figures and the ranking without the ticked people" {
  play(() => {
    tab = sample_team().admin.open_tab("/what-if?weeks=2")
    tab.click("Bo leaves")
    expect grid_of(tab) == ["AA000AAAAAAAAA", "AACCC222222222", "00CCCCCCCCCCCC", "00000000000000"]
    expect tab.texts(css(".cover.worse")).join("") == "AA00AAAAA" + "AACC"
    expect totals_of(tab)
      == ["3", "No change", "19", "Up from 17", "2", "Up from 1", "1", "No change"]

    tab.click("Ann leaves")
    expect ranking_of(tab) == [
      "Payments | Waiting to be confirmed: Cy | No expert",
      "Fax | Nobody is learning it yet | No expert",
      "Search | Nobody is learning it yet | Only Cy",
      "Wiki | Nobody is learning it yet | Only Cy",
    ]
    tab.click("Bo leaves")
    expect grid_of(tab)[0] == "BBBB00000BBBBB"

    tab.click("Clear")
    expect not tab.is_checked("Ann leaves") and tab.count(css(".cover.worse")) == 0
    tab.click("Cy leaves")
    expect totals_of(tab) == [
      "4",
      "Up from 3",
      "30",
      "Up from 17",
      "0",
      "Down from 1, as more are known by nobody",
      "2",
      "Up from 1",
    ]
  })
}

test "a preview says why fewer services are known by one person" {
  play(() => {
    tab = team_in_handover().maya.open_tab("/what-if")
    for name in ["Bo", "Cy"] { tab.click("{name} leaves") }
    expect totals_of(tab)[4..]
      == ["0", "Down from 1, as more are known by nobody", "3", "Up from 1"]
  })
}

test "a preview changes nothing that anyone else sees, and is gone after a reload" {
  play(() => {
    sample = sample_team()
    onlookers = [
      sample.bo.open_tab("/"),
      invited("Maya", :manager).0.open_tab("/what-if"),
      sample.admin.open_tab("/what-if"),
    ]
    before = onlookers.map(onlooker => onlooker.screen())
    tab = sample.admin.open_tab("/what-if")
    tab.click("Bo leaves")
    wait(10s)
    expect tab.is_visible("Without Bo.") and tab.address() == "/what-if"
    expect onlookers.map(onlooker => onlooker.screen()) == before

    tab.reload()
    expect not tab.is_checked("Bo leaves") and tab.screen() == before[2]
  })
}

// Uses each of the preview's controls, and ends with every name ticked.
fn preview_everyone(tab: BrowserTab) {
  names = tab.texts(css(".name-chip"))
  for name in names {
    for _ in 0..2 { tab.click("{name} leaves") }
  }

  for control in ["Bo leaves", "Later weeks", "2 weeks", "Earlier weeks", "Today", "Clear"] {
    tab.click(control)
  }

  for name in names { tab.click("{name} leaves") }
  tab.click("Search on Mar 1: nobody")
  tab.click("Close")
  expect tab.is_visible("Without Admin, Ann, Bo, Cy, and Maya.")
  tab.type("Bo's last day", "2027-03-03")
  expect tab.is_visible("Without Admin, Ann, Bo (after Mar 3), Cy, and Maya.")
  tab.type("Cy's last day", "2027-04-01")
  for control in ["Show the weeks after", "Today"] { tab.click(control) }
}

fn screens_of(person: TestClient, service_id: Str) -> List<Text> {
  tab = person.open_tab("/services/{service_id}")
  var screens: List<Text> = [tab.screen()]
  for address in addresses {
    tab.visit(address)
    screens.push(tab.screen())
  }

  tab.close()
  screens
}

test "each of a colleague's screens stays the same while everyone's departure is previewed" {
  set_time_limit(3m)
  play(() => {
    (sample, (maya, _)) = (sample_team(), invited("Maya", :manager))
    onlookers = [sample.bo, sample.admin]
    before = onlookers.map(person => screens_of(person, sample.payments))
    preview_everyone(maya.open_tab("/what-if"))
    wait(2m)
    expect onlookers.map(person => screens_of(person, sample.payments)) == before
  })
}

// Leaves out the one table that any open screen changes, which has each session's last use.
fn saved_rows() -> List<StoredRow> {
  stored_rows().filter(row => row.table != "kit_member_sessions.by_key")
}

test "a preview sends nothing and saves nothing, and its ticks are gone on leaving the screen" {
  set_time_limit(3m)
  play(() => {
    _ = sample_team()
    maya = invited("Maya", :manager).0
    wait(2m)  // so that the server has finished with the invitations' mail
    (rows, since) = (saved_rows(), checkpoint())
    tab = maya.open_tab("/what-if")

    // Any request would get a reply. This wait ends before the live updates' next heartbeat.
    replies = tab.received_text()
    preview_everyone(tab)
    wait(10s)
    expect tab.received_text() == replies

    wait(2m)
    expect tab.address() == "/what-if?weeks=2"
    tab.click("Team")
    tab.back()
    expect tab.is_visible("Bo leaves") and not tab.is_visible("Clear")
    for area in TabStorageArea.all { expect tab.stored_keys(area).is_empty() }
    tab.close()
    wait(10s)
    expect saved_rows() == rows and since.outgoing_calls("").is_empty()
  })
}

test "a preview is worked out without asking the server" {
  play(() => {
    tab = sample_team().admin.open_tab("/what-if?weeks=2")
    tab.set_network(:offline)
    tab.click("Bo leaves")
    expect grid_of(tab)[0] == "AA000AAAAAAAAA"
  })
}

test "only a manager can open the preview" {
  play(() => {
    expect invited("Maya", :manager).0.open_tab("/").is_visible("What if")
    tab = invited("Ann").0.open_tab("/")
    expect not tab.is_visible("What if")
    tab.visit("/what-if")
    expect tab.is_visible("Only a manager can preview a departure.")
  })
}

test "a ticked name can be given a last day, and the earlier of that and a real one applies" {
  play(() => {
    team = leaving_team()
    (tab, onlooker) = (team.maya.open_tab("/what-if"), team.di.open_tab("/"))
    real_screen = onlooker.screen()
    tab.click("Bo leaves")
    tab.type("Bo's last day", "2027-03-19")
    expect gaps_of(tab)[2..] == [
      "Payments | Bo will be away, and Ann will have gone | Mar 15 – Mar 17",
      "Payments | Ann and Bo will have gone | Mar 20 – Mar 28",
    ]
    expect tab.texts(css(".leavers th[scope=row]")) == ["Ann Last day Mar 12", "Bo Last day Mar 19"]

    cells = grid_of(tab)
    tab.click("Ann leaves")
    tab.type("Ann's last day", "2027-03-20")
    expect grid_of(tab) == cells
    expect tab.is_visible("Without Ann (after Mar 12) and Bo (after Mar 19).")
    tab.type("Ann's last day", "2027-03-04")
    expect grid_of(tab)[2] == "A0AA{"0".repeat(24)}"
    tab.type("Ann's last day", "")
    expect grid_of(tab)[2] == "0".repeat(28)
    wait(10s)
    expect onlooker.screen() == real_screen

    for _ in 0..2 { tab.click("Bo leaves") }
    expect tab.value("Bo's last day") == "" and grid_of(tab)[0] == "0".repeat(28)
  })
}

test "a preview takes any date, as a browser gives while a year is being typed" {
  play(() => {
    tab = sample_team().admin.open_tab("/what-if?weeks=1")
    tab.click("Cy leaves")
    tab.type("Cy's last day", "0002-03-19")
    expect grid_of(tab)[2] == "0000000"
    tab.type("Cy's last day", "9999-12-31")
    expect grid_of(tab)[2] == "00CCCCC"
  })
}

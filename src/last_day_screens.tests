// Setting a last day, and where the team reads it. The team is in leaving_team.tests.
import test_tabs { BrowserTab, css }
import server/scenarios { TestClient, wait }
import ./helpers/leaving_team { leaving_team }
import ./helpers/requests { give_last_day }
import ./helpers/screens { manage }
import ./helpers/users { signed_in }
import ./main { play }

with scenarios, test_tabs

fn leavers_seen_by(viewer: TestClient) -> List<Text> {
  viewer.open_tab("/team").texts(css("#leaving .titled > *"))
}

fn open_form_for_ann(manager: TestClient) -> BrowserTab {
  tab = manager.open_tab("/team/accounts")
  manage(tab, "Ann", "Change the last day")
  tab
}

test "a manager is told that everyone will see a last day, and then they do" {
  play(() => {
    team = leaving_team()
    tab = team.maya.open_tab("/team/accounts")
    manage(tab, "Bo", "Set a last day")
    expect tab.has_text(css("dialog"), "Everyone on the team will see this date, including Bo.")
    for (day, refusal) in [
      ("2027-02-26", "That day has already passed."),
      ("2029-04-01", "Choose a day within two years of today."),
    ] {
      tab.type(css("dialog input"), day)
      tab.click("Save")
      expect tab.is_visible(refusal) and tab.value(css("dialog input")) == day
    }

    tab.type(css("dialog input"), "2028-01-07")
    tab.click("Save")
    expect leavers_seen_by(team.di) == ["Ann", "Last day Mar 12", "Bo", "Last day Jan 7, 2028"]
  })
}

test "a manager moves a last day, and then clears it" {
  play(() => {
    team = leaving_team()
    tab = open_form_for_ann(team.maya)
    expect tab.value(css("dialog input")) == "2027-03-12"
    expect tab.has_text(css("dialog"), "Clearing it drops them for good.")
    tab.type(css("dialog input"), "2027-03-27")
    tab.click("Save")
    expect leavers_seen_by(team.ann) == ["Ann", "Last day Mar 27"]
    open_form_for_ann(team.maya).click("Clear the last day")
    expect leavers_seen_by(team.ann).is_empty()
  })
}

test "a form that was open when the day changed is stopped, and shows the newer day" {
  (button, is_offline) = (each("Save", "Clear the last day"), each(false, true))
  play(() => {
    team = leaving_team()
    tab = open_form_for_ann(team.maya)
    tab.type(css("dialog input"), "2027-03-05")
    if is_offline { tab.set_network(:offline) }
    give_last_day(team.maya, team.ann_id, 19)
    wait(2s)
    tab.click(button)
    tab.set_network(:ok)
    wait(20s)
    expect tab.is_visible("It's set to Mar 19, 2027.")
      and tab.value(css("dialog input")) == "2027-03-05"
    expect leavers_seen_by(team.di) == ["Ann", "Last day Mar 19"]
  })
}

test "once the day has passed they can still sign in, and only managers are reminded" {
  play(() => {
    (_, has_passed) = (leaving_team(), each(false, true))
    wait(24h * (if has_passed { 12 } else { 11 }))
    expect signed_in("Ann").open_tab("/team").texts(css("#leaving .titled > *, .reminder"))
      == ["Ann", "Last day Mar 12"]
    tab = signed_in("admin").open_tab("/team")
    expect tab.is_visible("Ann's last day was Mar 12, and they can still sign in.") == has_passed
    if not has_passed { return }

    tab.click("Mark Ann as having left")
    manage(tab, "Ann", "Mark as having left")
    tab.click("Yes, they've left")
    tab.click("Team")
    expect tab.count(css("#leaving, .reminder")) == 0
  })
}

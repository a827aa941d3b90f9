// A preview of last days that come after the weeks shown. The team is in leaving_team.tests.
import test_tabs { BrowserTab, css }
import server/scenarios { wait }
import ./leaving_team { team_with_successors }
import ./main { play }
import ./team

with scenarios, test_tabs

const button = "Show the weeks after"

fn tick(tab: BrowserTab, name: Str, last_day: Str) {
  if not tab.is_checked("{name} leaves") { tab.click("{name} leaves") }
  tab.type("{name}'s last day", last_day)
}

fn notice_of(tab: BrowserTab) -> Text { tab.texts(css(".still-here span")).join("") }

fn period_of(tab: BrowserTab) -> Text { tab.texts(css(".period h2")).join("") }

test "a preview says who is still here throughout, and leads to the weeks after they go" {
  play(() => {
    team = team_with_successors()
    (tab, onlooker) = (team.maya.open_tab("/what-if"), team.di.open_tab("/"))
    (real_screen, saved) = (onlooker.screen(), team.di.send(Server.team.overview()))
    tick(tab, "Bo", "2027-04-01")
    expect tab.texts(css(".stats dd"))
      == ["2", "No change", "20", "No change", "1", "No change", "1", "No change"]
    expect notice_of(tab) == "Bo is still here throughout these weeks."

    tab.click(button)
    expect period_of(tab) == "Mar 29 – Apr 25, 2027"
    expect tab.is_checked("Bo leaves") and tab.value("Bo's last day") == "2027-04-01"
    expect notice_of(tab) == "" and not tab.is_visible(button)
    expect tab.texts(css(".stats dt + dd")) == ["2", "52", "1", "2"]
    expect tab.texts(css("#needs a")) == ["Payments", "Fax", "Search"]
    wait(10s)
    expect onlooker.screen() == real_screen and team.di.send(Server.team.overview()) == saved
  })
}

test "the notice goes by the last date shown, and its button by the latest last day" {
  play(() => {
    tab = team_with_successors().maya.open_tab("/what-if")
    for (name, day) in [("Bo", ""), ("Bo", "2027-03-27"), ("Ann", "2027-04-01")] {
      tick(tab, name, day)
      expect notice_of(tab) == "" and not tab.is_visible(button)
    }

    tick(tab, "Bo", "2027-03-28")
    expect notice_of(tab) == "Bo is still here throughout these weeks."
    tab.click(button)
    expect period_of(tab) == "Mar 29 – Apr 25, 2027"

    tab.click("Today")
    tick(tab, "Bo", "2027-04-01")
    tick(tab, "Cy", "2027-04-04")
    expect notice_of(tab) == "Bo and Cy are still here throughout these weeks."
    tab.click(button)
    expect period_of(tab) == "Apr 5 – May 2, 2027"
  })
}

test "the button stops at the furthest weeks, where the notice stays without it" {
  last_day = each("2030-01-01", "9999-12-31")
  play(() => {
    tab = team_with_successors().maya.open_tab("/what-if")
    tick(tab, "Bo", last_day)
    tab.click(button)
    expect period_of(tab) == "Feb 26 – Mar 25, 2029" and not tab.is_visible(button)
    expect notice_of(tab) == "Bo is still here throughout these weeks."
  })
}

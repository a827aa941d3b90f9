// A preview of last days that come after the weeks shown. The team is in leaving_team.tests.
import test_tabs { css }
import server/scenarios { wait }
import ../share/days { day_of_march }
import ./helpers/leaving_team { team_with_successors }
import ./helpers/screens { notice_of, period_of, tick, totals_of }
import ./main { play }
import ./team

with scenarios, test_tabs

const button = "Show the weeks after"

test "a preview says who is still here throughout, and leads to the weeks after they go" {
  play(() => {
    team = team_with_successors()
    (tab, onlooker) = (team.maya.open_tab("/what-if"), team.di.open_tab("/"))
    (real_screen, saved) = (onlooker.screen(), team.di.send(Server.team.overview()))
    tick(tab, "Bo", "2027-04-01")
    expect totals_of(tab)
      == ["2", "No change", "20", "No change", "1", "No change", "1", "No change"]
    expect notice_of(tab) == "Bo is still here throughout these weeks."

    tab.click(button)
    expect period_of(tab) == "Mar 29 – Apr 25, 2027"
    expect tab.is_checked("Bo leaves") and tab.value("Bo's last day") == "2027-04-01"
    expect notice_of(tab) == "" and not tab.is_visible(button)
    expect tab.texts(css(".stats dt + dd")) == ["2", "52", "1", "2"]
    expect tab.texts(css("#needs a")) == ["Payments", "Fax", "Search"]
    wait(10s)
    expect onlooker.screen() == real_screen and team.di.send(Server.team.overview()) == saved
  })
}

test "the notice goes by the last date shown, and its button by the latest last day" {
  play(() => {
    tab = team_with_successors().maya.open_tab("/what-if")
    for (name, day) in [("Bo", ""), ("Bo", "2027-03-27"), ("Ann", "2027-04-01")] {
      tick(tab, name, day)
      expect notice_of(tab) == "" and not tab.is_visible(button)
    }

    tick(tab, "Bo", "2027-03-28")
    expect notice_of(tab) == "Bo is still here throughout these weeks."
    tab.click(button)
    expect period_of(tab) == "Mar 29 – Apr 25, 2027"

    tab.click("Today")
    tick(tab, "Bo", "2027-04-01")
    tick(tab, "Cy", "2027-04-04")
    expect notice_of(tab) == "Bo and Cy are still here throughout these weeks."
    tab.click(button)
    expect period_of(tab) == "Apr 5 – May 2, 2027"
  })
}

test "the button stops at the furthest weeks, where the notice stays without it" {
  last_day = each("2030-01-01", "9999-12-31")
  play(() => {
    tab = team_with_successors().maya.open_tab("/what-if")
    tick(tab, "Bo", last_day)
    tab.click(button)
    expect period_of(tab) == "Feb 26 – Mar 25, 2029" and not tab.is_visible(button)
    expect notice_of(tab) == "Bo is still here throughout these weeks."
  })
}

type Weeks = Int where 1 <= it <= 6
type WeeksAhead = Int where 0 <= it <= 104

// How many days after the last date shown a typed last day is.
type Offset = Int where -9 <= it <= 40
type Tick = unticked | undated | dated(Offset)

test "each ticked person goes within the weeks shown, or is named beside the totals" (
  weeks: Weeks,
  ahead: WeeksAhead,
  ticks: (Tick, Tick, Tick),
) {
  set_time_limit(3m)
  play(() => {
    tab = team_with_successors().maya.open_tab("/what-if?weeks={weeks}&ahead={ahead}")
    last_shown = (ahead + weeks) * 7  // All of these days count from the start of March.
    var yet_to_go = List<(Str, Int)>()
    for (name, chosen) in [("Ann", ticks.0), ("Bo", ticks.1), ("Cy", ticks.2)] {
      if chosen is :undated { tick(tab, name, "") }
      :dated(offset) = chosen else continue
      tick(tab, name, "{day_of_march(last_shown + offset)}")
      last_day = if name == "Ann" { min(12, last_shown + offset) } else { last_shown + offset }
      if last_day >= last_shown { yet_to_go.push((name, last_day)) }
    }

    for name in ["Ann", "Bo", "Cy"] {
      expect notice_of(tab).contains(name) == yet_to_go.any(it => it.0 == name)
    }

    expect tab.is_visible(button) == (not yet_to_go.is_empty() and ahead < 104)
    if not tab.is_visible(button) { return }

    latest = yet_to_go.map(it => it.1).max() else panic("someone is named")
    var expected = ahead
    while expected < 104 and (expected + 1) * 7 < latest + 1 { expected += 1 }
    described = tab.texts(css(".preview b"))
    tab.click(button)
    expect tab.address().ends_with("ahead={expected}") and tab.texts(css(".preview b")) == described
    expect tab.count(css(".cover-grid thead th")) == weeks * 7
  })
}

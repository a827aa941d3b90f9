// What a last day does to cover. The figures are worked out by hand from leaving_team.tests.
import test_tabs { css }
import server/scenarios { TestClient, becomes_true }
import ../share/days { march }
import ./helpers/leaving_team { leaving_team }
import ./helpers/requests { book, give_last_day }
import ./helpers/screens { gaps_of, grid_of, ranking_of, totals_of, type_days }
import ./main { play }

with scenarios, test_tabs

test "someone counts through their last day, and is then gone" {
  play(() => {
    team = leaving_team()
    tab = team.di.open_tab("/")
    payments: Text = "2B{"2".repeat(10)}BB000{"B".repeat(11)}"
    expect grid_of(tab)[0] == payments
    expect gaps_of(tab) == [
      "Fax | Ann will be away | Mar 2",
      "Fax | Ann will have gone | Mar 13 – Mar 28",
      "Payments | Bo will be away, and Ann will have gone | Mar 15 – Mar 17",
    ]
    expect tab.texts(css(".leavers th[scope=row]")) == ["Ann Last day Mar 12"]
    expect tab.count(css(".gone")) == 16

    tab.click("Payments on Mar 15: nobody")
    expect tab.texts(css("dialog .alert, dialog .badge"))
      == ["Nobody who could repair it is here.", "Gone after Mar 12", "Away Mar 15 – Mar 17"]
    tab.visit("/services/{team.payments}")
    expect grid_of(tab) == [payments] and tab.is_visible("Last day Mar 12")
    tab.visit("/?weeks=1")
    expect tab.is_visible("Last day Mar 12") and tab.count(css(".gone")) == 0
  })
}

test "no screen calls someone away after their last day" {
  play(() => {
    team = leaving_team()
    for span in [march(11, 16), march(22, 23)] { book(team.ann, span) }
    tab = team.di.open_tab("/")
    expect gaps_of(tab)[1..] == [
      "Fax | Ann will be away and then gone | Mar 11 – Mar 28",
      "Payments | Bo will be away, and Ann will have gone | Mar 15 – Mar 17",
    ]
    expect tab.count(css(".away")) == 3 + 3 + 6
    tab.click("Fax on Mar 12: nobody")
    expect tab.texts(css("dialog .danger"))
      == ["Everyone who could repair it is away.", "Away Mar 11 – Mar 12"]
    tab.click("Close")
    tab.click("Fax on Mar 13: nobody")
    expect tab.texts(css("dialog .danger"))
      == ["Everyone who could repair it has gone.", "Gone after Mar 12"]

    tab.visit("/time-off")
    expect tab.texts(css("#colleagues .titled > *")) == [
      "Ann", "Mar 2 · 1 day", "Leaves a gap in Fax",
      "Cy", "Mar 4 – Mar 9 · 6 days",
      "Ann", "Mar 11 – Mar 12 · 2 days", "Leaves a gap in Fax",
      "Bo", "Mar 15 – Mar 17 · 3 days", "Leaves a gap in Payments",
    ]
    give_last_day(team.maya, team.ann_id, 1)
    expect team.di.open_tab("/team").texts(css("tbody tr > :last-child"))[0] == ""
  })
}

test "the gaps shown for time off count on nobody who has gone, and stop at one's own last day" {
  play(() => {
    team = leaving_team()
    cases: List<(TestClient, Str, Str, Text)> = [
      (team.bo, "2027-03-11", "2027-03-14", "Payments on Mar 13 – Mar 14"),
      (team.ann, "2027-03-11", "2027-03-16", "Fax on Mar 11 – Mar 12"),
      (team.ann, "2027-03-13", "2027-03-16", "No service depends on you alone on those days."),
    ]
    for (person, first, last, shown) in cases {
      tab = person.open_tab("/time-off")
      type_days(tab, first, last)
      expect tab.texts(css("form .success, .consequences li")) == [shown]
    }
  })
}

test "the totals and the ranking count only experts who haven't gone by the last date shown" {
  play(() => {
    team = leaving_team()
    tab = team.di.open_tab("/")
    expect totals_of(tab) == ["2", "20", "1", "1"]
    expect ranking_of(tab)
      == ["Fax | Learning it: Cy | No expert", "Payments | Nobody is learning it yet | Only Bo"]
    give_last_day(team.maya, team.ann_id, 27)
    expect becomes_true(5s, () => totals_of(tab) == ["1", "2", "1", "1"])
    give_last_day(team.maya, team.ann_id, 28)
    expect becomes_true(5s, () => totals_of(tab) == ["1", "1", "1", "0"])
    expect ranking_of(tab) == ["Fax | Learning it: Cy | Only Ann"]
  })
}

test "a learner isn't suggested for days after their last" {
  play(() => {
    team = leaving_team()
    give_last_day(team.maya, team.cy_id, 14)
    expect ranking_of(team.di.open_tab("/?weeks=2"))[0] == "Fax | Learning it: Cy | No expert"
    tab = team.di.open_tab("/")
    expect ranking_of(tab)[0] == "Fax | Nobody is learning it yet | No expert"
    for day in [14, 15] {
      tab.click("Fax on Mar {day}: nobody")
      expect tab.is_visible("Doesn't count yet") == (day == 14)
      tab.click("Close")
    }
  })
}

test "the lists of services and people stop relying on someone once their last day has passed" {
  play(() => {
    (team, has_passed) = (leaving_team(), each(false, true))
    give_last_day(team.maya, team.ann_id, if has_passed { 0 } else { 1 })
    tab = team.di.open_tab("/services")
    expect tab.texts(css("tbody tr > :nth-child(3)")).join("|")
      == (if has_passed {
        "Only Bo|Bo and Cy|Nobody"
      } else {
        "Ann and Bo|Ann, Bo, and Cy|Only Ann"
      })

    expect tab.texts(css("tbody tr > :last-child"))[0] == "Mar 15"
    tab.visit("/team")
    expect tab.texts(css("tbody tr > :nth-child(3)"))[1]
      == (if has_passed { "Payments" } else { "" })
  })
}

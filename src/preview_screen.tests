// The expected figures are worked out by hand, from the table in sample_team.tests.
import test_tabs { css }
import server/scenarios { wait }
import ./main { play }
import ./people { invited }
import ./sample_team { grid_of, ranking_of, sample_team }

with scenarios, test_tabs

test "a preview redraws the grid, the figures and the ranking without the ticked people" {
  play(() => {
    tab = sample_team().admin.open_tab("/what-if?weeks=2")
    tab.click("Bo leaves")
    expect grid_of(tab) == ["AA000AAAAAAAAA", "AACCC222222222", "00CCCCCCCCCCCC", "00000000000000"]
    expect tab.texts(css(".cover.worse")).join("") == "AA00AAAAA" + "AACC"
    expect tab.texts(css(".stats dd"))
      == ["3", "No change", "19", "Up from 17", "2", "Up from 1", "1", "No change"]

    tab.click("Ann leaves")
    expect ranking_of(tab) == [
      "Payments | Waiting to be confirmed: Cy | No expert",
      "Fax | Nobody is learning it yet | No expert",
      "Search | Nobody is learning it yet | Only Cy",
      "Wiki | Nobody is learning it yet | Only Cy",
    ]
    tab.click("Bo leaves")
    expect grid_of(tab)[0] == "BBBB00000BBBBB"

    tab.click("Clear")
    expect not tab.is_checked("Ann leaves") and tab.count(css(".cover.worse")) == 0
    tab.click("Cy leaves")
    expect tab.texts(css(".stats dd"))
      == ["4", "Up from 3", "30", "Up from 17", "0", "Down from 1", "2", "Up from 1"]
  })
}

test "a preview changes nothing that anyone else sees, and is gone after a reload" {
  play(() => {
    sample = sample_team()
    onlookers = [
      sample.bo.open_tab("/"),
      invited("Maya", :manager).0.open_tab("/what-if"),
      sample.admin.open_tab("/what-if"),
    ]
    before = onlookers.map(onlooker => onlooker.screen())
    tab = sample.admin.open_tab("/what-if")
    tab.click("Bo leaves")
    wait(10s)
    expect tab.is_visible("Without Bo.") and tab.address() == "/what-if"
    expect onlookers.map(onlooker => onlooker.screen()) == before

    tab.reload()
    expect not tab.is_checked("Bo leaves") and tab.screen() == before[2]
  })
}

test "a preview is worked out without asking the server" {
  play(() => {
    tab = sample_team().admin.open_tab("/what-if?weeks=2")
    tab.set_network(:offline)
    tab.click("Bo leaves")
    expect grid_of(tab)[0] == "AA000AAAAAAAAA"
  })
}

test "only a manager can open the preview" {
  play(() => {
    expect invited("Maya", :manager).0.open_tab("/").is_visible("What if")
    tab = invited("Ann").0.open_tab("/")
    expect not tab.is_visible("What if")
    tab.visit("/what-if")
    expect tab.is_visible("Only a manager can preview a departure.")
  })
}

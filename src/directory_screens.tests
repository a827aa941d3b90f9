// The expected figures are worked out by hand, from the table in sample_team.tests.
import test_tabs { BrowserTab, css }
import server/scenarios { wait }
import ./helpers/sample_team { sample_team }
import ./helpers/screens { grid_of }
import ./main { play }

with scenarios, test_tabs

fn table_of(tab: BrowserTab, columns: Int) -> List<Text> {
  cells = tab.texts(css("tbody .row-link, tbody b, tbody tr > :not(:first-child)"))
  cells.chunks(columns).map(row => row.join("|"))
}

test "each service is listed with its experts and its next gap" {
  play(() => {
    tab = sample_team().bo.open_tab("/services")
    expect table_of(tab, 4) == [
      "Payments|Critical|Ann and Bo|Mar 5",
      "Search|Standard|Ann, Bo, and Cy|None in 12 weeks",
      "Wiki|Standard|Only Cy|Now",
      "Fax|Minor|Nobody|Now",
    ]
    expect tab.texts(css("td .badge.danger")) == ["Now", "Nobody", "Now"]
    expect tab.texts(css("td .badge.warning")) == ["Only Cy"]
    tab.click("Payments")
    expect grid_of(tab) == ["22BB0AAAA{"2".repeat(19)}"]
    expect tab.texts(css(".absences th[scope=row]")) == ["Ann", "Bo"]
  })
}

test "each person is listed with what they know, and with time off that isn't over" {
  play(() => {
    bo = sample_team().bo
    wait(48h)
    expect table_of(bo.open_tab("/team"), 4) == [
      "Admin|||",
      "Ann|Payments, Search||Mar 3 – Mar 5 · 3 days",
      "Bo|Payments, Search||Mar 5 – Mar 9 · 5 days",
      "Cy|Search, Wiki|Wiki|",
    ]
  })
}

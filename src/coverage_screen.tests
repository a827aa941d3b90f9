// The expected figures are worked out by hand, from the table in sample_team.tests.
import test_tabs { css, open_blank_tab, role }
import server/scenarios { becomes_true, wait }
import ./claims
import ./helpers/requests { own_claim }
import ./helpers/sample_team { sample_team }
import ./helpers/screens { gaps_of, grid_of, ranking_of, sign_in_by_form }
import ./helpers/users { rename, signed_in }
import ./main { play }
import ./people

with scenarios, test_tabs

test "the grid marks each day that has one capable person or none" {
  play(() => {
    tab = sample_team().bo.open_tab("/?weeks=2")
    expect grid_of(tab) == ["22BB0AAAA22222", "2222C222233333", "00CCCCCCCCCCCC", "00000000000000"]
    expect tab.texts(css(".cover-grid th a")) == ["Payments", "Search", "Wiki", "Fax"]
    expect tab.texts(css(".cover.nobody")).join("") == "0".repeat(17)
    expect tab.texts(css(".cover.one")).join("") == "BBAAAA{"C".repeat(13)}"
    expect tab.texts(css(".absences th[scope=row]")) == ["Ann", "Bo", "Cy"]
    expect tab.count(css(".away")) == 3 + 5 + 2
  })
}

test "the figures, the gaps and the ranking sum up the grid" {
  play(() => {
    tab = sample_team().bo.open_tab("/?weeks=2")
    expect tab.texts(css(".stats dt, .stats dd")) == [
      "Services with a gap",
      "3",
      "Uncovered service-days",
      "17",
      "Known by one person",
      "1",
      "Known by nobody",
      "1",
    ]
    expect gaps_of(tab) == [
      "Wiki | Cy will be away | Mar 1 – Mar 2",
      "Fax | Nobody has a confirmed claim | Mar 1 – Mar 14",
      "Payments | Ann and Bo will be away | Mar 5",
    ]
    expect ranking_of(tab) == [
      "Fax | Nobody is learning it yet | No expert",
      "Wiki | Learning it: Bo | Only Cy",
      "Payments | Waiting to be confirmed: Cy | 2 experts, away together",
    ]
  })
}

test "the buttons choose which weeks are drawn" {
  play(() => {
    tab = sample_team().bo.open_tab("/")
    expect tab.is_visible("Mar 1 – Mar 28, 2027") and tab.is_disabled("Earlier weeks")
    tab.click("Later weeks")
    tab.click("2 weeks")
    expect tab.is_visible("Mar 29 – Apr 11, 2027") and grid_of(tab)[0] == "2BBBB222222222"
    expect tab.texts(css(".cover-grid thead b"))[..4] == ["29", "30", "31", "1"]
    tab.click("Earlier weeks")
    expect tab.is_visible("Mar 15 – Mar 28, 2027")
  })
}

test "each day is headed by its weekday's letter in English, whatever the browser's language" {
  language = each("en-US", "en-GB", "vi")
  play(() => {
    (_, tab) = (sample_team(), open_blank_tab())
    tab.set_language(language)
    tab.visit("/?weeks=1")
    sign_in_by_form(tab, "bo", "a-password")
    expect tab.texts(css(".cover-grid thead small")).join(" ") == "M T W T F S S"
  })
}

test "the arrow keys reach a cell, which says who is away and who doesn't count" {
  play(() => {
    tab = sample_team().bo.open_tab("/")
    tab.press_in("Search on Mar 2: Ann and Bo", "right")
    tab.press("up")
    expect tab.is_focused(role(:button, "Payments on Mar 3: only Bo"))
    expect tab.texts(css(`.cover[tabindex="0"]`)) == ["B"]
    tab.press("enter")
    expect tab.texts(css("dialog .badge")) == ["Away Mar 3 – Mar 5", "Here", "Unconfirmed"]
    expect not tab.is_visible("Everyone who could repair it is away.")
    tab.click("Close")
    tab.click("Payments on Mar 5: nobody")
    expect tab.is_visible("Everyone who could repair it is away.")
    tab.click("About this service")
    expect tab.texts(css("h1")) == ["Payments Critical"]
  })
}

test "an open grid follows a confirmation, and a real departure" {
  play(() => {
    team = sample_team()
    tab = team.bo.open_tab("/?weeks=2")
    team.ann.send(Server.claims.confirm(own_claim(team.cy, team.payments)))
    expect becomes_true(5s, () => grid_of(tab)[0] == "2222C222233333")
    team.admin.send(Server.people.set_has_left(team.ann_id, true))
    expect becomes_true(5s, () => grid_of(tab)[0] == "BB22CCCCC22222")
  })
}

test "the grid starts on the reader's own date, and moves on at their midnight" {
  play(() => {
    _ = sample_team()
    wait(55m)
    tab = open_blank_tab()
    tab.set_time_zone("Pacific/Honolulu")
    tab.visit("/?weeks=2")
    sign_in_by_form(tab, "bo", "a-password")
    expect tab.is_visible("Feb 28 – Mar 13, 2027") and grid_of(tab)[2] == "000CCCCCCCCCCC"
    wait(6m)
    expect tab.is_visible("Mar 1 – Mar 14, 2027")
  })
}

test "a new team is told where to begin" {
  play(() => {
    tab = signed_in("admin").open_tab("/")
    tab.click("List your services")
    expect tab.is_visible("Add a service")
  })
}

test "people who share their initials read differently, and the same in every grid" {
  play(() => {
    team = sample_team()
    rename(team.ann, "Ann Lee")
    rename(team.cy, "Alex Liu")
    tab = team.admin.open_tab("/?weeks=1")
    expect grid_of(tab)[..2] == ["22BB0AnLAnL", "2222AlL22"]
    expect tab.texts(css(".name-key li")) == ["AlL Alex Liu", "AnL Ann Lee"]

    tab.visit("/services/{team.payments}")
    expect tab.texts(css("#cell-0-5, .name-key li")) == ["AnL", "AnL Ann Lee"]
    tab.visit("/what-if")
    tab.click("Alex Liu leaves")
    expect tab.texts(css("#cell-0-5")) == ["AnL"]
  })
}

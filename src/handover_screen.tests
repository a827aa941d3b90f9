// The figures are worked out by hand from leaving_team.tests.
import test_tabs { css }
import server/scenarios { becomes_true, wait }
import ./claims
import ./helpers/leaving_team { leaving_team, team_in_handover }
import ./helpers/requests { give_last_day, make_expert, name_successor, own_claim }
import ./helpers/screens { gaps_of, grid_of, handover_of, open_handover, takeovers_of }
import ./helpers/users { signed_in }
import ./main { play }
import ./people

with scenarios, test_tabs

test "everyone sees a handover, and only a manager has its buttons" {
  play(() => {
    team = leaving_team()
    tab = open_handover(team.di)
    expect handover_of(tab) == [
      "Fax | 0 experts stay | No successor",
      "Payments | 1 expert stays | No successor",
      "Search | 2 experts stay | No successor",
    ]
    expect tab.count(css("main button")) == 0
    tab.visit("/team/handovers/{team.di_id}")
    expect tab.is_visible("There's no such handover")
    give_last_day(team.maya, team.di_id, 5)
    expect becomes_true(5s, () => tab.is_visible("Di isn't confirmed for any service."))
  })
}

test "no expert staying has the ranking's red, and one its amber" {
  play(() => {
    team = team_in_handover()
    (tab, grid) = (open_handover(team.maya), team.maya.open_tab("/"))
    (red, amber) = (css(".badge.danger"), css(".badge.warning"))
    expect tab.texts(red) == ["0 experts stay"] and grid.texts(red).has("No expert")
    expect tab.texts(amber).has("1 expert stays") and grid.texts(amber).has("Only Bo")
    expect tab.texts(css(".handover small .badge")) == ["0 experts stay", "1 expert stays"]
  })
}

test "a manager picks a successor by their claim and days together, replaces them and removes them" {
  play(() => {
    tab = open_handover(leaving_team().maya)
    tab.click("Name a successor for Payments")
    expect tab.texts(css(".choices .titled > span")) == ["Di", "Maya", "Cy"]
    tab.click("Cancel")
    tab.click("Name a successor for Fax")
    expect tab.texts(css(".choices .titled > *")).chunks(2).map(it => it.join(", ")) == [
      "Cy Learning, 5 days together",
      "Bo, 9 days together",
      "Di, 9 days together",
      "Maya, 9 days together",
    ]
    tab.click("Name Cy")
    expect tab.texts(css(".successor > *"))[..2] == ["Cy Learning", "5 days together"]
    tab.click("Replace the successor for Fax")
    tab.click("Name Di")
    expect tab.texts(css(".successor > *"))[..2] == ["Di Not started", "9 days together"]
    tab.click("Remove the successor for Fax")
    expect handover_of(tab)[0] == "Fax | 0 experts stay | No successor"
  })
}

test "naming someone changes no cell, and the row then follows their claim both ways" {
  play(() => {
    team = leaving_team()
    (tab, grid) = (open_handover(team.bo), team.bo.open_tab("/"))
    (cells, gaps) = (grid_of(grid), gaps_of(grid))
    name_successor(team.maya, team.fax, team.ann_id, team.di_id)
    expect handover_of(tab)[0] == "Fax | 0 experts stay | Di Not started" and grid_of(grid) == cells

    team.di.send(Server.claims.make(team.fax, ""))
    expect handover_of(tab)[0] == "Fax | 0 experts stay | Di Waiting to be confirmed"
    team.ann.send(Server.claims.confirm(own_claim(team.di, team.fax)))
    expect handover_of(tab) == [
      "Payments | 1 expert stays | No successor",
      "Fax | 1 expert stays | Di Done",
      "Search | 2 experts stay | No successor",
    ]
    expect gaps_of(grid) == gaps[2..]
    team.ann.send(Server.claims.unconfirm(own_claim(team.di, team.fax)))
    expect handover_of(tab)[0] == "Fax | 0 experts stay | Di Waiting to be confirmed"
      and gaps_of(grid) == gaps
  })
}

test "a row loses its successor to a last day, and comes back without one after a withdrawal" {
  play(() => {
    team = leaving_team()
    tab = open_handover(team.bo)
    name_successor(team.maya, team.fax, team.ann_id, team.di_id)
    name_successor(team.maya, team.payments, team.ann_id, team.cy_id)
    for day in [some(122), none] { give_last_day(team.maya, team.di_id, day) }  // June 30
    expect handover_of(tab)[..2]
      == ["Fax | 0 experts stay | No successor", "Payments | 1 expert stays | Cy Not started"]
    team.ann.send(Server.claims.withdraw(own_claim(team.ann, team.payments)))
    expect handover_of(tab)
      == ["Fax | 0 experts stay | No successor", "Search | 2 experts stay | No successor"]
    make_expert(team.ann, team.payments, team.bo)
    expect handover_of(tab)[1] == "Payments | 1 expert stays | No successor"
  })
}

test "a handover is overdue after the last day, and ends when the leaver is marked" {
  play(() => {
    team = leaving_team()
    name_successor(team.maya, team.fax, team.ann_id, team.di_id)
    wait(24h * 14)
    (ann, maya) = (signed_in("Ann"), signed_in("admin"))
    (tab, grid) = (open_handover(maya), maya.open_tab("/"))
    expect not grid_of(ann.open_tab("/")).join("").contains("A")
      and grid_of(grid)[2] == "0".repeat(28)
    expect tab.texts(css(".successor > *"))
      == ["Di Not started Overdue", "0 days together", "No successor", "No successor"]

    for has_left in [true, false] { maya.send(Server.people.set_has_left(team.ann_id, has_left)) }
    expect handover_of(tab).is_empty() and tab.is_visible("There's no such handover")
    expect grid_of(grid)[2] == "A".repeat(28) and not grid.is_visible("Who's leaving")
  })
}

test "a manager who was choosing when someone else named a successor is stopped" {
  is_offline = each(false, true)
  play(() => {
    team = leaving_team()
    tab = open_handover(team.maya)
    tab.click("Name a successor for Fax")
    if is_offline { tab.set_network(:offline) }
    name_successor(team.maya, team.fax, team.ann_id, team.di_id)
    wait(2s)
    tab.click("Name Cy")
    tab.set_network(:ok)
    wait(20s)
    expect tab.has_text(css("dialog"), "Di is named now.")
    expect handover_of(open_handover(team.bo))[0] == "Fax | 0 experts stay | Di Not started"
  })
}

test "a successor's Claims screen has what they've yet to take over, soonest first" {
  play(() => {
    team = leaving_team()
    give_last_day(team.maya, team.bo_id, 0)
    name_successor(team.maya, team.fax, team.ann_id, team.di_id)
    expect takeovers_of(team.di) == ["Fax", "From Ann, by Mar 12", "Not started"]
    expect takeovers_of(team.cy).is_empty()

    name_successor(team.maya, team.search, team.bo_id, team.di_id)
    late: List<Text> = ["Search", "From Bo, by Feb 28", "Not started", "Overdue"]
    expect takeovers_of(team.di) == late + ["Fax", "From Ann, by Mar 12", "Not started"]
    make_expert(team.di, team.fax, team.ann)
    expect takeovers_of(team.di) == late
  })
}

test "the ranking names each successor who isn't done once, unless they're ticked" {
  play(() => {
    team = leaving_team()
    give_last_day(team.maya, team.bo_id, 19)
    name_successor(team.maya, team.fax, team.ann_id, team.di_id)
    for id in [team.ann_id, team.bo_id] { name_successor(team.maya, team.payments, id, team.cy_id) }
    both: List<Text> = ["Payments", "Taking over: Cy", "Fax", "Taking over: Di", "Search"]
    expect team.bo.open_tab("/").texts(css("#needs a, .taking-over")) == both

    tab = team.maya.open_tab("/what-if")
    tab.click("Ann leaves")
    expect tab.texts(css("#needs a, .taking-over")) == both
    tab.click("Di leaves")
    expect tab.texts(css(".taking-over")) == ["Taking over: Cy"]
    tab.type("Di's last day", "2027-06-30")
    expect tab.texts(css(".taking-over")) == ["Taking over: Cy"]

    make_expert(team.cy, team.payments, team.ann)
    expect team.bo.open_tab("/").texts(css("#needs a, .taking-over"))
      == ["Fax", "Taking over: Di", "Payments", "Search"]
  })
}

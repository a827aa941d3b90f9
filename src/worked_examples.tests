// Longer stories that cross several screens, with their figures worked out by hand.
import test_tabs { css, open_tab }
import server/scenarios { checkpoint, wait }
import ./helpers/leaving_team { team_with_successors }
import ./helpers/requests { give_last_day, make_expert, name_successor }
import ./helpers/screens {
  gaps_of, grid_of, handover_of, manage, notice_of, open_handover, period_of, sign_in_by_form,
  takeovers_of, tick, totals_of, type_days, warned_of,
}
import ./helpers/users { invited, mailed_code, rename, send_invitation }
import ./main { play }

with scenarios, test_tabs

// This is the example in README.md, so change them together.
test "a new team gets as far as its first gap" {
  play(() => {
    (admin, since) = (open_tab("/"), checkpoint())
    sign_in_by_form(admin, "admin", "a-password")
    admin.click("Invite your team")
    admin.type("Their name", "Ann")
    admin.type("Their email", "ann@example.com")
    admin.click("Invite")

    ann = open_tab("/reset#{mailed_code("Ann", since)}", browser: "private")
    ann.type("Password", "a-password")
    ann.click("Set password")
    ann.click("Sign in with it")
    sign_in_by_form(ann, "ann", "a-password")

    admin.click("Services")
    admin.click("Add a service")
    admin.type("Name", "Payments")
    admin.click("Add")
    admin.click("Coverage")
    expect grid_of(admin) == ["0".repeat(28)] and totals_of(admin) == ["1", "28", "0", "1"]

    ann.click("Claims")
    ann.click("I can repair Payments")
    ann.click("Ask for confirmation")
    wait(5s)
    expect grid_of(admin) == ["0".repeat(28)] and totals_of(admin) == ["1", "28", "0", "1"]

    admin.click(css(`nav a[href="/claims"]`))
    admin.click("Confirm Ann on Payments")
    admin.click("Coverage")
    expect grid_of(admin) == ["A".repeat(28)] and totals_of(admin) == ["0", "0", "1", "0"]

    ann.click("Time off")
    type_days(ann, "2027-03-02", "2027-03-04")
    expect ann.texts(css(".consequences li")) == ["Payments on Mar 2 – Mar 4"]
    ann.click("Add time off")
    ann.click("Coverage")
    expect grid_of(ann) == ["A000{"A".repeat(24)}"] and ann.count(css(".cover.nobody")) == 3
    expect totals_of(ann) == ["1", "3", "1", "0"]
    expect gaps_of(ann) == ["Payments | Ann will be away | Mar 2 – Mar 4"]
  })
}

test "with two leavers, a warning lists a successor once for each, and clearing one day spares the other" {
  play(() => {
    team = team_with_successors()
    give_last_day(team.maya, team.bo_id, 26)
    name_successor(team.maya, team.payments, team.bo_id, team.cy_id)
    name_successor(team.maya, team.search, team.bo_id, team.di_id)
    tab = team.maya.open_tab("/team/accounts")
    manage(tab, "Di", "Set a last day")
    expect warned_of(tab)
      == ["Di for Fax, from Ann", "Di for Search, from Ann", "Di for Search, from Bo"]
    tab.click("Cancel")

    manage(tab, "Bo", "Change the last day")
    tab.click("Clear the last day")
    expect warned_of(tab) == ["Cy for Payments, from Bo", "Di for Search, from Bo"]
    tab.click("Clear it")
    expect handover_of(open_handover(team.di)) == [
      "Fax | 0 experts stay | Di Not started",
      "Payments | 1 expert stays | Cy Not started",
      "Search | 2 experts stay | Di Not started",
    ]
  })
}

test "a warning lists invitations by name, and counts them once there are six" {
  play(() => {
    (maya, (max, _)) = (team_with_successors().maya, invited("Max", :manager))
    for name in ["Uma", "Pat", "Quin", "Raj", "Sam"] { _ = send_invitation(max, name) }
    tab = maya.open_tab("/team/accounts")
    manage(tab, "Max", "Mark as having left")
    expect tab.has_text(css("dialog"), "Invitations that will be withdrawn for good:")
    expect warned_of(tab) == ["Pat", "Quin", "Raj", "Sam", "Uma"]
    tab.click("Cancel")

    _ = send_invitation(max, "Tom")
    manage(tab, "Max", "Mark as having left")
    expect tab.has_text(css("dialog"), "Invitations that will be withdrawn for good (6):")
    expect warned_of(tab) == ["Pat", "Quin", "Raj", "Sam", "Tom", "Uma"]
  })
}

test "a confirmer's new name is shown, and a successor who is done is dropped with no warning" {
  play(() => {
    team = team_with_successors()
    make_expert(team.cy, team.payments, team.bo)
    rename(team.bo, "Bo Chen")
    expect team.cy.open_tab("/claims").is_visible("Confirmed by Bo Chen on Mar 1, 2027")

    tab = team.maya.open_tab("/team/accounts")
    manage(tab, "Cy", "Set a last day")
    expect not tab.has_text(css("dialog"), "for good")
    tab.type(css("dialog input"), "2027-06-30")
    tab.click("Save")
    expect tab.count(css("dialog")) == 0
    expect handover_of(open_handover(team.di))[1] == "Payments | 1 expert stays | No successor"
  })
}

test "removing a service asks only about its claims, and takes its successor with it" {
  play(() => {
    team = team_with_successors()
    tab = team.maya.open_tab("/services/{team.fax}")
    tab.click("Remove")
    expect tab.texts(css("dialog p"))
      == ["It has 1 claim, which will go too. This can't be undone."]
    tab.click("Remove it")
    tab.click("Coverage")
    expect totals_of(tab) == ["1", "3", "1", "0"] and tab.texts(css("#needs a")) == ["Payments"]
    expect takeovers_of(team.di) == ["Search", "From Ann, by Mar 12", "Not started"]
  })
}

test "a preview of two weeks leads to the two after a last day that ends them, and back" {
  play(() => {
    tab = team_with_successors().maya.open_tab("/what-if")
    tab.click("2 weeks")
    tick(tab, "Cy", "2027-03-14")
    expect totals_of(tab)
      == ["1", "No change", "3", "No change", "1", "No change", "1", "No change"]
    expect notice_of(tab) == "Cy is still here throughout these weeks."

    tab.click("Show the weeks after")
    expect period_of(tab) == "Mar 15 – Mar 28, 2027"
    expect tab.texts(css(".stats dt + dd")) == ["3", "20", "2", "1"]
    expect tab.texts(css("#needs a")) == ["Fax", "Payments", "Search"]
    tab.click("Today")
    expect period_of(tab) == "Mar 1 – Mar 14, 2027"
    expect notice_of(tab) == "Cy is still here throughout these weeks."
  })
}

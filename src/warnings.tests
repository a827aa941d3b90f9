// What someone is told before a step takes something away for good. The team is in
// leaving_team.tests.
import test_tabs { BrowserTab, css }
import server/scenarios { TestClient, wait }
import ./account { signed_in }
import ./claims { make_expert }
import ./handover_screen { open_handover, rows_of }
import ./invitations { accepts, gets_new_link, send_invitation }
import ./leaving_team { team_with_successors }
import ./main { play }
import ./people { id_of, invited }
import ./successors { name_successor }

with scenarios, test_tabs

// Chooses this from their menu under Accounts.
fn manage(tab: BrowserTab, name: Str, choice: Str) {
  tab.click("Manage {name.lower_ascii()}@example.com")
  tab.click(choice)
}

// Returns what the open dialog lists as going for good.
fn warned_of(tab: BrowserTab) -> List<Text> {
  lines = tab.texts(css("dialog p"))
    .flat_map(text => text.split_text("• ").list()[1..].map(it => Text(it.trim())))
  expect lines.is_empty() or tab.texts(css("dialog p")).any(text => text.contains("for good"))
  lines
}

fn still_invited(manager: TestClient) -> List<Text> {
  manager.send(Server.people.list()).filter(it => it.is_invited).map(it => it.name)
}

test "a manager is told whose invitations go with a leaver, and only those go" {
  play(() => {
    (maya, (ada, _)) = (team_with_successors().maya, invited("Ada", :admin))
    pat_code = send_invitation(ada, "Pat", :admin)
    expect accepts(send_invitation(ada, "Quin"))
    _ = send_invitation(ada, "Sam")
    sam_code = send_invitation(maya, "Sam")

    tab = maya.open_tab("/team/accounts")
    manage(tab, "Ada", "Mark as having left")
    expect warned_of(tab) == ["Pat"]
    tab.click("Cancel")
    expect still_invited(maya) == ["Pat", "Sam"]
    manage(tab, "Ada", "Mark as having left")
    tab.click("Yes, they've left")
    expect not tab.is_visible("Pat") and not accepts(pat_code) and not gets_new_link("Pat")
    expect signed_in("Quin").send(Server.account.my_name()) == "Quin" and accepts(sam_code)

    manage(tab, "Ada", "Mark as back")
    expect not accepts(pat_code) and accepts(send_invitation(maya, "Pat"))
  })
}

test "a change of role asks first only if it's a demotion that withdraws an invitation" {
  play(() => {
    (team, (max, _)) = (team_with_successors(), invited("Max", :manager))
    code = send_invitation(max, "Pat")
    name_successor(team.maya, team.fax, team.ann_id, id_of(team.maya, "Pat"))
    tab = team.maya.open_tab("/team/accounts")
    manage(tab, "Max", "Make admin")
    expect tab.count(css("dialog")) == 0 and still_invited(team.maya) == ["Pat"]

    manage(tab, "Max", "Make manager")
    expect warned_of(tab) == ["Pat", "Pat for Fax, from Ann"]
    tab.click("Cancel")
    expect max.send(Server.account.is_admin()) and still_invited(team.maya) == ["Pat"]
    manage(tab, "Max", "Make manager")
    tab.click("Change their role")
    expect not max.send(Server.account.is_admin()) and not accepts(code)
    expect rows_of(open_handover(team.bo))[0] == "Fax | 0 experts stay | No successor"

    manage(tab, "Max", "Make engineer")
    expect tab.count(css("dialog")) == 0 and not max.send(Server.account.is_manager())
  })
}

test "an invitation that's sent while the question is open gets a question too" {
  play(() => {
    (maya, (ada, _)) = (signed_in("admin"), invited("Ada", :admin))
    tab = maya.open_tab("/team/accounts")
    manage(tab, "Ada", "Mark as having left")
    expect warned_of(tab).is_empty()
    _ = send_invitation(ada, "Pat")
    tab.click("Yes, they've left")
    expect warned_of(tab) == ["Pat"] and still_invited(maya) == ["Pat"]
    tab.click("Yes, they've left")
    expect tab.count(css("dialog")) == 0 and still_invited(maya).is_empty()
  })
}

const di_for_both: List<Text> = ["Di for Fax, from Ann", "Di for Search, from Ann"]

test "marking a leaver as having left first lists their successors who aren't done" {
  play(() => {
    team = team_with_successors()
    make_expert(team.cy, team.payments, team.maya)
    wait(24h * 14)
    (tab, handover) =
      (signed_in("admin").open_tab("/team/accounts"), open_handover(signed_in("Bo")))
    rows = rows_of(handover)
    manage(tab, "Ann", "Mark as having left")
    expect warned_of(tab) == di_for_both
    tab.click("Cancel")
    expect rows_of(handover) == rows
    manage(tab, "Ann", "Mark as having left")
    tab.click("Yes, they've left")
    expect not signed_in("Di").open_tab("/claims").is_visible("Yours to take over")

    manage(tab, "Bo", "Mark as having left")
    expect tab.texts(css("dialog h2, dialog p")) == [
      "Has Bo left?",
      "They'll be signed out, and their claims will stop counting for everyone. This isn't a preview.",
    ]
  })
}

test "a last day, its clearing and a successor's leaving each list whom they'd drop" {
  play(() => {
    tab = team_with_successors().maya.open_tab("/team/accounts")
    manage(tab, "Cy", "Set a last day")
    expect warned_of(tab) == ["Cy for Payments, from Ann"]
    tab.click("Cancel")
    manage(tab, "Bo", "Set a last day")
    expect not tab.has_text(css("dialog"), "for good")
    tab.click("Cancel")
    manage(tab, "Di", "Mark as having left")
    expect warned_of(tab) == di_for_both
    tab.click("Cancel")
    manage(tab, "Ann", "Change the last day")
    expect warned_of(tab).is_empty()
    tab.click("Clear the last day")
    expect warned_of(tab) == ["Cy for Payments, from Ann"] + di_for_both
  })
}

test "ending a leaver's claim lists that row's successor, and ending anyone else's lists nobody" {
  play(() => {
    team = team_with_successors()
    for (person, button) in [
      (team.maya, "Unconfirm Ann on Fax"),
      (team.ann, "Withdraw Ann on Fax"),
    ] {
      tab = person.open_tab("/services/{team.fax}")
      tab.click(button)
      expect warned_of(tab) == ["Di for Fax, from Ann"]
    }

    tab = team.maya.open_tab("/services/{team.search}")
    tab.click("Unconfirm Bo on Search")
    expect tab.texts(css("dialog h2, dialog p"))
      == ["Unconfirm this claim?", "Bo will stop counting as cover for Search."]
  })
}

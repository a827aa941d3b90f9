// What someone is told before a step takes something away for good. The team is in
// leaving_team.tests.
import test_tabs { BrowserTab, css, role }
import server/scenarios { TestClient, wait }
import ../share/directory { Directory }
import ./account
import ./claims
import ./helpers/leaving_team { LeavingTeam, team_with_successors }
import ./helpers/requests { add_service, give_last_day, make_expert, name_successor }
import ./helpers/screens { handover_of, manage, open_handover, phone_width, warned_of }
import ./helpers/users { accepts, gets_new_link, id_of, invited, send_invitation, signed_in }
import ./main { play }
import ./people
import ./team

with scenarios, test_tabs

fn still_invited(manager: TestClient) -> List<Text> {
  manager.send(Server.people.list()).filter(it => it.is_invited).map(it => it.name)
}

test "a manager is told whose invitations go with a leaver, and only those go" {
  play(() => {
    (maya, (ada, _)) = (team_with_successors().maya, invited("Ada", :admin))
    pat_code = send_invitation(ada, "Pat", :admin)
    expect accepts(send_invitation(ada, "Quin"))
    _ = send_invitation(ada, "Sam")
    sam_code = send_invitation(maya, "Sam")

    tab = maya.open_tab("/team/accounts")
    manage(tab, "Ada", "Mark as having left")
    expect warned_of(tab) == ["Pat"]
    tab.click("Cancel")
    expect still_invited(maya) == ["Pat", "Sam"]
    manage(tab, "Ada", "Mark as having left")
    tab.click("Yes, they've left")
    expect not tab.is_visible("Pat") and not accepts(pat_code) and not gets_new_link("Pat")
    expect signed_in("Quin").send(Server.account.my_name()) == "Quin" and accepts(sam_code)

    manage(tab, "Ada", "Mark as back")
    expect not accepts(pat_code) and accepts(send_invitation(maya, "Pat"))
  })
}

test "a change of role asks first only if it's a demotion that withdraws an invitation" {
  play(() => {
    (team, (max, _)) = (team_with_successors(), invited("Max", :manager))
    code = send_invitation(max, "Pat")
    name_successor(team.maya, team.fax, team.ann_id, id_of(team.maya, "Pat"))
    tab = team.maya.open_tab("/team/accounts")
    manage(tab, "Max", "Make admin")
    expect tab.count(css("dialog")) == 0 and still_invited(team.maya) == ["Pat"]

    manage(tab, "Max", "Make manager")
    expect warned_of(tab) == ["Pat", "Pat for Fax, from Ann"]
    tab.click("Cancel")
    expect max.send(Server.account.is_admin()) and still_invited(team.maya) == ["Pat"]
    manage(tab, "Max", "Make manager")
    tab.click("Change their role")
    expect not max.send(Server.account.is_admin()) and not accepts(code)
    expect handover_of(open_handover(team.bo))[0] == "Fax | 0 experts stay | No successor"

    manage(tab, "Max", "Make engineer")
    expect tab.count(css("dialog")) == 0 and not max.send(Server.account.is_manager())
  })
}

test "an invitation that's sent while the question is open gets a question too" {
  play(() => {
    (maya, (ada, _)) = (signed_in("admin"), invited("Ada", :admin))
    tab = maya.open_tab("/team/accounts")
    manage(tab, "Ada", "Mark as having left")
    expect warned_of(tab).is_empty()
    _ = send_invitation(ada, "Pat")
    tab.click("Yes, they've left")
    expect warned_of(tab) == ["Pat"] and still_invited(maya) == ["Pat"]
    tab.click("Yes, they've left")
    expect tab.count(css("dialog")) == 0 and still_invited(maya).is_empty()
  })
}

const di_for_both: List<Text> = ["Di for Fax, from Ann", "Di for Search, from Ann"]

test "marking a leaver as having left first lists their successors who aren't done" {
  play(() => {
    team = team_with_successors()
    make_expert(team.cy, team.payments, team.maya)
    wait(24h * 14)
    (tab, handover) =
      (signed_in("admin").open_tab("/team/accounts"), open_handover(signed_in("Bo")))
    rows = handover_of(handover)
    manage(tab, "Ann", "Mark as having left")
    expect warned_of(tab) == di_for_both
    tab.click("Cancel")
    expect handover_of(handover) == rows
    manage(tab, "Ann", "Mark as having left")
    tab.click("Yes, they've left")
    expect not signed_in("Di").open_tab("/claims").is_visible("Yours to take over")

    manage(tab, "Bo", "Mark as having left")
    expect tab.texts(css("dialog h2, dialog p")) == [
      "Has Bo left?",
      "They'll be signed out, and their claims will stop counting for everyone. This isn't a preview.",
    ]
  })
}

test "a last day, its clearing and a successor's leaving each list whom they'd drop" {
  play(() => {
    tab = team_with_successors().maya.open_tab("/team/accounts")
    manage(tab, "Cy", "Set a last day")
    expect warned_of(tab) == ["Cy for Payments, from Ann"]
    tab.click("Cancel")
    manage(tab, "Bo", "Set a last day")
    expect not tab.has_text(css("dialog"), "for good")
    tab.click("Cancel")
    manage(tab, "Di", "Mark as having left")
    expect warned_of(tab) == di_for_both
    tab.click("Cancel")
    manage(tab, "Ann", "Change the last day")
    expect warned_of(tab).is_empty()
    tab.click("Clear the last day")
    expect warned_of(tab) == ["Cy for Payments, from Ann"] + di_for_both
  })
}

test "ending a leaver's claim lists that row's successor, and ending anyone else's lists nobody" {
  play(() => {
    team = team_with_successors()
    for (person, button) in [
      (team.maya, "Unconfirm Ann on Fax"),
      (team.ann, "Withdraw Ann on Fax"),
    ] {
      tab = person.open_tab("/services/{team.fax}")
      tab.click(button)
      expect warned_of(tab) == ["Di for Fax, from Ann"]
      tab.click("Cancel")
      tab.close()
    }

    tab = team.maya.open_tab("/services/{team.search}")
    tab.click("Unconfirm Bo on Search")
    expect tab.texts(css("dialog h2, dialog p"))
      == ["Unconfirm this claim?", "Bo will stop counting as cover for Search."]
  })
}

test "a screen that's out of date still warns, and is then allowed to go ahead" {
  is_last_day = each(true, false)
  play(() => {
    team = team_with_successors()
    _ = send_invitation(team.maya, "Pat")
    name = if is_last_day { "Bo" } else { "Pat" }
    tab = team.maya.open_tab("/team/accounts")
    if is_last_day {
      manage(tab, name, "Set a last day")
      tab.type(css("dialog input"), "2027-03-26")
    }

    tab.set_network(:offline)
    name_successor(team.maya, team.fax, team.ann_id, id_of(team.maya, name))
    if is_last_day { tab.click("Save") } else { manage(tab, name, "Withdraw the invitation") }
    tab.set_network(:ok)
    wait(20s)
    expect warned_of(tab).has("{name} for Fax, from Ann")
    handover = open_handover(team.di)
    expect handover_of(handover)[0] == "Fax | 0 experts stay | {name} Not started"
    tab.click(if is_last_day { "Set the day" } else { "Withdraw" })
    expect handover_of(handover).has("Fax | 0 experts stay | No successor")
    expect tab.count(css("dialog")) == 0
  })
}

test "a warning that's too long for a phone keeps its question and its buttons in view" {
  set_time_limit(3m)
  play(() => {
    team = team_with_successors()
    for i in 0..40 {
      id = add_service(team.maya, "Service {i}")
      make_expert(team.ann, id, team.maya)
      name_successor(team.maya, id, team.ann_id, team.di_id)
    }

    tab = team.maya.open_tab("/team/accounts")
    tab.resize(phone_width, 600)
    manage(tab, "Ann", "Mark as having left")
    expect warned_of(tab).size == 43 and tab.bounding_box(css("dialog h2")).y > 0.0
    expect tab.has_text(css("dialog"), "for good (43):")
    cancel = tab.bounding_box("Cancel")
    expect cancel.y + cancel.height < 600.0
  })
}

// Ann and Bo are both leaving, and their successors are at every stage. Max has invited Pat.
//
//   Service    From Ann           From Bo
//   Fax        Pat, not started
//   Payments   Cy, done           Di, waiting
//   Search     Di, learning       Di, learning
fn team_with_much_to_lose() -> LeavingTeam {
  team = team_with_successors()
  _ = send_invitation(invited("Max", :manager).0, "Pat")
  give_last_day(team.maya, team.bo_id, 19)
  name_successor(team.maya, team.fax, team.ann_id, id_of(team.maya, "Pat"))
  for id in [team.payments, team.search] { name_successor(team.maya, id, team.bo_id, team.di_id) }
  make_expert(team.cy, team.payments, team.maya)
  team.di.send(Server.claims.make(team.payments, ""))
  team.di.send(Server.claims.start_learning(team.search))
  team
}

// Returns the successors who weren't done, and are no longer named.
fn dropped_between(before: Directory, after: Directory) -> List<Text> {
  var dropped = List<Text>()
  for i, service in before.services {
    for named in service.successors {
      if after.services[i].successors.has(named) or service.has_expert(named.person_id) { continue }
      leaver = before.member(named.leaver_id) else panic("not listed")
      dropped.push("{named.name} for {service.details.name}, from {leaver.name}")
    }
  }

  dropped.sorted()
}

// Takes a step, first cancelling it if that's offered. The successors that it lists have to be just
// those that it then drops.
fn check_warning(tab: BrowserTab, manager: TestClient, begin: fn()) {
  (before, accounts) = (manager.send(Server.team.overview()), manager.send(Server.people.list()))
  begin()
  var warned = List<Text>()
  if tab.count(css("dialog")) > 0 {
    while tab.count(css("dialog")) > 0 { tab.press("escape") }
    expect manager.send(Server.team.overview()) == before
    expect manager.send(Server.people.list()) == accounts
    begin()
    warned = warned_of(tab).filter(line => line.contains(" for "))
    is_question = tab.count(css("dialog button.danger")) > 0
    tab.click(css(if is_question { "dialog button.danger" } else { "dialog button.primary" }))
    expect tab.count(css("dialog")) == 0
  }

  after = manager.send(Server.team.overview())
  expect after != before or manager.send(Server.people.list()) != accounts
  expect warned == dropped_between(before, after)
}

// These two find the controls for themselves, so they'd try one that's added later.
test "each choice under Accounts warns of just the successors that it drops" {
  set_time_limit(5m)
  (name, position) = (each("Ann", "Bo", "Cy", "Di", "Max", "Pat"), each(0..6))
  play(() => {
    maya = team_with_much_to_lose().maya
    tab = maya.open_tab("/team/accounts")
    tab.click("Manage {name.lower_ascii()}@example.com")
    var choices = tab.texts(role(:menuitem))
    tab.press("escape")
    if choices.has("Change the last day") { choices.push("Clear the last day") }
    expect choices.size <= 6
    choice = choices.get(position) else return
    check_warning(tab, maya, () => {
      if choice == "Clear the last day" {
        manage(tab, name, "Change the last day")
        tab.click(choice)
      } else {
        manage(tab, name, choice)
        if tab.count(css("dialog input")) > 0 { tab.type(css("dialog input"), "2027-03-26") }
      }
    })
  })
}

test "each button on a claim warns of just the successors that it drops" {
  set_time_limit(5m)
  (is_manager, which, row, position) = (each(true, false), each(0..3), each(1..=4), each(1..=2))
  play(() => {
    team = team_with_much_to_lose()
    service_id = [team.fax, team.payments, team.search][which]
    tab = (if is_manager { team.maya } else { team.ann }).open_tab("/services/{service_id}")
    button = css("#claims li:nth-of-type({row}) > button:nth-of-type({position})")
    if tab.count(button) == 1 { check_warning(tab, team.maya, () => tab.click(button)) }
  })
}

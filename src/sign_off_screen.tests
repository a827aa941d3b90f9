// The figures are worked out by hand from `team_in_handover`, in leaving_team.tests.
import test_tabs { BrowserTab, css }
import server/scenarios { TestClient, becomes_true, wait }
import ./claims
import ./helpers/leaving_team { team_in_handover }
import ./helpers/requests { give_last_day, name_successor, own_claim, still_waiting }
import ./helpers/screens { check_fits_phone, handover_of, open_handover, phone_width, totals_of }
import ./helpers/users { id_of, signed_in }
import ./main { play }

with scenarios, test_tabs

const both: List<Text> = ["Di on Fax", "Replaced the modem", "Cy on Payments", "Ran the failover"]
const look_again = "This handover has changed, so nothing was confirmed. Please look again."

// Presses "Sign off", and returns what's then listed.
fn open_list(tab: BrowserTab) -> List<Text> {
  tab.click("Sign off")
  list_of(tab)
}

fn list_of(tab: BrowserTab) -> List<Text> { tab.texts(css(".to-sign-off .titled > *")) }

// Returns what it says under their claims to Payments, Search and Fax.
fn histories_of(owner: TestClient) -> List<Text> {
  owner.open_tab("/claims").texts(css("#mine small"))
}

test "a manager reads the list and cancels, then accepts it, and the gaps close" {
  play(() => {
    team = team_in_handover()
    tab = open_handover(team.maya)
    expect open_list(tab) == both and not tab.has_text(css("dialog"), "your own")
    tab.click("Cancel")
    expect still_waiting(team.bo) == ["Cy on Payments", "Di on Fax"]
    expect totals_of(team.bo.open_tab("/")) == ["2", "20", "1", "1"]

    expect open_list(tab) == both
    tab.click("Confirm 2 claims")
    expect tab.is_visible("2 claims confirmed")
    expect handover_of(tab) == [
      "Fax | 1 expert stays | Di Done",
      "Payments | 2 experts stay | Cy Done",
      "Search | 2 experts stay | Di Learning",
    ]
    expect not tab.is_visible("Sign off") and list_of(tab).is_empty()
    expect totals_of(team.bo.open_tab("/")) == ["0", "0", "1", "0"]
    expect tab.is_visible("Last day Friday, March 12, 2027")
  })
}

test "the leaver signs off in her own name, and takes one confirmation back" {
  play(() => {
    team = team_in_handover()
    tab = open_handover(team.ann)
    expect open_list(tab) == both
    tab.click("Confirm 2 claims")
    for owner in [team.cy, team.di] {
      expect histories_of(owner).has("Confirmed by Ann on Mar 1, 2027")
    }

    fax = team.ann.open_tab("/services/{team.fax}")
    fax.click("Unconfirm Di on Fax")
    fax.click("Unconfirm")
    expect handover_of(tab)[..2] == [
      "Fax | 0 experts stay | Di Waiting to be confirmed",
      "Payments | 2 experts stay | Cy Done",
    ]
    expect totals_of(team.bo.open_tab("/")) == ["1", "17", "0", "1"]
    expect open_list(tab) == both[..2]
  })
}

test "a colleague has no button, and a claim that he confirms by itself stays his" {
  play(() => {
    team = team_in_handover()
    expect not open_handover(team.bo).is_visible("Sign off")
    team.bo.open_tab("/claims").click("Confirm Di on Fax")
    tab = open_handover(team.maya)
    expect open_list(tab) == both[2..]
    tab.click("Confirm 1 claim")
    expect tab.is_visible("1 claim confirmed") and still_waiting(team.bo).is_empty()
    expect histories_of(team.di).has("Confirmed by Bo on Mar 1, 2027")
  })
}

test "other people's claims stay waiting, and so does one that's made while the list is open" {
  is_behind = each(true, false)
  play(() => {
    team = team_in_handover()
    team.bo.send(Server.claims.make(team.fax, ""))
    team.di.send(Server.claims.make(team.payments, ""))
    tab = open_handover(team.maya)
    expect open_list(tab) == both
    if is_behind { tab.set_network(:offline) }
    team.di.send(Server.claims.make(team.search, ""))
    wait(3s)
    expect list_of(tab) == both
    tab.click("Confirm 2 claims")
    tab.set_network(:ok)
    expect becomes_true(20s, () => tab.is_visible("2 claims confirmed"))
    expect still_waiting(team.bo) == ["Bo on Fax", "Di on Payments", "Di on Search"]
  })
}

type Change = reworded | replaced | last_day_cleared

test "if a listed claim or its naming changes, nothing is confirmed until they've looked again" {
  (change, is_behind) = (Change.all[each(0..Change.all.size)], each(true, false))
  play(() => {
    team = team_in_handover()
    tab = open_handover(team.maya)
    expect open_list(tab) == both
    if is_behind { tab.set_network(:offline) }
    match change {
      :reworded => {
        team.cy.send(Server.claims.withdraw(own_claim(team.cy, team.payments)))
        team.cy.send(Server.claims.make(team.payments, "Only watched it"))
      }
      :replaced => name_successor(team.maya, team.payments, team.ann_id, team.di_id)
      :last_day_cleared => give_last_day(team.maya, team.ann_id, none)
    }

    wait(3s)
    tab.click("Confirm 2 claims")
    tab.set_network(:ok)
    expect becomes_true(20s, () => tab.is_visible(look_again))
    expect still_waiting(team.bo) == ["Cy on Payments", "Di on Fax"]
    wait(3s)
    tab.click("Back to the handover")
    expect not tab.is_visible(look_again)
    match change {
      :reworded => expect open_list(tab) == both[..3] + ["Only watched it"]
      :replaced => expect open_list(tab) == both[..2]
      :last_day_cleared => expect tab.is_visible("There's no such handover")
    }
  })
}

test "another leaver signs off only his own handover, though a claim may be in both" {
  play(() => {
    team = team_in_handover()
    give_last_day(team.maya, team.bo_id, 26)
    name_successor(team.maya, team.payments, team.bo_id, team.cy_id)
    (anns, own) = (open_handover(team.bo), team.bo.open_tab("/team/handovers/{team.bo_id}"))
    expect not anns.is_visible("Sign off") and open_list(own) == both[2..]
    own.click("Confirm 1 claim")
    expect own.is_visible("1 claim confirmed")
    expect handover_of(own)[0] == "Payments | 1 expert stays | Cy Done"
    expect handover_of(anns)[..2] == [
      "Fax | 0 experts stay | Di Waiting to be confirmed",
      "Payments | 1 expert stays | Cy Done",
    ]
  })
}

test "the leaver can sign off after her last day, and still sign in" {
  play(() => {
    _ = team_in_handover()
    wait(24h * 14)
    tab = open_handover(signed_in("Ann"))
    expect tab.count(css(".badge", text: "Overdue")) == 3 and open_list(tab) == both
    tab.click("Confirm 2 claims")
    expect open_handover(signed_in("Ann")).texts(css(".successor > span"))
      == ["Di Done", "Cy Done", "Di Learning Overdue"]
  })
}

test "a manager who is a successor signs off the rest, and leaves her own claim for a colleague" {
  play(() => {
    team = team_in_handover()
    name_successor(team.maya, team.search, team.ann_id, id_of(team.maya, "admin"))
    team.maya.send(Server.claims.make(team.search, ""))
    tab = open_handover(team.maya)
    expect open_list(tab) == both and tab.has_text(css("dialog"), "You can't confirm your own")
    tab.click("Confirm 2 claims")
    expect still_waiting(team.bo) == ["Maya on Search"] and not tab.is_visible("Sign off")
    expect open_list(open_handover(team.ann)) == ["Maya on Search"]
  })
}

test "a sign-off is saved and counted with no complaint, whatever the network does" {
  play(() => {
    team = team_in_handover()
    tab = open_handover(team.maya)
    expect open_list(tab) == both
    tab.set_network(each(:lost_request(1), :lost_reply(1), :repeat(5s)))
    tab.click("Confirm 2 claims")
    expect becomes_true(45s, () => tab.is_visible("2 claims confirmed"))
    wait(10s)  // The repeat arrives.
    expect still_waiting(team.bo).is_empty() and not tab.is_visible(look_again)
  })
}

test "someone who closes the list too late to stop a slow sign-off is still told of it" {
  play(() => {
    team = team_in_handover()
    tab = open_handover(team.maya)
    expect open_list(tab) == both
    tab.set_network(:late_request(3s))
    tab.click("Confirm 2 claims")
    tab.press("escape")
    expect becomes_true(20s, () => tab.is_visible("2 claims confirmed"))
    wait(10s)  // The first try arrives after the second.
    expect still_waiting(team.bo).is_empty() and not tab.is_visible(look_again)
  })
}

test "a list that's too long for a phone opens at its start, and fits its width" {
  set_time_limit(3m)
  play(() => {
    team = team_in_handover()
    team.di.send(Server.claims.make(team.search, "W".repeat(300)))
    tab = open_handover(team.maya)
    tab.resize(phone_width, 500)
    tab.click("Sign off")
    expect tab.bounding_box(css("dialog h2")).y > 0.0
    check_fits_phone(tab)
  })
}

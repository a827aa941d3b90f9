// Claims, as people make and confirm them on the page.
import test_tabs { css }
import server/scenarios { wait }
import ./claims
import ./helpers/requests { add_service, make_expert }
import ./helpers/users { invited, signed_in }
import ./main { play }

with scenarios, test_tabs

test "an engineer learns a service and claims it, and a colleague confirms that" {
  play(() => {
    wiki = add_service(signed_in("admin"), "Wiki")
    (ann, bo) = (invited("Ann").0.open_tab("/claims"), invited("Bo").0.open_tab("/claims"))
    ann.click("I'll learn Wiki")
    expect ann.texts(css("#mine small")) == ["Learning since Mar 1, 2027"]
    ann.click("I can repair Wiki")
    ann.type(css("textarea"), "I upgraded it")
    ann.click("Ask for confirmation")
    wait(5s)
    expect ann.is_visible("Nobody is waiting for your confirmation.")
      and ann.count(css("nav .count")) == 0
    expect bo.texts(css("nav .count")) == ["1"] and bo.is_visible("I upgraded it")

    bo.click("Confirm Ann on Wiki")
    wait(5s)
    expect ann.texts(css("#mine small")) == ["Confirmed by Bo on Mar 1, 2027"]
    bo.visit("/services/{wiki}")
    expect bo.texts(css("#claims .titled > span")) == ["Ann Confirmed"]
  })
}

test "taking cover away asks first, and a manager can send a claim back" {
  play(() => {
    (admin, ann) = (signed_in("admin"), invited("Ann").0)
    wiki = add_service(admin, "Wiki")
    make_expert(ann, wiki, admin)
    tab = admin.open_tab("/services/{wiki}")
    tab.click("Unconfirm Ann on Wiki")
    tab.click("Cancel")
    expect tab.texts(css("#claims .badge")) == ["Confirmed"]
    tab.click("Unconfirm Ann on Wiki")
    tab.click("Unconfirm")
    expect tab.texts(css("#claims .badge")) == ["Unconfirmed"]
    tab.click("Send back Ann on Wiki")
    expect tab.texts(css("#claims .badge")) == ["Learning"]

    own_tab = ann.open_tab("/services/{wiki}")
    own_tab.click("Withdraw Ann on Wiki")
    expect own_tab.is_visible("Nobody has said that they could repair this.")
  })
}

test "a confirmation is saved with no complaint, whatever the network does" {
  play(() => {
    admin = signed_in("admin")
    wiki = add_service(admin, "Wiki")
    invited("Ann").0.send(Server.claims.make(wiki, ""))
    tab = admin.open_tab("/services/{wiki}")
    tab.set_network(each(:lost_request(1), :lost_reply(1), :repeat(5s)))
    tab.click("Confirm Ann on Wiki")
    wait(45s)
    expect tab.texts(css("#claims .badge")) == ["Confirmed"]
    expect not tab.has_text(css("body"), "already been confirmed")
  })
}

test "someone whose confirmation is overtaken is told so" {
  play(() => {
    admin = signed_in("admin")
    invited("Ann").0.send(Server.claims.make(add_service(admin, "Wiki"), ""))
    (slow, quick) = (admin.open_tab("/claims"), invited("Bo").0.open_tab("/claims"))
    slow.set_network(:late_request(2s))
    slow.click("Confirm Ann on Wiki")
    quick.click("Confirm Ann on Wiki")
    wait(5s)
    expect slow.has_text(css("body"), "already been confirmed")
  })
}

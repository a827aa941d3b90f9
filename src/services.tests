import test_tabs { css }
import server/scenarios { anonymous, kill, start }
import ./helpers/requests { add_service, make_expert }
import ./helpers/users { invited, signed_in }
import ./main { play }

with scenarios

test "a manager lists services, which show by importance and then by name" with test_tabs {
  play(() => {
    tab = signed_in("admin").open_tab("/services")
    expect tab.is_visible("No services yet. A manager lists them here.")
    for (name, importance) in [
      ("Wiki", "standard"), ("api", "standard"), ("Payments", "critical"),
    ] {
      tab.click("Add a service")
      tab.type("Name", name)
      tab.type(css("dialog select"), importance)
      tab.click("Add")
    }

    expect tab.texts(css(".row-link")) == ["Payments", "api", "Wiki"]
  })
}

test "a name that's taken, or a link that isn't one, is explained" with test_tabs {
  play(() => {
    admin = signed_in("admin")
    _ = add_service(admin, "Payments")
    tab = admin.open_tab("/services")
    tab.click("Add a service")
    tab.type("Name", " PAYMENTS ")
    tab.click("Add")
    expect tab.is_visible("There's already a service with that name.")
    tab.type("Runbook link", "javascript:alert(1)")
    tab.click("Add")
    expect tab.is_visible("Enter a link that starts with https:// or http://.")
  })
}

test "a runbook link that's saved is shown, and one that couldn't be is refused" with test_tabs {
  (link, is_usable): (Str, Bool) = each(
    ("https://ops@wiki.example/fax", false),
    (`https://wiki.example/ops\fax`, false),
    ("https://wiki example/fax", false),
    ("https://", false),
    ("https://wiki.example/Fax runbook#restart", true),
    ("http://wiki:8090/fax?v=2", true),
  )
  play(() => {
    admin = signed_in("admin")
    tab = admin.open_tab("/services/{add_service(admin, "Fax")}")
    tab.click("Edit")
    tab.type("Runbook link", link)
    tab.click("Save")
    expect tab.texts(css("main header a")).has("Runbook") == is_usable
    expect tab.has_text(css("body"), "That link can't be opened.") != is_usable
  })
}

test "an engineer can't add a service, and a visitor can't see any" with test_tabs {
  play(() => {
    ann = invited("ann").0
    expect not ann.open_tab("/services").is_visible("Add a service")
    expect add_service(ann, "Wiki") fails e and e.message == "Only a manager can add a service."
    expect anonymous().send(Server.team.overview()) fails e and e.kind is :signed_out
  })
}

test "a service is added once, even if it's sent again after the server is killed" {
  play(() => {
    admin = signed_in("admin")
    same_call = admin.with_header("idempotency-key", "k1")
    id = add_service(same_call, "Wiki")
    kill()
    start([])
    expect add_service(same_call, "Wiki") == id
    expect admin.send(Server.team.overview()).services.size == 1
  })
}

test "a manager edits a service, and then removes it with its claims" with test_tabs {
  play(() => {
    admin = signed_in("admin")
    make_expert(invited("ann").0, add_service(admin, "Wiki"), admin)
    tab = admin.open_tab("/services")
    tab.click("Wiki")
    tab.click("Edit")
    tab.type("What it does", "Holds the handbook")
    tab.type("Runbook link", "https://docs.example/wiki")
    tab.click("Save")
    expect tab.is_visible("Holds the handbook")
    expect tab.attribute("Runbook", "href") == "https://docs.example/wiki"

    tab.click("Remove")
    expect tab.has_text(css("dialog"), "It has 1 claim,")
    tab.click("Remove it")
    expect tab.is_visible("No services yet. A manager lists them here.")
  })
}

test "a service isn't changed by an engineer, or from a screen that's out of date" {
  play(() => {
    (admin, ann) = (signed_in("admin"), invited("ann").0)
    wiki = add_service(admin, "Wiki")
    seen = admin.send(Server.team.overview()).services[0].version()
    renaming = Server.services.update(wiki, Edit.of(seen.details, ServiceDetails { name: "Docs" }))
    removing = Server.services.remove(Seen.of(seen))
    expect ann.send(renaming) fails e and e.kind is :forbidden
    expect ann.send(removing) fails e and e.kind is :forbidden

    make_expert(ann, wiki, admin)
    expect admin.send(removing) fails e and e.code == "changed_elsewhere"
    _ = admin.send(renaming)
    expect admin.send(renaming) fails e and e.code == "changed_elsewhere"
  })
}

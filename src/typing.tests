// What someone types stays until they save it or cancel.
import test_tabs { BrowserTab, css, role }
import server/scenarios { kill, start, wait }
import ../share/days { march }
import ./helpers/requests { add_service, book }
import ./helpers/sample_team { sample_team }
import ./helpers/users { signed_in }
import ./main { play }

with scenarios, test_tabs

fn click_beside_dialog(tab: BrowserTab) {
  tab.point_at(css("dialog"), -20.0, -20.0)
  tab.pointer_down()
  tab.pointer_up()
}

test "a click that misses the dialog doesn't throw away the words of a claim" {
  set_time_limit(2m)
  play(() => {
    tab = sample_team().ann.open_tab("/claims")
    tab.click("I can repair Wiki")
    tab.type(css("textarea"), "I wrote it")
    click_beside_dialog(tab)
    expect tab.count(css("dialog")) == 1 and tab.value(css("textarea")) == "I wrote it"
  })
}

test "someone who is extending their time off can finish, though its last day ends meanwhile" {
  play(() => {
    cy = sample_team().cy
    wait(38h + 55m)
    tab = cy.open_tab("/time-off")
    tab.click("Change Feb 27 – Mar 2")
    tab.type("Last day away", "2027-03-04")
    wait(10m)
    expect tab.count(css("dialog")) == 1
    tab.click("Save")
    expect tab.texts(css("#mine .titled > span")) == ["Feb 27 – Mar 4 · 6 days"]
  })
}

test "each dialog keeps its typing through whatever happens around it, until Escape is pressed" {
  set_time_limit(3m)
  (screen, button, field): (Str, Str, Str) = each(
    ("Claims", "I can repair Wiki", "What have you done with it? (optional)"),
    ("Services", "Add a service", "What it does"),
    ("Wiki", "Edit", "What it does"),
    ("Time off", "Change Mar 1", "A note that only you can see"),
  )
  play(() => {
    admin = signed_in("admin")
    _ = add_service(admin, "Wiki")
    book(admin, march(1, 1))
    wait(14h + 58m)
    tab = admin.open_tab("/services")
    tab.click(role(:link, screen))
    tab.click(button)
    tab.type(field, "Half a thought")

    click_beside_dialog(tab)
    _ = add_service(admin, "Billing", :critical)
    kill()
    start([])
    wait(4m)  // past midnight
    expect tab.count(css("dialog")) == 1 and tab.value(field) == "Half a thought"
    tab.press("escape")
    expect tab.count(css("dialog")) == 0
  })
}

// No word is long enough to make a screen too wide for a phone. The team is in leaving_team.tests.
import calls { Edit }
import test_tabs { BrowserTab, css }
import server/scenarios { TestClient, wait }
import ../share/days { march }
import ../share/directory { ServiceDetails }
import ./claims
import ./helpers/leaving_team { LeavingTeam, team_with_successors }
import ./helpers/requests { book, service_seen_by }
import ./helpers/screens { addresses, check_fits_phone, manage, phone_width }
import ./helpers/users { rename, signed_in }
import ./main { play }
import ./people
import ./services

with scenarios, test_tabs

fn describe(manager: TestClient, service_id: Str, change: fn(edit ServiceDetails)) {
  saved = service_seen_by(manager, service_id).details
  var details = copy saved
  change(edit details)
  _ = manager.send(Server.services.update(service_id, Edit.of(saved, details)))
}

test "a long link and a long name fit a phone" {
  set_time_limit(3m)
  play(() => {
    (team, name) = (team_with_successors(), "A" + "n".repeat(66))
    rename(team.ann, name)
    describe(team.maya, team.fax, details => {
      details.summary =
        "See https://docs.example.com/document/d/1BxiMVs0XRA5nFMdKvBdBZjgmUUqptlbs74OgvE2upms/edit"
    })

    tab = team.maya.open_tab("/services/{team.fax}")
    tab.resize(phone_width, 800)
    check_fits_phone(tab)
    tab.click("Edit")
    check_fits_phone(tab)
    tab.click("Cancel")
    for address in addresses.map(it => Text(it)) + ["/team/handovers/{team.ann_id}"] {
      tab.visit(address)
      if address == "/what-if" { tab.click("{name} leaves") }
      check_fits_phone(tab)
    }
  })
}

fn one_word(start: Str, length: Int) -> Text { start.pad_end(length, fill: 'w') }

// Each text that anyone can enter is one word, of the greatest length that's allowed.
fn team_of_long_words() -> LeavingTeam {
  team = team_with_successors()
  for (person, name) in [
    (team.maya, "Maya"),
    (team.ann, "Ann"),
    (team.bo, "Bo"),
    (team.cy, "Al"),
    (team.di, "Di"),
  ] {
    rename(person, one_word(name, 100))
  }

  for id in [team.payments, team.search, team.fax] {
    describe(team.maya, id, details => {
      details.name = one_word(details.name, 60)
      details.summary = one_word("See", 300)
    })
  }

  team.di.send(Server.claims.make(team.fax, one_word("Modem", 300)))
  team.cy.send(Server.claims.start_learning(team.payments))
  team.maya.send(
    Server.people.invite(one_word("Pat", 100), "{one_word("pat", 60)}@example.com", :engineer)
  )
  book(team.ann, march(8, 9), one_word("Lisbon", 100))
  team
}

// Also presses each of these in turn, and checks the dialog that it opens.
fn check_screen(tab: BrowserTab, address: Str, openers: [Text] = []) {
  tab.visit(address)
  check_fits_phone(tab)
  for opener in openers {
    tab.click(opener)
    expect tab.count(css("dialog")) == 1
    check_fits_phone(tab)
    tab.press("escape")
  }
}

test "every screen and dialog fits a phone, however long its words are" {
  set_time_limit(5m)
  play(() => {
    team = team_of_long_words()
    (ann, fax) = (one_word("Ann", 100), one_word("Fax", 60))
    tab = team.maya.open_tab("/")
    tab.resize(phone_width, 800)
    for address in addresses { check_screen(tab, address) }
    check_screen(tab, "/", [css("#cell-2-0")])
    check_screen(tab, "/services/{team.fax}", [
      "Edit",
      "Remove",
      "I can repair {fax}",
      "Unconfirm {ann} on {fax}",
    ])
    check_screen(tab, "/team/handovers/{team.ann_id}", [
      "Sign off",
      "Replace the successor for {fax}",
    ])

    tab.visit("/team/accounts")
    for choice in ["Set a last day", "Mark as having left"] {
      manage(tab, "Di", choice)
      check_fits_phone(tab)
      tab.click("Cancel")
    }

    tab.visit("/what-if")
    for name in [ann, one_word("Bo", 100)] { tab.click("{name} leaves") }
    tab.type("{one_word("Bo", 100)}'s last day", "2027-04-01")
    check_fits_phone(tab)

    // The grid and the tables keep their columns, and scroll by themselves.
    expect tab.overflows_horizontally(css(".grid-scroller"))
    tab.resize(800, 800)  // On a phone, a table's rows are cards.
    check_screen(tab, "/team/accounts")
    expect tab.bounding_box(css("table")).width > 800.0

    own_tab = team.ann.open_tab("/")
    own_tab.resize(phone_width, 800)
    check_screen(own_tab, "/time-off", ["Change Mar 8 – Mar 9", "Remove Mar 8 – Mar 9"])
    successor_tab = team.di.open_tab("/")
    successor_tab.resize(phone_width, 800)
    check_screen(successor_tab, "/claims")
    for it in [tab, own_tab, successor_tab] { it.close() }

    wait(24h * 14)  // so that the Team screen has its reminder
    later_tab = signed_in("admin").open_tab("/")
    later_tab.resize(phone_width, 800)
    check_screen(later_tab, "/team")
  })
}

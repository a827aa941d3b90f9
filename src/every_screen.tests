// What has to be true of every screen.
import test_tabs { css, open_tab }
import server/scenarios
import ./helpers/leaving_team { leaving_team }
import ./helpers/requests { name_successor }
import ./helpers/sample_team { sample_team }
import ./helpers/screens { addresses, check_fits_phone, phone_width }
import ./helpers/users { signed_in }
import ./main { play }

with scenarios, test_tabs

test "a visitor is only asked to sign in" {
  play(() => {
    for address in addresses { expect open_tab(address).texts(css("h1")) == ["Welcome"] }
  })
}

test "each screen opens for a team that has no data" {
  play(() => {
    admin = signed_in("admin")
    expect addresses.flat_map(address => admin.open_tab(address).texts(css("h1"))) == [
      "Coverage",
      "Services",
      "Claims",
      "Time off",
      "Team",
      "Accounts",
      "What if someone left?",
      "Your account",
    ]
    expect admin.open_tab("/services/gone").is_visible("That service isn't listed")
  })
}

test "each link in the bar opens its screen, and is then marked" {
  play(() => {
    tab = signed_in("admin").open_tab("/account")
    links = [
      ("Coverage", "/"), ("Services", "/services"), ("Claims", "/claims"),
      ("Time off", "/time-off"), ("Team", "/team"), ("What if", "/what-if"),
    ]
    for (label, address) in links {
      tab.click(label)
      expect tab.address() == address and tab.texts(css("header [aria-current]")) == [label]
    }
  })
}

test "each screen fits a phone, and six weeks fit a laptop" {
  set_time_limit(3m)
  play(() => {
    tab = sample_team().admin.open_tab("/?weeks=6")
    tab.resize(1200, 800)
    expect not tab.overflows_horizontally(css("html"))
    tab.resize(phone_width, 800)
    for address in addresses {
      tab.visit(address)
      check_fits_phone(tab)
    }
  })
}

test "clicking and typing at random breaks nothing" {
  set_time_limit(3m)
  play(
    () => sample_team().admin
      .open_tab(each("/services", "/claims", "/time-off", "/what-if"))
      .run_random_steps(40)
  )
}

test "the screens that show a departure fit a phone, and random clicks don't break a handover" {
  set_time_limit(3m)
  play(() => {
    team = leaving_team()
    name_successor(team.maya, team.fax, team.ann_id, team.di_id)
    handover: Text = "/team/handovers/{team.ann_id}"
    expect open_tab(handover).texts(css("h1")) == ["Welcome"]
    tab = team.maya.open_tab("/")
    tab.resize(phone_width, 800)
    for address in ["/", "/team", handover[..]] {
      tab.visit(address)
      check_fits_phone(tab)
    }

    tab.run_random_steps(30)
  })
}

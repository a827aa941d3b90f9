// Colleagues know each other only by name, so a name has to say who someone is.
import calls { Edit }
import test_tabs { css }
import server/scenarios { start }
import ./account { joined, signed_in }
import ./claims { make_expert }
import ./main { play }
import ./services { add_service }

with scenarios

test "nobody can confirm a claim under a colleague's name" with test_tabs {
  play(() => {
    (admin, _, bo, cy) = (signed_in("admin"), joined("Ann"), joined("Bo"), joined("Cy"))
    wiki = add_service(admin, "Wiki")
    _ = bo.post_call(Server.account.rename(Edit.of("Bo", "Ann")))
    make_expert(cy, wiki, bo)
    expect admin.open_tab("/services/{wiki}").texts(css("#claims small"))
      == ["Confirmed by Bo on Mar 1, 2027"]
  })
}

test "each admin that a new ADMIN_EMAIL adds can be told from the others" with test_tabs {
  play(() => {
    for name in ["second", "third"] { start(["ADMIN_EMAIL={name}@example.com"]) }
    expect signed_in("third").open_tab("/what-if").texts(css(".name-chip"))
      == ["Admin", "Admin 2", "Admin 3"]
  })
}

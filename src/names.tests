import calls { Edit }
import tasks
import test_tabs { css }
import server/scenarios { start }
import ./account { UserName }
import ./helpers/requests { add_service, make_expert }
import ./helpers/users { invited, rename, signed_in }
import ./main { play }
import ./people

with scenarios

test "nobody can confirm a claim under a colleague's name" with test_tabs {
  play(() => {
    (admin, _, bo, cy) = (signed_in("admin"), invited("Ann"), invited("Bo").0, invited("Cy").0)
    wiki = add_service(admin, "Wiki")
    tab = bo.open_tab("/account")
    tab.type("Your name", "Ann")
    tab.click("Change name")
    expect tab.is_visible("Someone else has that name. Add a surname or an initial.")
    make_expert(cy, wiki, bo)
    expect admin.open_tab("/services/{wiki}").texts(css("#claims small"))
      == ["Confirmed by Bo on Mar 1, 2027"]
  })
}

test "each admin that a new ADMIN_EMAIL adds can be told from the others" with test_tabs {
  play(() => {
    for name in ["second", "third"] { start(["ADMIN_EMAIL={name}@example.com"]) }
    expect signed_in("third").open_tab("/what-if").texts(css(".name-chip"))
      == ["Admin", "Admin 2", "Admin 3"]
  })
}

test "a colleague's name is refused however it's disguised, even once they've left" {
  play(() => {
    (admin, bo, (_, zoe_id)) = (signed_in("admin"), invited("Bo").0, invited("Zoe"))
    rename(signed_in("Zoe"), "Zoë Li")
    admin.send(Server.people.set_has_left(zoe_id, each(false, true)))
    disguises: List<UserName> = [
      "Zoë Li", "ZOË li", " Zoë  Li ", "Zoe\u{308} Li", "Zoë\u{a0}Li", "Zoë\nLi", "Zo\u{200d}ë Li",
      "Zoë Li\u{ad}", "Zoë Li\u{2800}", "\u{ff3a}oë Li", "\u{202e}iL ëoZ",
    ]
    for name in disguises {
      expect rename(bo, name) fails e and e.kind is :invalid
      expect admin.send(Server.people.invite(name, "new@example.com", :engineer)) fails e
        and e.kind is :invalid
    }

    expect admin.send(Server.people.list()).map(it => it.name) == ["Admin", "Bo", "Zoë Li"]
  })
}

test "a name that nobody else has is accepted, in any script" {
  play(() => {
    (admin, bo) = (signed_in("admin"), invited("Bo").0)
    for _ in 0..2 {
      admin.send(Server.people.invite("Zoë Li", "zoe@example.com", :engineer))
    }

    names: List<UserName> = [
      "Bo",
      "BO",
      "Zoe Li",
      "Zoë Li (Berlin) ",
      "O’Neil-Díaz",
      "山田\u{3000}太郎",
      "علی\u{200c}رضا",
    ]
    for i in 1..names.size {
      expect bo.send(Server.account.rename(Edit.of(names[i - 1], names[i]))) == names[i]
    }
  })
}

test "of two people who take the same name at once, one is refused" {
  play(() => {
    names: List<UserName> = ["Ann", "Bo"]
    racing =
      names.map(name => invited(name).0.new_call(Server.account.rename(Edit.of(name, "Sam"))))
    simulate(only: [], () => {
      expect tasks.map_index(2, i => racing[i].send().status()).sorted() == [200, 400]
    })
  })
}

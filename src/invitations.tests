// An invitation is only as good as its sender.
import server/scenarios { TestClient, anonymous, checkpoint, wait }
import ./account { mailed_code, signed_in }
import ./main { play }
import ./people { id_of, invited }
import ./roles { Role }
import ./reset

with scenarios

// Returns the code in the link that they're mailed.
pub fn send_invitation(sender: TestClient, name: Str, role: Role = :engineer) -> Text {
  since = checkpoint()
  sender.send(Server.people.invite(name, "{name.lower_ascii()}@example.com", role))
  mailed_code(name, since)
}

pub fn accepts(code: Str) -> Bool {
  anonymous().send(Server.reset.set_password(code, "a-password")) catch refusal {
    expect refusal.code == "bad-link"
    return false
  }

  true
}

// Whether "forgot password" mails them a link. It first waits out the limit on how often it may.
pub fn gets_new_link(name: Str) -> Bool {
  wait(11m)
  (address, since) = ("{name.lower_ascii()}@example.com", checkpoint())
  anonymous().send(Server.reset.send_link(address))
  wait(30s)
  not since.outgoing_calls("MAIL {address}").is_empty()
}

test "an admin who has left, or been made an engineer, can't get back in by their own invitation" {
  has_left = each(true, false)
  play(() => {
    (maya, (ada, ada_id)) = (signed_in("admin"), invited("Ada", :admin))
    code = send_invitation(ada, "Pat", :admin)
    expect gets_new_link("Ada")
    if has_left {
      maya.send(Server.people.set_has_left(ada_id, true))
    } else {
      maya.send(Server.people.set_role(ada_id, :engineer))
    }

    expect not accepts(code) and not gets_new_link("Pat")
  })
}

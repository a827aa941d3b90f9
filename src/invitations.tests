// An invitation is only as good as its sender.
import tasks
import server/scenarios { TestClient, anonymous, kill, start }
import ./helpers/users { accepts, gets_new_link, id_of, invited, send_invitation, signed_in }
import ./main { play }
import ./people
import ./reset
import ./roles { Role }
import ./team

with scenarios

test "an admin who has left, or been made an engineer, can't get back in by their own invitation" {
  has_left = each(true, false)
  play(() => {
    (maya, (ada, ada_id)) = (signed_in("admin"), invited("Ada", :admin))
    code = send_invitation(ada, "Pat", :admin)
    expect gets_new_link("Ada")
    if has_left {
      maya.send(Server.people.set_has_left(ada_id, true))
    } else {
      maya.send(Server.people.set_role(ada_id, :engineer))
    }

    expect not accepts(code) and not gets_new_link("Pat")
  })
}

test "an invitee who is marked as having left goes with their sender too" {
  play(() => {
    (maya, (ada, ada_id)) = (signed_in("admin"), invited("Ada", :admin))
    code = send_invitation(ada, "Pat", :admin)
    for id in [id_of(maya, "Pat"), ada_id] { maya.send(Server.people.set_has_left(id, true)) }
    expect maya.send(Server.people.list()).map(it => it.name) == ["Admin", "Ada"]
    expect not accepts(code)
  })
}

test "no invitation is left if it's sent just as its sender leaves or is demoted" {
  has_left = each(true, false)
  play(() => {
    (maya, (ada, ada_id)) = (signed_in("admin"), invited("Ada", :admin))
    racing = [
      ada.new_call(Server.people.invite("Pat", "pat@example.com", :admin)),
      if has_left {
        maya.new_call(Server.people.set_has_left(ada_id, true))
      } else {
        maya.new_call(Server.people.set_role(ada_id, :manager))
      },
    ]
    simulate(only: [], () => {
      statuses = tasks.map_index(2, i => racing[i].send().status())
      expect statuses[0] < 500 and statuses[1] == 200
      expect maya.send(Server.people.list()).map(it => it.name) == ["Admin", "Ada"]
    })
  })
}

test "someone who accepts just as their sender leaves either keeps their account, or is refused" {
  play(() => {
    (maya, (ada, ada_id)) = (signed_in("admin"), invited("Ada", :admin))
    racing = [
      anonymous().new_call(Server.reset.set_password(send_invitation(ada, "Pat"), "a-password")),
      maya.new_call(Server.people.set_has_left(ada_id, true)),
    ]
    simulate(only: [], () => {
      statuses = tasks.map_index(2, i => racing[i].send().status())
      expect statuses[0] < 500 and statuses[1] == 200
      expect maya.send(Server.people.list()).filter(it => it.name == "Pat").map(it => it.is_invited)
        == (if statuses[0] == 200 { [false] } else { [] })
    })
  })
}

const senders: [Str] = ["Ada", "Max"]
const invitees: [Str] = ["Pat", "Quin"]

// A position in one of those lists.
type Who = Int where 0 <= it < 2

type Step =
  | invite(sender: Who, invitee: Who)
  | accept(invitee: Who)
  | withdraw(invitee: Who)
  | leave_or_return(sender: Who)
  | give_role(sender: Who, role: Role)
  | crash

type Steps = List<Step> where it.size <= 8
type Standing = unlisted | invited_by(sender: Who) | accepted

data Model {
  roles: List<Role> = [:admin, :manager],
  have_left: List<Bool> = [false, false],
  standings: List<Standing> = [:unlisted, :unlisted],
  codes: List<Text> = ["", ""],  // the last that each was mailed
}

fn Model.withdraw_sent_by(edit self, sender: Who) {
  for edit standing in @standings {
    if standing == :invited_by(sender) { standing = :unlisted }
  }
}

fn take_step(edit model: Model, maya: TestClient, step: Step) {
  match step {
    :invite(sender, invitee) => {
      if model.have_left[sender] or model.roles[sender] is :engineer { return }
      if model.standings[invitee] is :accepted { return }
      model.codes[invitee] = send_invitation(signed_in(senders[sender]), invitees[invitee])
      model.standings[invitee] = :invited_by(sender)
    }
    :accept(invitee) => {
      is_good = model.standings[invitee] is :invited_by(_)
      if model.standings[invitee] is :accepted { return }
      expect accepts(model.codes[invitee]) == is_good
      if is_good { model.standings[invitee] = :accepted }
    }
    :withdraw(invitee) => {
      if model.standings[invitee] is not :invited_by(_) { return }
      maya.send(Server.people.withdraw(id_of(maya, invitees[invitee])))
      model.standings[invitee] = :unlisted
    }
    :leave_or_return(sender) => {
      model.have_left[sender] = not model.have_left[sender]
      maya.send(Server.people.set_has_left(id_of(maya, senders[sender]), model.have_left[sender]))
      if model.have_left[sender] { model.withdraw_sent_by(sender) }
    }
    :give_role(sender, role) => {
      maya.send(Server.people.set_role(id_of(maya, senders[sender]), role))
      if (model.roles[sender], role) is (:admin, :manager | :engineer) | (:manager, :engineer) {
        model.withdraw_sent_by(sender)
      }

      model.roles[sender] = role
    }
    :crash => {
      kill()
      start([])
    }
  }
}

test "whatever happens, a link works just if its last sender has since neither left nor been demoted" (
  steps: Steps,
) {
  set_time_limit(3m)
  play(() => {
    (maya, _, _) = (signed_in("admin"), invited("Ada", :admin), invited("Max", :manager))
    var model = Model {}
    first: List<Step> = [:invite(0, 0), :invite(1, 1)]
    for step in first + steps + [:accept(0), :accept(1)] {
      take_step(edit model, maya, step)
      (accounts, team) = (maya.send(Server.people.list()), maya.send(Server.team.overview()))
      for i, name in invitees {
        is_listed = model.standings[i] is not :unlisted
        expect accounts.any(it => it.name == name) == is_listed
        expect team.members.any(it => it.name == name) == is_listed
      }
    }

    for i, name in invitees {
      expect gets_new_link(name) == (model.standings[i] is :accepted)
    }
  })
}

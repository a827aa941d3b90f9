import tasks
import server/scenarios { TestClient, kill, start }
import ./helpers/requests { add_service, claims_seen_by, make_expert, own_claim }
import ./helpers/users { invited, signed_in }
import ./main { play }
import ./people
import ./services
import ./team

with scenarios

test "not even an admin can confirm their own claim, but a colleague can" {
  play(() => {
    (admin, (bo, _)) = (signed_in("admin"), invited("Bo"))
    wiki = add_service(admin, "Wiki")
    expect make_expert(admin, wiki, admin) fails e
      and e.message == "You can't confirm your own claim. Ask a colleague."
    bo.send(Server.claims.confirm(own_claim(admin, wiki)))
    kill()
    start([])
    expect claims_seen_by(bo).map(it => (it.stage, it.confirmed_by)) == [(:confirmed, some("Bo"))]
  })
}

test "each person is offered just what the server lets them do" {
  play(() => {
    (admin, (ann, _), (bo, _), (cy, _)) =
      (signed_in("admin"), invited("Ann"), invited("Bo"), invited("Cy"))
    wiki = add_service(admin, "Wiki")

    // The claim is Ann's, and it's Bo who confirms it.
    cases: List<(directory.Stage, TestClient, List<ClaimAction>)> = [
      (:learning, ann, [:withdraw]),
      (:learning, bo, []),
      (:learning, admin, []),
      (:waiting, ann, [:withdraw]),
      (:waiting, bo, [:confirm]),
      (:waiting, admin, [:confirm, :send_back]),
      (:confirmed, ann, [:withdraw]),
      (:confirmed, bo, [:unconfirm]),
      (:confirmed, cy, []),
      (:confirmed, admin, [:unconfirm]),
    ]
    for (stage, person, allowed) in cases {
      for action in ClaimAction.all {
        match stage {
          :learning => ann.send(Server.claims.start_learning(wiki))
          :waiting => ann.send(Server.claims.make(wiki, ""))
          :confirmed => make_expert(ann, wiki, bo)
        }

        expect claims_seen_by(person)[0].allowed == allowed
        expect allowed.has(action) != (person.send(call_for(action, own_claim(ann, wiki))) fails _)
        for left in claims_seen_by(ann) { ann.send(Server.claims.withdraw(Seen.of(left.version))) }
      }
    }
  })
}

fn call_for(action: ClaimAction, seen: Seen<ClaimVersion>) -> calls.ExportCall<()> {
  match action {
    :confirm => Server.claims.confirm(seen)
    :unconfirm => Server.claims.unconfirm(seen)
    :send_back => Server.claims.send_back(seen)
    :withdraw => Server.claims.withdraw(seen)
  }
}

test "a claim that has been withdrawn, or made again in other words, isn't confirmed unread" {
  play(() => {
    (admin, (ann, _)) = (signed_in("admin"), invited("Ann"))
    wiki = add_service(admin, "Wiki")
    ann.send(Server.claims.make(wiki, "I restarted it once"))
    seen = own_claim(ann, wiki)
    ann.send(Server.claims.withdraw(seen))
    expect admin.send(Server.claims.confirm(seen)) fails e
      and e.message == "That claim has been withdrawn, or its service removed."
    ann.send(Server.claims.make(wiki, "I wrote it"))
    expect admin.send(Server.claims.confirm(seen)) fails e and e.code == "changed_elsewhere"
  })
}

test "a screen that's out of date can't replace a confirmed claim, or claim a missing service" {
  play(() => {
    (admin, (ann, _)) = (signed_in("admin"), invited("Ann"))
    wiki = add_service(admin, "Wiki")
    make_expert(ann, wiki, admin)
    expect ann.send(Server.claims.make(wiki, "")) fails e and e.message.contains("already said")
    expect ann.send(Server.claims.start_learning(wiki)) fails e
      and e.message.contains("already said")
    expect ann.send(Server.claims.make("gone", "")) fails e and e.kind is :not_found
  })
}

test "someone who has left isn't listed and can't be confirmed, until they're back" {
  play(() => {
    (admin, (ann, ann_id)) = (signed_in("admin"), invited("Ann"))
    wiki = add_service(admin, "Wiki")
    ann.send(Server.claims.make(wiki, ""))
    confirming = Server.claims.confirm(own_claim(ann, wiki))
    admin.send(Server.people.set_has_left(ann_id, true))
    expect admin.send(Server.team.overview()).members.map(it => it.name) == ["Admin"]
    expect claims_seen_by(admin).is_empty()
    expect admin.send(confirming) fails e and e.message == "They've left the team."
    admin.send(Server.people.set_has_left(ann_id, false))
    admin.send(confirming)
  })
}

test "of three colleagues who confirm at once, one is recorded and the others are told" {
  play(() => {
    (admin, names) = (signed_in("admin"), ["Ann", "Bo", "Cy"])
    (wiki, colleagues) = (add_service(admin, "Wiki"), names.map(name => invited(name).0))
    admin.send(Server.claims.make(wiki, ""))
    confirming = Server.claims.confirm(own_claim(admin, wiki))
    simulate(only: [], () => {
      replies = tasks.map_index(3, i => colleagues[i].post_call(confirming))
      expect replies.count(reply => reply.contains("already been confirmed")) == 2
      first = replies.find_where(reply => reply.status() == 200) else panic("nobody confirmed it")
      expect claims_seen_by(admin)[0].confirmed_by == names[first]
    })
  })
}

test "if a claim is confirmed while it's withdrawn or its service removed, just one of those is done" {
  play(() => {
    (admin, (ann, _), (bo, _)) = (signed_in("admin"), invited("Ann"), invited("Bo"))
    wiki = add_service(admin, "Wiki")
    ann.send(Server.claims.make(wiki, ""))
    (seen, service) =
      (own_claim(ann, wiki), admin.send(Server.team.overview()).services[0].version())
    rival = if each(true, false) {
      ann.new_call(Server.claims.withdraw(seen))
    } else {
      admin.new_call(Server.services.remove(Seen.of(service)))
    }

    racing = [bo.new_call(Server.claims.confirm(seen)), rival]
    simulate(only: [], () => {
      are_done = tasks.map_index(2, i => racing[i].send().status() == 200)
      expect are_done[0] != are_done[1]
      stages = claims_seen_by(admin).map(it => it.stage)
      expect if are_done[0] { stages == [:confirmed] } else { stages.is_empty() }
    })
  })
}

// The team is in leaving_team.tests.
import tasks
import server/scenarios { kill, start }
import ./helpers/leaving_team { LeavingTeam, team_in_handover }
import ./helpers/requests {
  give_last_day, listing, name_successor, own_claim, service_seen_by, still_waiting,
}
import ./helpers/users { invited }
import ./main { play }
import ./people
import ./services
import ./team

with scenarios

fn fax_and_payments(office: LeavingTeam, others: [ListedClaim] = []) -> Seen<SignOff> {
  both: List<ListedClaim> = [
    listing(office.ann, office.fax, office.di_id),
    listing(office.ann, office.payments, office.cy_id),
  ]
  Seen.of(SignOff { leaver_id: office.ann_id, claims: both + others })
}

test "any manager or the leaver confirms the listed claims in their own name, and nothing else changes" {
  name = each("Maya", "Max", "Ann")
  play(() => {
    office = team_in_handover()
    (manager, _) = invited("Max", :manager)
    signer = match name {
      "Maya" => office.maya
      "Max" => manager
      else => office.ann
    }

    office.bo.send(Server.claims.make(office.fax, ""))
    office.di.send(Server.claims.make(office.search, ""))
    (seen, before) = (fax_and_payments(office), office.bo.send(Server.team.overview()))
    signer.send(Server.sign_off.accept(seen))
    kill()
    start([])

    after = office.bo.send(Server.team.overview())
    (old_claims, new_claims) =
      (before.services.flat_map(it => it.claims), after.services.flat_map(it => it.claims))
    expect new_claims.size == old_claims.size
    expect new_claims
        .filter(it => not old_claims.has(it))
        .map(it => "{it.name} | {it.evidence} | {it.confirmed_by else ""}")
      == ["Cy | Ran the failover | {name}", "Di | Replaced the modem | {name}"]
    expect after.members == before.members
    expect after.services.map(it => it.successors) == before.services.map(it => it.successors)
  })
}

test "another engineer is refused, even one who is leaving and calls the handover their own" {
  play(() => {
    office = team_in_handover()
    seen = fax_and_payments(office)
    for last_day in [none, some(26)] {
      give_last_day(office.maya, office.bo_id, last_day)
      expect office.bo.send(Server.sign_off.accept(seen)) fails e and e.kind is :forbidden
      as_own = Seen.of(SignOff { ..seen.value, leaver_id: office.bo_id })
      expect office.bo.send(Server.sign_off.accept(as_own)) fails e
        and e.code == "changed_elsewhere"
    }

    expect still_waiting(office.bo) == ["Cy on Payments", "Di on Fax"]
  })
}

test "nothing is confirmed if the list has a claim that isn't a successor's, or is the signer's own" {
  play(() => {
    office = team_in_handover()
    (manager, manager_id) = invited("Max", :manager)
    manager.send(Server.claims.make(office.search, ""))
    unnamed = fax_and_payments(office, [listing(office.ann, office.search, manager_id)])
    expect office.ann.send(Server.sign_off.accept(unnamed)) fails e
      and e.code == "changed_elsewhere"

    name_successor(office.maya, office.search, office.ann_id, manager_id)
    named = fax_and_payments(office, [listing(office.ann, office.search, manager_id)])
    expect manager.send(Server.sign_off.accept(named)) fails e
      and e.message == "You can't confirm your own claim. Ask a colleague."
    expect still_waiting(office.bo) == ["Cy on Payments", "Di on Fax", "Max on Search"]
  })
}

type Change =
  | withdrawn
  | made_again
  | confirmed
  | taken_back
  | sent_back
  | named_again
  | successor_leaving
  | successor_marked
  | row_gone
  | service_removed
  | leaver_marked

test "nothing is confirmed if the last of the listed claims, or its naming, has changed" {
  change = Change.all[each(0..Change.all.size)]
  play(() => {
    office = team_in_handover()
    LeavingTeam { maya, ann, bo, cy, ann_id, cy_id, payments, .. } = office
    seen = fax_and_payments(office)
    match change {
      :withdrawn => cy.send(Server.claims.withdraw(own_claim(cy, payments)))
      :made_again => {
        cy.send(Server.claims.withdraw(own_claim(cy, payments)))
        cy.send(Server.claims.make(payments, "Ran the failover"))
      }
      :confirmed => bo.send(Server.claims.confirm(own_claim(cy, payments)))
      :taken_back => {
        bo.send(Server.claims.confirm(own_claim(cy, payments)))
        bo.send(Server.claims.unconfirm(own_claim(cy, payments)))
      }
      :sent_back => maya.send(Server.claims.send_back(own_claim(cy, payments)))
      :named_again => for id in [none, some(cy_id)] { name_successor(maya, payments, ann_id, id) }
      :successor_leaving => give_last_day(maya, cy_id, 26)
      :successor_marked => maya.send(Server.people.set_has_left(cy_id, true))
      :row_gone => ann.send(Server.claims.withdraw(own_claim(ann, payments)))
      :service_removed =>
        maya.send(Server.services.remove(Seen.of(service_seen_by(maya, payments).version())))
      :leaver_marked => maya.send(Server.people.set_has_left(ann_id, true))
    }

    before = bo.send(Server.team.overview())
    expect maya.send(Server.sign_off.accept(seen)) fails e
      and e.code == "changed_elsewhere"
      and e.message.contains("look again")
    expect bo.send(Server.team.overview()) == before
  })
}

test "a moved last day or a change to another row doesn't stop a sign-off" {
  play(() => {
    office = team_in_handover()
    seen = fax_and_payments(office)
    give_last_day(office.maya, office.ann_id, 19)
    name_successor(office.maya, office.search, office.ann_id, none)
    office.ann.send(Server.sign_off.accept(seen))
    expect still_waiting(office.bo).is_empty()
  })
}

test "of two sign-offs and a withdrawal at the same moment, just one is done, and all of it" {
  play(() => {
    office = team_in_handover()
    signing = Server.sign_off.accept(fax_and_payments(office))
    racing = [
      office.maya.new_call(signing),
      office.ann.new_call(signing),
      office.cy.new_call(Server.claims.withdraw(own_claim(office.cy, office.payments))),
    ]
    simulate(only: [], () => {
      replies = tasks.map_index(3, i => racing[i].send())
      expect replies.count(reply => reply.contains("changed_elsewhere")) == 2
      confirmers: List<Text?> = ["Maya", "Ann", none]
      winner =
        confirmers[replies.find_where(reply => reply.status() == 200) else panic("none was done")]
      for (service_id, person_id) in [(office.fax, office.di_id), (office.payments, office.cy_id)] {
        expect service_seen_by(office.bo, service_id).claim_by(person_id)?.confirmed_by == winner
      }
    })
  })
}

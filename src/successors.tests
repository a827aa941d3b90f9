// The team is in leaving_team.tests.
import tasks
import server/scenarios { TestClient, kill, start }
import ../share/days { day_of_march }
import ./claims
import ./departures
import ./helpers/leaving_team { LeavingTeam, leaving_team }
import ./helpers/requests {
  departure_of, give_last_day, make_expert, name_successor, naming_of, own_claim, service_seen_by,
}
import ./helpers/users { id_of }
import ./main { play }
import ./people
import ./services
import ./team

with scenarios

fn namings_seen_by(viewer: TestClient) -> List<Text> {
  viewer.send(Server.team.overview()).services
    .flat_map(service => service.successors.map(it => "{it.name} for {service.details.name}"))
}

test "a manager names, replaces and removes a successor, and no claim changes" {
  play(() => {
    office = leaving_team()
    claims_before = service_seen_by(office.bo, office.fax).claims
    name_successor(office.maya, office.fax, office.ann_id, office.di_id)
    kill()
    start([])
    expect namings_seen_by(office.bo) == ["Di for Fax"]
    expect service_seen_by(office.bo, office.fax).claims == claims_before
    name_successor(office.maya, office.fax, office.ann_id, office.cy_id)
    expect namings_seen_by(office.bo) == ["Cy for Fax"]
    name_successor(office.maya, office.fax, office.ann_id, none)
    expect namings_seen_by(office.bo).is_empty()
  })
}

test "a naming needs a manager, a row, and someone on the team who stays and isn't confirmed" {
  play(() => {
    LeavingTeam { maya, bo, ann_id, bo_id, cy_id, di_id, payments, fax, .. } = leaving_team()
    expect name_successor(bo, fax, ann_id, di_id) fails e and e.kind is :forbidden
    expect name_successor(maya, payments, ann_id, bo_id) fails e
      and e.message.contains("already confirmed")
    expect name_successor(maya, fax, ann_id, "stranger") fails e and e.kind is :not_found
    give_last_day(maya, cy_id, 122)
    for id in [ann_id, cy_id] {
      expect name_successor(maya, payments, ann_id, id) fails e and e.message.contains("a last day")
    }

    for (service_id, leaver_id) in [(payments, bo_id), (fax, cy_id)] {
      expect name_successor(maya, service_id, leaver_id, di_id) fails e
        and e.message.contains("handover")
    }

    maya.send(Server.people.set_has_left(di_id, true))
    expect name_successor(maya, fax, ann_id, di_id) fails e
      and e.message == "They've left the team."
    expect namings_seen_by(bo).is_empty()
  })
}

type Loss =
  | last_day_cleared
  | leaver_marked
  | claim_withdrawn
  | claim_unconfirmed
  | service_removed
  | successor_leaving
  | successor_marked
  | invitee_withdrawn

test "a naming stays dropped, even once what ended it is undone" {
  loss = Loss.all[each(0..Loss.all.size)]
  play(() => {
    LeavingTeam { maya, ann, bo, ann_id, cy_id, di_id, payments, fax, .. } = leaving_team()
    name_successor(maya, fax, ann_id, di_id)
    name_successor(maya, payments, ann_id, cy_id)
    match loss {
      :last_day_cleared => for day in [none, some(12)] { give_last_day(maya, ann_id, day) }
      :leaver_marked => for has_left in [true, false] {
        maya.send(Server.people.set_has_left(ann_id, has_left))
      }
      :claim_withdrawn => {
        ann.send(Server.claims.withdraw(own_claim(ann, fax)))
        make_expert(ann, fax, bo)
      }
      :claim_unconfirmed => {
        maya.send(Server.claims.unconfirm(own_claim(ann, fax)))
        bo.send(Server.claims.confirm(own_claim(ann, fax)))
      }
      :service_removed =>
        maya.send(Server.services.remove(Seen.of(service_seen_by(maya, fax).version())))
      :successor_leaving => for day in [some(122), none] { give_last_day(maya, di_id, day) }
      :successor_marked => for has_left in [true, false] {
        maya.send(Server.people.set_has_left(di_id, has_left))
      }
      :invitee_withdrawn => {
        maya.send(Server.people.invite("Ed", "ed@example.com", :engineer))
        name_successor(maya, fax, ann_id, id_of(maya, "Ed"))
        maya.send(Server.people.withdraw(id_of(maya, "Ed")))
      }
    }

    is_handover_gone = loss is :last_day_cleared | :leaver_marked
    expect namings_seen_by(bo).join(", ") == (if is_handover_gone { "" } else { "Cy for Payments" })
  })
}

test "a naming outlasts a moved last day, and the successor's own claim" {
  play(() => {
    office = leaving_team()
    name_successor(office.maya, office.fax, office.ann_id, office.di_id)
    give_last_day(office.maya, office.ann_id, 19)
    make_expert(office.di, office.fax, office.ann)
    office.di.send(Server.claims.withdraw(own_claim(office.di, office.fax)))
    expect namings_seen_by(office.bo) == ["Di for Fax"]
  })
}

test "a screen that's out of date can't overwrite a successor, even one who was replaced and named again" {
  play(() => {
    office = leaving_team()
    var stale = List<Seen<NamingVersion>>()
    for id in [office.di_id, office.cy_id, office.di_id] {
      stale.push(naming_of(office.maya, office.fax, office.ann_id))
      name_successor(office.maya, office.fax, office.ann_id, id)
    }

    for seen in stale {
      for id in [some(office.bo_id), none] {
        expect office.maya.send(Server.successors.set(seen, id)) fails e
          and e.code == "changed_elsewhere"
      }
    }

    expect namings_seen_by(office.bo) == ["Di for Fax"]
  })
}

test "no naming is left if its row goes, or its successor gets a last day, at the same moment" {
  play(() => {
    office = leaving_team()
    naming = Server.successors.set(naming_of(office.maya, office.fax, office.ann_id), office.di_id)
    rival = if each(true, false) {
      office.ann.new_call(Server.claims.withdraw(own_claim(office.ann, office.fax)))
    } else {
      seen = departure_of(office.maya, office.di_id)
      office.maya.new_call(Server.departures.set_last_day(seen, day_of_march(19)))
    }

    racing = [office.maya.new_call(naming), rival]
    simulate(only: [], () => {
      statuses = tasks.map_index(2, i => racing[i].send().status())
      expect statuses[0] < 500 and statuses[1] == 200
      expect namings_seen_by(office.bo).is_empty()
    })
  })
}

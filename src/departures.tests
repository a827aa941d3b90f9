import tasks
import server/scenarios { TestClient, kill, start, wait }
import ../share/days { day_of_march }
import ./helpers/requests { departure_of, give_last_day }
import ./helpers/users { id_of, invited, rename, signed_in }
import ./main { play }
import ./people
import ./roles { Role }
import ./team

with scenarios

fn last_days_seen_by(viewer: TestClient) -> List<Date> {
  viewer.send(Server.team.overview()).members.filter_map(member => member.last_day)
}

test "a manager sets, moves and clears a last day, which outlasts a new name and a crash" {
  play(() => {
    ((maya, _), (ann, ann_id), (bo, _)) = (invited("Maya", :manager), invited("Ann"), invited("Bo"))
    give_last_day(maya, ann_id, 12)
    rename(ann, "Ann Lee")
    kill()
    start([])
    expect last_days_seen_by(bo) == [day_of_march(12)]
    give_last_day(maya, ann_id, 27)
    expect last_days_seen_by(ann) == [day_of_march(27)]
    give_last_day(maya, ann_id, none)
    expect last_days_seen_by(bo).is_empty()
  })
}

test "a day is refused once it's over everywhere, or if it's more than two years ahead" {
  play(() => {
    (admin, (_, ann_id)) = (signed_in("admin"), invited("Ann"))

    // February 26 and 27, 2027, and then March 2 and April 1, 2029
    for day in [-2, -1] {
      expect give_last_day(admin, ann_id, day) fails e and e.message.contains("already passed")
    }

    for day in [733, 763] {
      expect give_last_day(admin, ann_id, day) fails e and e.message.contains("within two years")
    }

    expect last_days_seen_by(admin).is_empty()
    for day in [732, 0] { give_last_day(admin, ann_id, day) }
    wait(3h)
    expect give_last_day(admin, ann_id, 0) fails e and e.message.contains("already passed")
    give_last_day(admin, ann_id, none)
  })
}

test "an engineer can't set their own last day, or clear a colleague's" {
  play(() => {
    (admin, (_, ann_id), (bo, bo_id)) = (signed_in("admin"), invited("Ann"), invited("Bo"))
    give_last_day(admin, ann_id, 12)
    setting = Server.departures.set_last_day(departure_of(admin, bo_id), day_of_march(19))
    clearing = Server.departures.set_last_day(departure_of(admin, ann_id), none)
    for call in [setting, clearing] { expect bo.send(call) fails e and e.kind is :forbidden }
    expect last_days_seen_by(bo) == [day_of_march(12)]
  })
}

test "a manager can give a last day to just those whom they could mark as having left" {
  (own_role, their_role) =
    (each(Role.manager, Role.admin), each(Role.engineer, Role.manager, Role.admin))
  play(() => {
    ((maya, maya_id), (_, ann_id)) = (invited("Maya", own_role), invited("Ann", their_role))
    is_refused = own_role is :manager and their_role is not :engineer
    expect (give_last_day(maya, ann_id, 12) fails _) == is_refused
    expect (give_last_day(maya, ann_id, none) fails _) == is_refused
    expect (maya.send(Server.people.set_has_left(ann_id, true)) fails _) == is_refused
    expect give_last_day(maya, maya_id, 12) fails e and e.kind is :forbidden
  })
}

test "marking someone as having left clears their last day, and marking them as back never does" {
  play(() => {
    (admin, (_, ann_id)) = (signed_in("admin"), invited("Ann"))
    give_last_day(admin, ann_id, 12)
    admin.send(Server.people.set_has_left(ann_id, false))
    expect last_days_seen_by(admin) == [day_of_march(12)]
    admin.send(Server.people.set_has_left(ann_id, true))
    expect give_last_day(admin, ann_id, 12) fails e and e.message == "They've left the team."
    admin.send(Server.people.set_has_left(ann_id, false))
    expect last_days_seen_by(admin).is_empty()
  })
}

test "an invitee keeps their last day if they're invited again, and can still be withdrawn" {
  play(() => {
    (admin, inviting) =
      (signed_in("admin"), Server.people.invite("Ann", "ann@example.com", :engineer))
    admin.send(inviting)
    give_last_day(admin, id_of(admin, "Ann"), 12)
    admin.send(inviting)
    expect last_days_seen_by(admin) == [day_of_march(12)]
    admin.send(Server.people.withdraw(id_of(admin, "Ann")))
    expect last_days_seen_by(admin).is_empty()
  })
}

test "a screen that's out of date can't overwrite a last day, even one that was moved and moved back" {
  play(() => {
    (admin, (_, ann_id)) = (signed_in("admin"), invited("Ann"))
    var stale = List<Seen<DepartureVersion>>()
    for day in [12, 19, 12] {
      stale.push(departure_of(admin, ann_id))
      give_last_day(admin, ann_id, day)
    }

    for seen in stale {
      for day in [some(day_of_march(5)), none] {
        expect admin.send(Server.departures.set_last_day(seen, day)) fails e
          and e.code == "changed_elsewhere"
      }
    }

    expect last_days_seen_by(admin) == [day_of_march(12)]
  })
}

test "of two managers who set a last day at once, one is refused" {
  play(() => {
    (managers, (_, ann_id)) = ([signed_in("admin"), invited("Maya", :manager).0], invited("Ann"))
    seen = departure_of(managers[0], ann_id)
    simulate(only: [], () => {
      are_done = tasks.map_index(2, i => {
        managers[i].post_call(Server.departures.set_last_day(seen, day_of_march(12 + i))).status()
          == 200
      })

      expect are_done[0] != are_done[1]
      expect last_days_seen_by(managers[0]) == [day_of_march(if are_done[0] { 12 } else { 13 })]
    })
  })
}

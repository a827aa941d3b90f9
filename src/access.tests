import calls { Seen }
import server/access_test { Customer }
import server/scenarios { TestClient, anonymous, wait }
import server/two_worlds
import ../share/days { march }
import ../share/directory { SignOff }
import ./claims
import ./helpers/requests {
  add_service, book, give_last_day, listing, make_expert, name_successor, own_claim,
}
import ./helpers/users { id_of, invited, signed_in }
import ./losses
import ./main { play }
import ./people
import ./sign_off
import ./team
import ./time_off { Plan }

// This finds each export by itself, and fails if a user can see or change what's another's, or use
// what's only for managers. What the team is meant to share is listed here.
test "each route keeps users apart" with scenarios {
  set_time_limit(5m)
  access_test.run(play, set_up_users, [
    :shared("/_calls/account/join"),
    :shared("/_calls/reset/*"),
    :shared("/_calls/team/overview"),
    :shared("/_calls/claims/confirm"),
    :shared("/_calls/losses/of"),
    :shared_input("POST /_calls/claims/make /_calls/claims/start_learning", "service_id"),
  ])
}

// The test above lets a `:shared` route send anything. This one plays a scene twice, changing only
// a secret, and fails if any route then sends an outsider something different.
test "only managers can tell what someone's email address is" with scenarios {
  set_time_limit(5m)
  two_worlds.run(play, worlds => {
    (admin, (bo, _)) = (signed_in("admin"), invited("bo"))
    _ = worlds.secretly_either(
      owner: admin,
      outsiders: [bo, anonymous()],
      () => admin.post_call(Server.people.invite("Ann", "ann@example.com", :engineer)),
      () => admin.post_call(Server.people.invite("Ann", "amy@example.com", :engineer)),
    )
    try_signing_off(bo, id_of(admin, "bo"))
  })
}

test "only managers can tell who sent an invitation" with scenarios {
  set_time_limit(5m)
  two_worlds.run(play, worlds => {
    (admin, (max, max_id), (bo, bo_id)) =
      (signed_in("admin"), invited("max", :manager), invited("bo"))
    inviting = Server.people.invite("Ann", "ann@example.com", :engineer)
    _ = worlds.secretly_either(
      owner: admin,
      outsiders: [bo, anonymous()],
      () => admin.post_call(inviting),
      () => max.post_call(inviting),
    )
    _ = bo.post_call(Server.losses.of(:mark_as_left(max_id)))
    _ = bo.post_call(Server.losses.of(:give_role(max_id, :engineer)))
    try_signing_off(bo, bo_id)
  })
}

test "not even an admin can tell what the note on someone's time off says" with scenarios {
  set_time_limit(5m)
  two_worlds.run(play, worlds => {
    (ann, admin, bo) = (invited("ann").0, signed_in("admin"), invited("bo").0)
    wiki = add_service(admin, "Wiki")
    _ = worlds.secretly_either(
      owner: ann,
      outsiders: [admin, bo, anonymous()],
      () => ann.post_call(Server.time_off.add(Plan { span: march(8, 12), note: "Surgery" })),
      () => ann.post_call(Server.time_off.add(Plan { span: march(8, 12), note: "Surfing" })),
    )
    for outsider in [admin, bo] {
      learn_and_withdraw(outsider, wiki)
      try_signing_off(outsider, id_of(admin, "ann"))
    }
  })
}

test "not even an admin can tell when someone was away, once it's over" with scenarios {
  set_time_limit(5m)
  two_worlds.run(play, worlds => {
    (ann, admin, bo) = (invited("ann").0, signed_in("admin"), invited("bo").0)
    wiki = add_service(admin, "Wiki")
    _ = worlds.secretly_either(
      owner: ann,
      outsiders: [admin, bo, anonymous()],
      () => ann.post_call(Server.time_off.add(Plan { span: march(-9, 0) })),
      () => ann.post_call(Server.time_off.add(Plan { span: march(-2, 0) })),
    )
    wait(4h)
    for outsider in [admin, bo] {
      learn_and_withdraw(outsider, wiki)
      try_signing_off(outsider, id_of(admin, "ann"))
    }
  })
}

// List what a lower role may use after `except`, so that a route that's added later is refused too.
const only_for_admins = """
  /_calls/people/* except /_calls/people/list /_calls/people/invite /_calls/people/withdraw
  /_calls/people/set_has_left
  """

// This is called for each of two users, on one server. If the test can't make an export work, it
// prints a line to add here, and a release waits for that.
fn set_up_users(name: Str) -> Customer {
  (user, signed_out, admin) = (invited(name).0, invited("old-{name}").0, signed_in("admin"))
  expect signed_out.post("/_calls/sign_out", "").status() == 204
  ((manager, _), (leaver, leaver_id)) =
    (invited("manager-{name}", :manager), invited("left-{name}", :manager))
  plan_departure(name, user, admin)
  hand_over(name, user, manager, admin)
  make_claims(name, user, admin)
  book(user, march(8, 12), "A trip for {name}")
  Customer {
    people: [user],
    staff: [copy admin, copy manager],  // They may see every user's data.
    staff_only: [
      "/_calls/people/*", "/_calls/services/*", "/_calls/claims/send_back",
      "/_calls/team/for_preview", "/_calls/departures/*", "/_calls/successors/*",
    ],
    refused: [(signed_out, "/_calls/account/my_name"), (manager, only_for_admins)],
    leavers: [(leaver, admin.new_call(Server.people.set_has_left(leaver_id, true)))],
  }
}

// The test can't make up these calls, so it copies them.
fn make_claims(name: Str, user: TestClient, admin: TestClient) {
  wiki = add_service(admin, "The wiki of {name}")
  make_expert(admin, wiki, user)
  user.send(Server.claims.unconfirm(own_claim(admin, wiki)))
  learn_and_withdraw(user, wiki)
  user.send(Server.claims.make(wiki, ""))
  admin.send(Server.claims.send_back(own_claim(user, wiki)))
}

// Clearing no last day changes no version, and the withdrawal drops the naming, so the test can
// send both of those calls again.
fn plan_departure(name: Str, user: TestClient, admin: TestClient) {
  (fax, user_id) =
    (add_service(admin, "The fax of {name}"), user.send(Server.team.overview()).my_id)
  make_expert(user, fax, admin)
  give_last_day(admin, user_id, 26)
  give_last_day(admin, id_of(admin, "old-{name}"), none)
  name_successor(admin, fax, user_id, id_of(admin, "old-{name}"))
  user.send(Server.claims.withdraw(own_claim(user, fax)))
  make_expert(user, fax, admin)
}

fn hand_over(name: Str, user: TestClient, successor: TestClient, admin: TestClient) {
  pager = add_service(admin, "The pager of {name}")
  (user_id, successor_id) = (id_of(admin, name), successor.send(Server.team.overview()).my_id)
  make_expert(user, pager, admin)
  name_successor(admin, pager, user_id, successor_id)
  successor.send(Server.claims.make(pager, ""))
  listed = SignOff { leaver_id: user_id, claims: [listing(user, pager, successor_id)] }
  user.send(Server.sign_off.accept(Seen.of(listed)))
}

fn try_signing_off(person: TestClient, leaver_id: Str) {
  _ = person.post_call(Server.sign_off.accept(Seen.of(SignOff { leaver_id, claims: [] })))
}

fn learn_and_withdraw(person: TestClient, service_id: Str) {
  person.send(Server.claims.start_learning(service_id))
  person.send(Server.claims.withdraw(own_claim(person, service_id)))
}

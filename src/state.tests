// These tests break each rule on purpose. The mutations never do, so nothing else would notice if a
// rule were weakened or removed.
import ../share/days { day_of_march, march }

// On the wiki, Bo has confirmed Ann, Cy is waiting and Di is learning. Ann is leaving, and Di is to
// take over. Maya has invited Pat.
fn sample_state() -> State {
  var sample = State {}
  sample.people.insert("ann", Person { name: "Ann" })
  sample.people.insert("cy", Person { name: "Cy" })
  sample.people.insert("di", Person { name: "Di" })
  sample.services.insert("wiki", service_named("Wiki"))
  sample.services.insert("chat", service_named("Chat"))
  set_claim(edit sample, "ann", :confirmed("bo"))
  set_claim(edit sample, "cy", :waiting)
  set_claim(edit sample, "di", :learning)
  sample.time_off.insert(("ann", "trip"), TimeOff { span: march(8, 12) })
  sample.departures.insert("ann", leaving_on(19))
  sample.namings.insert(("wiki", "ann"), naming("di"))
  sample.people.insert("maya", Person { name: "Maya" })
  sample.people.insert("pat", Person { name: "Pat" })
  sample.invitations.insert("pat", Invitation { sender_id: "maya" })
  sample
}

fn leaving_on(day: Int) -> Departure { Departure { last_day: day_of_march(day), revision: "1" } }

fn naming(successor_id: Str) -> Naming { Naming { successor_id, revision: "1" } }

fn unconfirm_ann(edit db: State, stage: Stage) {
  set_claim(edit db, "ann", stage)
  db.namings.remove(("wiki", "ann"))
}

fn mark_as_left(edit db: State, id: Str) {
  _ = db.people.update(id, person => { person.has_left = true })
}

fn service_named(name: directory.ServiceName) -> Service {
  Service { details: ServiceDetails { name } }
}

fn set_claim(edit db: State, owner_id: Str, stage: Stage, evidence: Evidence = "") {
  db.claims.put(("wiki", owner_id), Claim { evidence, stage, since: Moment.epoch(), revision: "1" })
}

// Returns whether the rules let `user_id` make this edit. Maya is the only manager.
fn is_allowed(user_id: Str, make_edit: fn(edit State)) -> Bool {
  before = sample_state()
  role = if user_id == "maya" { Role.manager } else { Role.engineer }
  var after = copy before, tx = saved_state.fake_tx(user_id, Moment.epoch(), role.rank())
  make_edit(edit after)
  saved_state.run_rules(before, after, edit tx)
  tx.broken_rule is none
}

test "only a manager can say who is on the team" {
  expect is_allowed(each("ann", "maya"), db => db.people.put("ann", Person { name: "Annie" }))
  expect not is_allowed("bo", db => db.people.put("ann", Person { name: "Annie" }))

  expect is_allowed("maya", db => mark_as_left(edit db, "cy"))
  expect not is_allowed(each("cy", "bo"), db => mark_as_left(edit db, "cy"))
}

test "nobody is given a name that someone else has" {
  expect is_allowed(each("bo", "maya"), db => db.people.put("bo", Person { name: "Ann B" }))
  expect not is_allowed(each("bo", "maya"), db => db.people.put("bo", Person { name: "ANN" }))
  expect is_allowed("ann", db => db.people.put("ann", Person { name: "ANN" }))
  expect not is_allowed("maya", db => {
    for id in ["bo", "cy"] { db.people.put(id, Person { name: "Twin" }) }
  })
}

test "namesakes that are already saved can still be marked as having left" {
  var before = sample_state(), tx = saved_state.fake_tx("maya", Moment.epoch(), Role.manager.rank())
  before.people.insert("twin", Person { name: "Ann" })
  var after = copy before
  after.people.put("twin", Person { name: "Ann", has_left: true })
  saved_state.run_rules(before, after, edit tx)
  expect tx.broken_rule is none
}

test "only a manager can add, change or remove a service" {
  (user_id, id) = (each("maya", "bo"), each("wiki", "new"))
  expect is_allowed(user_id, db => db.services.put(id, service_named("Docs")))
    == (user_id == "maya")
  expect is_allowed(user_id, db => db.services.remove("chat")) == (user_id == "maya")
}

test "nobody can confirm their own claim" {
  expect is_allowed("bo", db => set_claim(edit db, "cy", :confirmed("bo")))
  expect not is_allowed("cy", db => set_claim(edit db, "cy", :confirmed("cy")))
}

test "people confirm in their own name, and only what was claimed" {
  expect not is_allowed(each("cy", "maya"), db => set_claim(edit db, "cy", :confirmed("bo")))
  expect not is_allowed("bo", db => set_claim(edit db, "di", :confirmed("bo")))
  expect not is_allowed("ann", db => set_claim(edit db, "ann", :confirmed("bo"), "I wrote it"))
}

test "nobody can make, reword or withdraw someone else's claim" {
  user_id = each("cy", "ed", "maya")
  expect is_allowed(user_id, db => set_claim(edit db, "ed", :waiting)) == (user_id == "ed")
  expect is_allowed(user_id, db => set_claim(edit db, "cy", :learning, "Reworded"))
    == (user_id == "cy")
  expect is_allowed(user_id, db => db.claims.remove(("wiki", "cy"))) == (user_id == "cy")
}

test "only its confirmer or a manager can set someone else's claim back" {
  expect is_allowed(each("bo", "maya"), db => unconfirm_ann(edit db, :waiting))
  expect not is_allowed("cy", db => unconfirm_ann(edit db, each(Stage.waiting, Stage.learning)))
  expect is_allowed("maya", db => set_claim(edit db, "cy", :learning))
  expect not is_allowed("bo", db => set_claim(edit db, "cy", :learning))
  expect not is_allowed("maya", db => set_claim(edit db, "di", :waiting))
}

test "every claim is for a service that's listed" {
  expect not is_allowed("maya", db => db.services.remove("wiki"))
  stray = Claim { evidence: "", stage: :waiting, since: Moment.epoch(), revision: "1" }
  expect not is_allowed("ann", db => db.claims.put(("missing", "ann"), stray))
}

test "nobody can enter, change or remove someone else's time off" {
  user_id = each("ann", "bo", "maya")
  key: (Text, Text) = ("ann", each("trip", "new"))
  (is_owner, note) = (user_id == "ann", Private("ann", Note { text: "Lisbon" }))
  expect is_allowed(user_id, db => db.time_off.put(key, TimeOff { span: march(15, 16) }))
    == is_owner
  expect is_allowed(user_id, db => db.notes.put(key, note)) == is_owner
  expect is_allowed(user_id, db => db.time_off.remove(("ann", "trip"))) == is_owner
}

test "one person's time off never overlaps" {
  expect not is_allowed("ann", db => db.time_off.put(("ann", "new"), TimeOff {
    span: march(12, 13),
  }))

  expect is_allowed("bo", db => db.time_off.put(("bo", "new"), TimeOff { span: march(12, 13) }))
}

test "only a manager can set, change or clear a last day" {
  (user_id, id) = (each("maya", "ann", "cy"), each("ann", "cy"))
  expect is_allowed(user_id, db => db.departures.put(id, leaving_on(26))) == (user_id == "maya")
  expect is_allowed(user_id, db => {
    db.departures.remove("ann")
    db.namings.remove(("wiki", "ann"))
  }) == (user_id == "maya")
}

test "only someone on the team has a last day" {
  expect not is_allowed("maya", db => db.departures.put("stranger", leaving_on(26)))
  expect not is_allowed("maya", db => mark_as_left(edit db, "ann"))
  expect not is_allowed("maya", db => db.people.remove("ann"))
}

test "only a manager can name, replace or remove a successor" {
  user_id = each("maya", "ann", "cy", "di")
  expect is_allowed(user_id, db => db.namings.put(("wiki", "ann"), naming("cy")))
    == (user_id == "maya")
  expect is_allowed(user_id, db => db.namings.remove(("wiki", "ann"))) == (user_id == "maya")
}

test "naming a successor changes no claim" {
  expect not is_allowed("maya", db => {
    db.namings.put(("wiki", "ann"), naming("cy"))
    set_claim(edit db, "cy", :confirmed("maya"))
  })
}

test "every naming is for a row of a handover" {
  expect not is_allowed("maya", db => db.namings.put(("chat", "ann"), naming("di")))
  expect not is_allowed("maya", db => db.departures.remove("ann"))
  expect not is_allowed("maya", db => set_claim(edit db, "ann", :waiting))
  expect not is_allowed("ann", db => db.claims.remove(("wiki", "ann")))
}

test "a successor is on the team, and has no last day" {
  expect not is_allowed(
    "maya",
    db => db.namings.put(("wiki", "ann"), naming(each("ann", "stranger"))),
  )
  expect not is_allowed("maya", db => db.departures.put("di", leaving_on(26)))
  expect not is_allowed("maya", db => mark_as_left(edit db, "di"))
  expect not is_allowed("maya", db => db.people.remove("di"))
}

test "an invitation is in its sender's name, until it's accepted or withdrawn" {
  (user_id, sender_id) = (each("maya", "cy", "pat"), each("maya", "cy"))
  expect is_allowed(user_id, db => db.invitations.put("di", Invitation { sender_id }))
    == (user_id == "maya" and sender_id == "maya")
  expect is_allowed(user_id, db => db.invitations.remove("pat")) == (user_id == "pat")
}

test "an invitation's sender is on the team" {
  expect not is_allowed("maya", db => mark_as_left(edit db, "maya"))
  expect not is_allowed("maya", db => db.people.remove("maya"))
  expect is_allowed("maya", db => {
    mark_as_left(edit db, "maya")
    db.people.remove("pat")
    db.invitations.remove("pat")
  })

  expect not is_allowed("maya", db => {
    db.people.remove("pat")
    db.invitations.remove("pat")
    db.people.remove("maya")
    db.invitations.put("di", Invitation { sender_id: "maya" })
  })
}

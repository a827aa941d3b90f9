// These tests break each rule on purpose. The mutations never do, so nothing else would notice if a
// rule were weakened or removed.

fn sample_state() -> State {
  var sample = State {}
  sample.people.insert("ann", Person { name: "Ann" })
  sample.services.insert("wiki", service_named("Wiki"))
  sample
}

fn service_named(name: directory.ServiceName) -> Service {
  Service { details: ServiceDetails { name } }
}

// Returns whether the rules let `user_id` make this edit. Maya is the only manager.
fn is_allowed(user_id: Str, make_edit: fn(edit State)) -> Bool {
  before = sample_state()
  role = if user_id == "maya" { Role.manager } else { Role.engineer }
  var after = copy before, tx = saved_state.fake_tx(user_id, Moment.epoch(), role.rank())
  make_edit(edit after)
  saved_state.run_rules(before, after, edit tx)
  tx.broken_rule is none
}

test "only a manager can say who is on the team" {
  expect is_allowed(each("ann", "maya"), db => db.people.put("ann", Person { name: "Annie" }))
  expect not is_allowed("bo", db => db.people.put("ann", Person { name: "Annie" }))

  gone = Person { name: "Ann", has_left: true }
  expect is_allowed("maya", db => db.people.put("ann", gone))
  expect not is_allowed(each("ann", "bo"), db => db.people.put("ann", gone))
}

test "only a manager can add, change or remove a service" {
  (user_id, id) = (each("maya", "bo"), each("wiki", "new"))
  expect is_allowed(user_id, db => db.services.put(id, service_named("Docs")))
    == (user_id == "maya")
  expect is_allowed(user_id, db => db.services.remove("wiki")) == (user_id == "maya")
}

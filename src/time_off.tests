import tasks
import server/scenarios { TestClient, wait }
import ../share/days { march }
import ./helpers/requests { book }
import ./helpers/users { invited, signed_in }
import ./main { play }
import ./team

with scenarios

fn spans_seen_by(viewer: TestClient) -> List<Span> {
  viewer.send(Server.team.overview()).members.flat_map(member => member.time_off)
}

test "days that have passed, are years away or are already booked are refused" {
  play(() => {
    ann = invited("Ann").0
    expect book(ann, march(-5, -1)) fails e and e.message == "Those days have already passed."
    expect book(ann, march(20, 800)) fails e and e.message.contains("within two years")
    expect book(ann, march(-800, 2)) fails e and e.message.contains("within two years")
    book(ann, march(8, 12))
    for span in [march(12, 15), march(5, 8), march(9, 9), march(1, 20)] {
      expect book(ann, span) fails e and e.message.contains("already away")
    }

    book(ann, march(-3, 7))
    expect spans_seen_by(signed_in("admin")) == [march(-3, 7), march(8, 12)]
  })
}

test "a caller can't save time off that ends before it starts" {
  play(() => {
    ann = invited("Ann").0
    var call = Server.time_off.add(Plan { span: march(8, 12) })
    call.body = call.body.replace("2027-03-12", "2027-03-07")
    expect ann.send(call) fails _
    expect spans_seen_by(ann).is_empty()
  })
}

test "not even an admin can change or remove someone else's time off" {
  play(() => {
    (admin, ann) = (signed_in("admin"), invited("Ann").0)
    book(ann, march(8, 12))
    entry = copy ann.send(Server.time_off.mine())[0]
    moving = Server.time_off.update(entry.id, Edit.of(entry.plan, Plan { span: march(9, 13) }))
    removing = Server.time_off.remove(Seen.of(entry))
    expect admin.send(moving) fails e and e.kind is :not_found
    expect admin.send(removing) fails e and e.kind is :not_found

    _ = ann.send(moving)
    expect ann.send(removing) fails e and e.code == "changed_elsewhere"
    expect spans_seen_by(admin) == [march(9, 13)]
  })
}

test "someone who is back early can end their time off in the past, but can't move it there" {
  play(() => {
    ann = invited("Ann").0
    book(ann, march(-9, 12))
    Entry { id, plan } = copy ann.send(Server.time_off.mine())[0]
    expect ann.send(Server.time_off.update(id, Edit.of(plan, Plan { span: march(-8, -3) }))) fails e
      and e.message.contains("already passed")
    _ = ann.send(Server.time_off.update(id, Edit.of(plan, Plan { span: march(-9, -3) })))
    expect spans_seen_by(ann).is_empty()
  })
}

test "leave that began over two years ago can still be cut short or extended" {
  play(() => {
    ann = invited("Ann").0
    book(ann, march(-730, 30))
    wait(24h)
    Entry { id, plan } = copy ann.send(Server.time_off.mine())[0]
    span = march(-730, each(2, 60))
    expect ann.send(Server.time_off.update(id, Edit.of(plan, Plan { span }))) succeeds
    expect spans_seen_by(ann) == [span]
  })
}

test "colleagues see time off until its last day is over in every time zone" {
  play(() => {
    (ann, bo) = (invited("Ann").0, invited("Bo").0)
    book(ann, march(0, 0))
    wait(2h)
    expect spans_seen_by(bo) == [march(0, 0)]
    wait(1h)
    expect spans_seen_by(bo).is_empty() and ann.send(Server.time_off.mine()).size == 1
  })
}

test "of two devices that book overlapping days at once, one is refused" {
  play(() => {
    devices = [invited("Ann").0, signed_in("Ann")]
    simulate(only: [], () => {
      replies = tasks.map_index(2, i => devices[i].post_call(Server.time_off.add(Plan {
        span: march(8 + i, 12),
      })))

      expect replies.count(reply => reply.contains("already away")) == 1
      expect spans_seen_by(devices[0]).size == 1
    })
  })
}

test "time off is saved once, even if the server crashes or its disk fails" {
  play(() => {
    ann = invited("Ann").0
    same_call = ann.with_header("idempotency-key", "trip")
    adding = Server.time_off.add(Plan { span: march(8, 12) })
    _ = simulate(() => same_call.post_call(adding))
    same_call.send(adding)
    expect spans_seen_by(ann) == [march(8, 12)]
  })
}

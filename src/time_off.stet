// A person's own time off. Colleagues get its dates from team.stet, and never its note.
import calls { Edit, Seen }
import time
import server/backend { Tx, User }
import server/private_rows { Private }
import ../share/days { Span }
import ./access
import ./state { Note, State, TimeOff }

pub type NoteText = state.NoteText

pub data Plan { span: Span, note: NoteText = "" }
pub data Entry { key id: Text, plan: Plan }

const two_years = 24h * days.max_days_ahead

export query mine(user: User, db: State) -> List<Entry> {
  ids = db.time_off.all().under(user.id).map(row => row.key().1)
  ids.map(id => own_entry(db, user, id)).sorted_by(entry => entry.plan.span.first)
}

export mutation add(user: User, edit db: State, edit tx: Tx, plan: Plan) {
  claim if succeeds {
    any id: Text { saves_just(old db, db, user.id, id, plan) }
  }

  save(edit db, user, tx.new_id(), plan, tx.now)
}

export mutation update(
  user: User,
  edit db: State,
  edit tx: Tx,
  id: Text,
  change: Edit<Plan>,
) -> Plan {
  claim if succeeds { saves_just(old db, db, user.id, id, result) }
  claim if succeeds { last Edit<Plan>.over returned entered and entered == result }

  plan = change.over(own_entry(db, user, id).plan)
  save(edit db, user, id, plan, tx.now)
  plan
}

export mutation remove(user: User, edit db: State, seen: Seen<Entry>) {
  claim if succeeds {
    db.time_off.row((user.id, seen.value.id)) is none
      and db.time_off.differs_only_at((old db).time_off, (user.id, seen.value.id))
      and db.notes.row((user.id, seen.value.id)) is none
  }

  id = seen.value.id
  seen.check_unchanged(own_entry(db, user, id))
  db.time_off.remove((user.id, id))
  db.notes.remove((user.id, id))
}

fn own_entry(db: State, user: User, id: Str) -> Entry {
  Entry {
    id,
    plan: Plan { span: access.own_time_off(db, user, id), note: access.own_note(db, user, id) },
  }
}

fn save(edit db: State, user: User, id: Str, plan: Plan, now: Moment) {
  spec keeps_start = (old db).time_off.row((user.id, id))?.span.first == plan.span.first

  // It's never refused for leaving a gap.
  claim succeeds
    == (is_in_reach(plan.span, keeps_start, now)
      and is_clear_of_other_entries(old db, user.id, id, plan.span))
  claim if succeeds { saves_just(old db, db, user.id, id, plan) }

  // However long someone has been away, they can still say when they're back.
  claim if keeps_start and plan.span.last <= time.date(now + 24h * 731) {
    succeeds == is_clear_of_other_entries(old db, user.id, id, plan.span)
  }

  // Someone who has come back early may move just their last day into the past.
  Span { first, last } = plan.span
  is_new_start = db.time_off.get((user.id, id))?.span.first != first
  if is_new_start and last < days.earliest_today(now) {
    fail calls.invalid("Those days have already passed.")
  }

  if (is_new_start and first < time.date(now - two_years)) or last > time.date(now + two_years) {
    fail calls.invalid("Choose days within two years of today.")
  }

  for row in db.time_off.all().under(user.id) {
    prove db.time_off.row((user.id, row.key().1)) == row.value()
    if row.key().1 != id and row.value().span.overlaps(plan.span) {
      fail calls.invalid("You're already away on some of those days. Change that entry instead.")
    }
  }

  db.time_off.put((user.id, id), TimeOff { span: plan.span })
  db.notes.put((user.id, id), Private(user.id, Note { text: plan.note }))
}

spec fn is_in_reach(span: Span, keeps_start: Bool, now: Moment) -> Bool {
  is_recent = time.date(now - 24h * 731) <= span.first and time.date(now - 12h) <= span.last
  (keeps_start or is_recent) and span.last <= time.date(now + 24h * 731)
}

spec fn is_clear_of_other_entries(db: State, person_id: Str, id: Str, span: Span) -> Bool {
  every other_id: Text {
    if other_id != id and db.time_off.row((person_id, other_id)) is some(other) {
      other.span.last < span.first or span.last < other.span.first
    }
  }
}

// Whether this entry now has the plan's days and note, and all other days are as they were.
spec fn saves_just(before: State, after: State, person_id: Str, id: Str, plan: Plan) -> Bool {
  after.time_off.row((person_id, id))?.span == plan.span
    and after.notes.row((person_id, id)) == Private(person_id, Note { text: plan.note })
    and after.time_off.differs_only_at(before.time_off, (person_id, id))
}

// How a manager records that someone is leaving.
import calls { Seen }
import time { Date }
import server/backend { Staff, Tx }
import ../share/days
import ./access
import ./losses
import ./state { Departure, State }
import ./team_spec

// The page passes this back, and is refused if the last day has changed since. `revision` is none
// if they had none.
pub data DepartureVersion { person_id: Text, revision: Text? }

pub fn version_of(db: State, person_id: Str) -> DepartureVersion {
  DepartureVersion { person_id, revision: db.departures.get(person_id)?.revision }
}

// Passing none clears it.
export mutation set_last_day(
  staff: Staff,
  edit db: State,
  edit tx: Tx,
  seen: Seen<DepartureVersion>,
  last_day: Date?,
) {
  claim if succeeds {
    (old db).departures.row(seen.value.person_id)?.revision == seen.value.revision
      and team_spec.is_on_team(db, seen.value.person_id)
      and sets_just(old db, db, seen.value.person_id, last_day)
  }

  claim if succeeds and last_day is some(day) {
    time.date(old tx.now - 12h) <= day <= time.date(old tx.now + 24h * 731)
  }

  // Clearing it drops their own successors. Setting it keeps those, and drops them as a successor.
  claim if succeeds {
    every key: (Text, Text) {
      (_, leaver_id) = key
      was = (old db).namings.row(key)
      is_dropped = if last_day is none {
        leaver_id == seen.value.person_id
      } else {
        was?.successor_id == seen.value.person_id
      }

      db.namings.row(key) == (if is_dropped { none } else { was })
    }
  }

  claim if succeeds {
    id = seen.value.person_id
    step: losses.Step = if last_day is none { :clear_last_day(id) } else { :set_last_day(id) }
    losses.are_as_warned(old db, db, (old tx).members, step)
  }

  id = seen.value.person_id
  access.check_may_set_last_day(db, staff, id, tx.members.get(id))
  seen.check_unchanged(version_of(db, id))
  if last_day is some(day) {
    check_in_reach(day, tx.now)
    db.departures.put(id, Departure { last_day: day, revision: tx.new_id() })
    drop_as_successor(edit db, id)
  } else {
    clear_last_day(edit db, id)
  }
}

// Whether they now have this last day, and all else but the namings and notes is as it was.
pub spec fn sets_just(before: State, after: State, person_id: Str, last_day: Date?) -> Bool {
  after.departures.row(person_id)?.last_day == last_day
    and after.departures.differs_only_at(before.departures, person_id)
    and identical(after.people, before.people)
    and identical(after.claims, before.claims)
    and identical(after.time_off, before.time_off)
    and identical(after.services, before.services)
    and identical(after.invitations, before.invitations)
}

fn check_in_reach(day: Date, now: Moment) {
  if day < days.earliest_today(now) {
    fail calls.invalid("That day has already passed.", field: "last_day")
  }

  if day > time.date(now + 24h * days.max_days_ahead) {
    fail calls.invalid("Choose a day within two years of today.", field: "last_day")
  }
}

// For someone who is no longer on the team.
pub fn forget(edit db: State, person_id: Str) {
  claim sets_just(old db, db, person_id, none)
  claim every key: (Text, Text) {
    (_, leaver_id) = key
    was = (old db).namings.row(key)
    is_dropped = leaver_id == person_id or was?.successor_id == person_id
    db.namings.row(key) == (if is_dropped { none } else { was })
  }

  clear_last_day(edit db, person_id)
  drop_as_successor(edit db, person_id)
}

// Their handover goes with it.
fn clear_last_day(edit db: State, person_id: Str) {
  claim sets_just(old db, db, person_id, none)
  claim every key: (Text, Text) {
    (_, leaver_id) = key
    db.namings.row(key) == (if leaver_id == person_id { none } else { (old db).namings.row(key) })
  }

  db.departures.remove(person_id)
  for (key, _) in db.namings.all().to_list() {
    (_, leaver_id) = key
    if leaver_id == person_id { db.namings.remove(key) }
  }
}

fn drop_as_successor(edit db: State, person_id: Str) {
  claim identical(db.departures, (old db).departures)
  claim every key: (Text, Text) {
    was = (old db).namings.row(key)
    db.namings.row(key) == (if was?.successor_id == person_id { none } else { was })
  }

  for (key, naming) in db.namings.all().to_list() {
    if naming.successor_id == person_id { db.namings.remove(key) }
  }
}

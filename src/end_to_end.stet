// Joins the server's claims to the page's, so that the brief's rule is proved of the saved rows.
// Both queries in team.stet claim the `is_true_to` that these require. Nothing calls this code.
import time { Date }
import ../share/coverage
import ../share/days { Span }
import ../share/directory { Directory, Member, Service }
import ../share/handover
import ./departures
import ./sign_off
import ./state { State }
import ./team_spec { is_on_team, is_true_to }

spec fn is_expert(db: State, person_id: Str, service_id: Str) -> Bool {
  is_on_team(db, person_id) and db.claims.row((service_id, person_id))?.stage is some(:confirmed(_))
}

spec fn is_away(db: State, person_id: Str, day: Date) -> Bool {
  any id: Text {
    db.time_off.row((person_id, id)) is some(entry) and entry.span.first <= day <= entry.span.last
  }
}

spec fn has_gone(db: State, person_id: Str, day: Date) -> Bool {
  db.departures.row(person_id) is some(departure) and departure.last_day < day
}

spec fn covers(db: State, person_id: Str, service_id: Str, day: Date) -> Bool {
  is_expert(db, person_id, service_id)
    and not is_away(db, person_id, day)
    and not has_gone(db, person_id, day)
}

// Each cell counts exactly those who haven't left, have a confirmed claim, aren't away and aren't
// past their last day.
pub proof fn grid_counts_the_saved_rows(
  db: State,
  team: Directory,
  dates: [Date],
  line: Size,
  column: Size,
) {
  require is_true_to(team, db), line < team.services.size, column < dates.size
  require dates[column] >= team.known_from  // The page's today.date sees to this.

  spec service = team.services[line]
  spec day = dates[column]
  spec cover = coverage.outlooks(team, dates)[line].covers[column]
  claim cover.count == db.people.entries().count(((id, _)) => covers(db, id, service.id, day))
  claim (cover.level() is :nobody) == (every id: Text { not covers(db, id, service.id, day) })

  prove every member in team.members {
    coverage.could_repair(member, service, day) == covers(db, member.id, service.id, day)
  } by {
    member_matches_rows(db, team.known_from, member, service, day)
  }

  prove cover.count == team.members.count(member => coverage.could_repair(member, service, day))
  prove cover.count == team.members.count(member => covers(db, member.id, service.id, day))
  prove cover.count
    == team.members.map(member => member.id).count(id => covers(db, id, service.id, day))
  proof permutation_filter(
    team.members.map(member => member.id),
    team_spec.ids_on_team(db),
    id => covers(db, id, service.id, day),
  )
  prove cover.count == team_spec.ids_on_team(db).count(id => covers(db, id, service.id, day))
}

// An expert who plans time off is shown each service that no colleague covers on one of its
// days, up to their last.
pub proof fn left_uncovered_misses_no_saved_row(
  db: State,
  team: Directory,
  person_id: Str,
  span: Span,
  today: Date,
  service: Service,
  day: Date,
) {
  require is_true_to(team, db), team.services.has(service)
  require team.known_from <= today <= day, span.first <= day <= span.last
  require is_expert(db, person_id, service.id), not has_gone(db, person_id, day)
  require every id: Text { id == person_id or not covers(db, id, service.id, day) }

  claim if coverage.left_uncovered(team, person_id, span, today) is some(exposed) {
    any row in exposed { row.service == service and row.is_uncovered(day) }
  }

  prove team_spec.are_the_claims(service.claims, db, service.id)
  prove every member in team.members {
    coverage.could_repair(member, service, day) == covers(db, member.id, service.id, day)
  } by {
    member_matches_rows(db, team.known_from, member, service, day)
  }

  prove coverage.rests_on(team, person_id, service, day)
}

// Giving a last day to someone who had none takes away their cover after it, and changes no other.
// So no cell's count goes up. departures.set_last_day claims the `sets_just` that this requires.
pub proof fn first_last_day_makes_no_day_safer(
  before: State,
  after: State,
  person_id: Str,
  last_day: Date,
  service_id: Str,
  day: Date,
) {
  require departures.sets_just(before, after, person_id, last_day)
  require before.departures.row(person_id) is none

  claim every id: Text {
    covers(after, id, service_id, day)
      == (covers(before, id, service_id, day) and (id != person_id or day <= last_day))
  }

  claim after.people.entries().count(((id, _)) => covers(after, id, service_id, day))
    <= before.people.entries().count(((id, _)) => covers(before, id, service_id, day))
}

// A handover's row follows the saved claim of its saved successor, so it reads "Done" only while
// that's confirmed.
pub proof fn progress_follows_the_saved_claim(
  db: State,
  team: Directory,
  service: Service,
  leaver_id: Text,
) {
  require is_true_to(team, db), team.services.has(service)

  spec progress = handover.progress_of(service, leaver_id)
  spec named = db.namings.row((service.id, leaver_id))?.successor_id
  claim (progress is :no_successor) == (named is none)
  claim (progress is :done) == (named is some(id) and is_expert(db, id, service.id))
  claim if named is some(id) and is_on_team(db, id) {
    stage = db.claims.row((service.id, id))?.stage
    (progress is :learning) == (stage is some(:learning))
      and (progress is :waiting) == (stage is some(:waiting))
  }

  prove team_spec.are_the_claims(service.claims, db, service.id)
  prove team_spec.are_the_successors(service.successors, db, service.id)
}

// A sign-off's list shows the saved name and words of the very claim that it asks to confirm.
pub proof fn sign_off_lists_the_saved_claim(
  db: State,
  team: Directory,
  service: Service,
  leaver_id: Text,
) {
  require is_true_to(team, db), team.services.has(service)

  claim if handover.waiting_claim(service, leaver_id) is some(shown) {
    sent = shown.listed().version
    sign_off.waits_as_shown(db, leaver_id, shown.listed())
      and db.services.row(sent.service_id)?.details.name == shown.service_name
      and db.claims.row((sent.service_id, sent.person_id))?.evidence == shown.made.evidence
      and team_spec.is_called(db, sent.person_id, shown.made.name)
  }

  prove team_spec.are_the_claims(service.claims, db, service.id)
  prove team_spec.are_the_successors(service.successors, db, service.id)
}

proof fn member_matches_rows(
  db: State,
  known_from: Date,
  member: Member,
  service: Service,
  day: Date,
) {
  require day >= known_from, team_spec.is_the_time_off(member.time_off, db, member.id, known_from)
  require team_spec.are_the_claims(service.claims, db, service.id)
  require member.last_day == db.departures.row(member.id)?.last_day

  claim coverage.could_repair(member, service, day) == covers(db, member.id, service.id, day)
}

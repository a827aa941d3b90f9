// What someone who is leaving has to hand over, who could take it, and how far they've got.
import time { Date }
import ./coverage { is_confirmed }
import ./directory { Claim, Directory, ListedClaim, Member, Service, Stage }

pub table Progress | label: Str {
  no_successor     | "No successor"
  not_started      | "Not started"
  learning         | "Learning"
  waiting          | "Waiting to be confirmed"
  done             | "Done"
}

// `staying` is how many of the service's experts have no last day.
pub data Row { service: Service, staying: Size, progress: Progress, is_overdue: Bool }

// Those with the fewest who stay come first, then the most important. Ties keep the directory's
// order, which is by name.
pub fn rows(team: Directory, leaver: Member, today: Date) -> List<Row> {
  claim is_permutation(
    result.map(row => row.service),
    team.services.filter(service => is_confirmed(leaver, service)),
  )
  claim every row in result { is_true_row(row, team, leaver, today) }
  claim every i in 1..result.size { may_come_before(result[i - 1], result[i]) }

  listed = team.services
    .filter(service => service.has_expert(leaver.id))
    .map(service => row_for(team, leaver, service, today))
  spec unsorted = listed
  prove unsorted.map(row => row.service)
    == team.services.filter(service => is_confirmed(leaver, service))
  in_order = listed.sorted_by(row => (row.staying, Int(row.service.details.importance)))
  proof permutation_map(in_order, unsorted, row => row.service)
  in_order
}

spec fn is_true_row(row: Row, team: Directory, leaver: Member, today: Date) -> Bool {
  is_late = leaver.last_day is some(last) and last < today
  row.staying == team.members.count(it => is_confirmed(it, row.service) and it.last_day is none)
    and row.progress == progress_of(row.service, leaver.id)
    and row.is_overdue == (is_late and row.progress is :not_started | :learning | :waiting)
}

spec fn may_come_before(above: Row, below: Row) -> Bool {
  if above.staying != below.staying { return above.staying < below.staying }
  (upper, lower) = (above.service.details.importance, below.service.details.importance)
  upper == lower or upper is :critical or lower is :minor
}

fn row_for(team: Directory, leaver: Member, service: Service, today: Date) -> Row {
  claim identical(result.service, service) and is_true_row(result, team, leaver, today)

  progress = progress_of(service, leaver.id)
  Row {
    service,
    staying: team.experts_in(service).count(expert => expert.last_day is none),
    progress,
    is_overdue: leaver.is_gone(today) and progress is not :no_successor | :done,
  }
}

pub fn progress_of(service: Service, leaver_id: Str) -> Progress {
  claim (result is :no_successor)
    == (every named in service.successors { named.leaver_id != leaver_id })

  // Nobody is told that a service has been handed over to someone who isn't confirmed for it.
  claim if result is :done {
    any named in service.successors {
      named.leaver_id == leaver_id
        and (any made in service.claims {
          made.person_id == named.person_id and made.stage == :confirmed
        })
    }
  }

  successor = service.successor_to(leaver_id) else return :no_successor
  match service.claim_by(successor.person_id)?.stage {
    none => :not_started
    some(:learning) => :learning
    some(:waiting) => :waiting
    some(:confirmed) => :done
  }
}

// A successor's claim that's waiting to be confirmed.
pub data WaitingClaim { service_name: Text, made: Claim, naming_revision: Text }

pub fn WaitingClaim.listed(self) -> ListedClaim {
  ListedClaim { version: @made.version, naming_revision: @naming_revision }
}

// Returns what the viewer would sign off, in the order of these rows. A manager may be a successor
// too, and their own claim is left for a colleague.
pub fn to_sign_off(shown: [Row], leaver_id: Str, my_id: Str) -> List<WaitingClaim> {
  // It has just the rows that read "Waiting to be confirmed" and aren't theirs to take over.
  claim result.map(it => it.service_name)
    == shown
      .filter(row => {
        progress_of(row.service, leaver_id) is :waiting
          and row.service.successor_to(leaver_id)?.person_id != my_id
      })
      .map(row => row.service.details.name)
  claim every it in result {
    any row in shown { waiting_claim(row.service, leaver_id) == it }
  }

  shown
    .filter_map(row => waiting_claim(row.service, leaver_id))
    .filter(it => it.made.person_id != my_id)
}

pub fn waiting_claim(service: Service, leaver_id: Str) -> WaitingClaim? {
  claim (result is not none) == (progress_of(service, leaver_id) is :waiting)

  named = try service.successor_to(leaver_id)
  made = try service.claim_by(named.person_id)
  if made.stage is not :waiting { return none }
  WaitingClaim { service_name: service.details.name, made, naming_revision: named.revision }
}

// Returns the names of its successors who aren't done. One person may follow several leavers.
pub fn names_taking_over(service: Service) -> List<Text> {
  unfinished =
    service.successors.filter(named => progress_of(service, named.leaver_id) is not :done)
  Map.of(unfinished, named => (named.person_id, named.name)).values()
}

pub data Takeover { leaver: Member, by: Date, row: Row }

// Returns what this person has yet to take over, soonest first.
pub fn takeovers(team: Directory, person_id: Str, today: Date) -> List<Takeover> {
  var found = List<Takeover>()
  for leaver in team.members {
    by = leaver.last_day else continue
    for service in team.services {
      if service.successor_to(leaver.id)?.person_id != person_id { continue }
      row = row_for(team, leaver, service, today)
      if row.progress is not :done { found.push(Takeover { leaver, by, row }) }
    }
  }

  found.sorted_by(takeover => takeover.by)
}

// Counts the Mondays to Fridays, from today through the last day, on which neither is away.
pub fn days_together(leaver: Member, other: Member, today: Date) -> Size {
  claim if leaver.last_day is some(last) and other.last_day is none {
    result == today.through(last).count(
      day => day.weekday() <= 5 and has_no_time_off(leaver, day) and has_no_time_off(other, day)
    )
  }

  last_day = leaver.last_day else panic("only someone with a last day has a handover")
  today.through(last_day)
    .count(day => day.weekday() <= 5 and leaver.is_available(day) and other.is_available(day))
}

spec fn has_no_time_off(member: Member, day: Date) -> Bool {
  every span in member.time_off { day < span.first or span.last < day }
}

// `stage` is that of their claim, if they have one.
pub data Choice { person: Member, stage: Stage?, days_together: Size }

// Returns who could be named. Those with a waiting claim come first, then learners, then the rest.
// Ties go to the most days together, and then keep the directory's order, which is by name.
pub fn choices(team: Directory, leaver: Member, service: Service, today: Date) -> List<Choice> {
  claim is_permutation(
    result.map(choice => choice.person),
    team.members.filter(member => member.last_day is none and not is_confirmed(member, service)),
  )

  claim every choice in result {
    choice.stage == service.claim_by(choice.person.id)?.stage
      and choice.days_together == days_together(leaver, choice.person, today)
  }

  claim every i in 1..result.size { may_be_offered_before(result[i - 1], result[i]) }

  eligible =
    team.members.filter(member => member.last_day is none and not service.has_expert(member.id))
  listed = eligible.map(person => Choice {
    person,
    stage: service.claim_by(person.id)?.stage,
    days_together: days_together(leaver, person, today),
  })

  listed.sorted_by(it => (it.stage != :waiting, it.stage != :learning, -Int(it.days_together)))
}

spec fn may_be_offered_before(above: Choice, below: Choice) -> Bool {
  if above.stage == below.stage { return above.days_together >= below.days_together }
  above.stage is some(:waiting) or below.stage is none
}

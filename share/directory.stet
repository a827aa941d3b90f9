// What everyone on the team may know. The server sends it, and the page works out the rest.
import time { Date }
import ./days { Span }

// The cases go from most to least important, which is how they sort.
pub table Importance | label: Str {
  critical           | "Critical"
  standard           | "Standard"
  minor              | "Minor"
}

// A form shows the message that follows each `where`.
pub type ServiceName = Text
  where not it.is_blank() and it.char_count() <= 60, "Enter a name of up to 60 characters."

pub type Summary = Text where it.char_count() <= 300, "Keep this to 300 characters."

pub type WebLink = Text
  where (it.starts_with("https://") or it.starts_with("http://")) and it.size <= 2_000,
    "Enter a link that starts with https:// or http://."

pub data ServiceDetails {
  name: ServiceName,
  summary: Summary = "",
  importance: Importance = :standard,
  runbook: WebLink? = none,
}

pub type Evidence = Text where it.char_count() <= 300, "Keep this to 300 characters."

// Only a confirmed claim counts toward coverage.
pub type Stage = confirmed | waiting | learning

pub type ClaimAction = confirm | unconfirm | send_back | withdraw

// The page passes this back to act on a claim, and is refused if the claim has changed since.
pub data ClaimVersion { service_id: Text, person_id: Text, revision: Text }

// `since` is when it reached its stage, and `allowed` is what the viewer may do to it.
pub data Claim {
  person_id: Text,
  name: Text,
  evidence: Text,
  stage: Stage,
  since: Moment,
  confirmed_by: Text?,
  version: ClaimVersion,
  allowed: List<ClaimAction>,
}

// Someone who has been named to take a service over from a leaver.
pub data Successor { leaver_id: Text, person_id: Text, name: Text, revision: Text }

pub data Service {
  key id: Text,
  details: ServiceDetails,
  claims: List<Claim>,
  successors: List<Successor> = [],
}

pub fn Service.claim_by(self, person_id: Str) -> Claim? {
  @claims.first_where(it => it.person_id == person_id)
}

pub fn Service.has_expert(self, person_id: Str) -> Bool {
  @claims.any(it => it.person_id == person_id and it.stage is :confirmed)
}

// What a manager saw of a service when they chose to remove it.
pub data ServiceVersion { id: Text, details: ServiceDetails, claims: List<ClaimVersion> }

pub fn Service.version(self) -> ServiceVersion {
  ServiceVersion { id: @id, details: @details, claims: @claims.map(it => it.version) }
}

pub fn Service.successor_to(self, leaver_id: Str) -> Successor? {
  @successors.first_where(it => it.leaver_id == leaver_id)
}

// What a manager saw of a handover's row. `revision` is none if it had no successor.
pub data NamingVersion { service_id: Text, leaver_id: Text, revision: Text? }

pub fn Service.naming_version(self, leaver_id: Str) -> NamingVersion {
  NamingVersion { service_id: @id, leaver_id, revision: @successor_to(leaver_id)?.revision }
}

// What someone saw of a successor's claim, and of the naming that put it in a handover.
pub data ListedClaim { version: ClaimVersion, naming_revision: Text }

// The page passes this back to sign off a handover, and is refused if any of it has changed since.
pub data SignOff { leaver_id: Text, claims: List<ListedClaim> }

pub data Member { key id: Text, name: Text, time_off: List<Span>, last_day: Date? = none }

pub fn Member.is_gone(self, day: Date) -> Bool { @last_day is some(last) and last < day }

// Whether they could be called on that day.
pub fn Member.is_available(self, day: Date) -> Bool { not @is_gone(day) and not @is_away(day) }

pub fn Member.is_away(self, day: Date) -> Bool {
  // Someone who has gone is never called away.
  claim if result and @last_day is some(last) { day <= last }

  not @is_gone(day) and @time_off.any(span => span.has(day))
}

// Returns their time off that isn't over by this day, cut short at their last day.
pub fn Member.time_off_from(self, day: Date) -> List<Span> {
  @time_off.filter_map(span => {
    last = min(span.last, @last_day else span.last)
    if last < span.first or last < day { none } else { some(Span { first: span.first, last }) }
  })
}

// People who have left aren't in it. Members go by name, and services by importance and then name.
// Time off that ended before `known_from` is left out.
pub data Directory { my_id: Text, known_from: Date, members: List<Member>, services: List<Service> }

pub fn Directory.member(self, id: Str) -> Member? { @members.first_where(it => it.id == id) }

pub fn Directory.experts_in(self, service: Service) -> List<Member> {
  @members.filter(member => service.has_expert(member.id))
}

pub fn Directory.leavers(self) -> List<Member> {
  @members.filter(member => member.last_day is not none)
}

pub fn Directory.all_experts(self) -> List<Member> {
  @members.filter(member => @services.any(service => service.has_expert(member.id)))
}

pub fn Directory.count_to_confirm(self) -> Int {
  @services.flat_map(service => service.claims).count(it => it.allowed.has(:confirm))
}

// The people who are ticked in a preview, by id. One who has no date is gone throughout.
pub type Ticks = Map<Text, Date?>

fn is_gone_throughout(leaving: Ticks, person_id: Str) -> Bool {
  leaving.get(person_id) is some(none)
}

// If they have a real last day too, the earlier applies.
pub fn Member.as_ticked(self, leaving: Ticks) -> Member {
  some(some(day)) = leaving.get(@id) else return self
  Member { ..self, last_day: min(day, @last_day else day) }
}

// Returns those who are ticked and wouldn't have gone by this day, with the last days that apply.
pub fn Directory.yet_to_go(self, leaving: Ticks, day: Date) -> List<Member> {
  claim every member: Member {
    result.has(member) == (any real in @members {
      member == real.as_ticked(leaving)
        and leaving.get(real.id) is some(some(typed))
        and day <= typed
        and day <= (real.last_day else day)
    })
  }

  @members
    .filter(member => leaving.get(member.id) is some(some(_)))
    .map(member => member.as_ticked(leaving))
    .filter(member => not member.is_gone(day))
}

// Returns the team as it would be if these people left.
pub fn Directory.without(self, leaving: Ticks) -> Directory {
  // The preview's rows line up with the real grid's, which they're compared with.
  claim result.services.size == @services.size
  claim every i, service in result.services {
    service.id == @services[i].id and service.details == @services[i].details
  }

  // Nobody who is gone throughout is listed as an expert, or suggested as the next one.
  claim every member: Member {
    result.members.has(member) == (any real in @members {
      member == real.as_ticked(leaving) and leaving.get(real.id) is not some(none)
    })
  }

  claim every i, service in result.services {
    every made: Claim {
      service.claims.has(made)
        == (@services[i].claims.has(made) and leaving.get(made.person_id) is not some(none))
    }
  }

  // Nobody who is ticked is still a successor, whatever their date. Their own successors are.
  claim every i, service in result.services {
    every named: Successor {
      service.successors.has(named)
        == (@services[i].successors.has(named) and not leaving.has(named.person_id))
    }
  }

  members = @members
    .filter(member => not is_gone_throughout(leaving, member.id))
    .map(member => member.as_ticked(leaving))
  services = @services.map(service => Service {
    ..service,
    claims: service.claims.filter(it => not is_gone_throughout(leaving, it.person_id)),
    successors: service.successors.filter(it => not leaving.has(it.person_id)),
  })

  Directory { ..self, members, services }
}

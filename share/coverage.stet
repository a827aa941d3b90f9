// Who could repair each service on each day. Every figure that the page shows starts here.
import time { Date }
import ./days { Span }
import ./directory { Directory, Member, Service }

pub type Level = nobody | one | several

// `count` is how many people could repair a service on that day.
pub data Cover { key day: Date, count: Size }

pub fn Cover.level(self) -> Level {
  match @count {
    0 => :nobody
    1 => :one
    else => :several
  }
}

// One row of the grid. `experts` are the people on the team whose claims are confirmed.
pub data Outlook { service: Service, experts: List<Member>, covers: List<Cover> }

// This is the brief's rule, written without the code's helpers so that it can't share their
// mistakes.
spec fn could_repair(member: Member, service: Service, day: Date) -> Bool {
  is_confirmed(member, service)
    and (every span in member.time_off { day < span.first or span.last < day })
}

spec fn is_confirmed(member: Member, service: Service) -> Bool {
  any made in service.claims { made.person_id == member.id and made.stage == :confirmed }
}

pub fn outlook(team: Directory, service: Service, dates: [Date]) -> Outlook {
  claim result.experts.size == team.members.count(member => is_confirmed(member, service))
  claim result.covers.size == dates.size
  claim every i in 0..dates.size {
    result.covers[i].day == dates[i]
      and result.covers[i].count
        == team.members.count(member => could_repair(member, service, dates[i]))
  }

  // Nobody is told that a service is safe when all who know it are away, or none is confirmed.
  claim every cover in result.covers {
    if cover.level() is not :nobody {
      any member in team.members { could_repair(member, service, cover.day) }
    }
  }

  experts = team.experts_in(service)
  covers = dates.map(day => Cover { day, count: experts.count(expert => not expert.is_away(day)) })
  Outlook { service, experts, covers }
}

// A preview counts exactly the people who stay, so a departure never makes a day look safer.
pub proof fn preview_counts_those_who_stay(team: Directory, leaving: [Text], i: Size, day: Date) {
  require i < team.services.size

  spec imagined = team.without(leaving)
  spec count = outlook(imagined, imagined.services[i], [day]).covers[0].count
  claim count == team.members.count(
    member => not leaving.has(member.id) and could_repair(member, team.services[i], day)
  )
  claim count <= outlook(team, team.services[i], [day]).covers[0].count
}

pub fn outlooks(team: Directory, dates: [Date]) -> List<Outlook> {
  team.services.map(service => outlook(team, service, dates))
}

pub fn Outlook.days_with(self, level: Level) -> List<Date> {
  @covers.filter(cover => cover.level() == level).map(cover => cover.day)
}

pub fn Outlook.has_gap(self) -> Bool { @covers.any(cover => cover.level() is :nobody) }

// Returns the runs of days on which nobody could repair it.
pub fn Outlook.gaps(self) -> List<Span> { days.runs(@days_with(:nobody)) }

// Returns the person's own services that would have a gap if they were away on these days.
pub fn left_uncovered(team: Directory, person_id: Str, dates: [Date]) -> List<Outlook> {
  others = team.members.filter(member => member.id != person_id)
  theirs = team.services.filter(service => service.has_expert(person_id))
  rows = outlooks(Directory { ..team, members: others, services: theirs }, dates)
  rows.filter(row => row.has_gap())
}

// Who could repair each service on each day. Every figure that the page shows starts here.
import time { Date }
import ./days { Span }
import ./directory { Claim, Directory, Member, Service, Ticks }

pub type Level = nobody | one | several

// `count` is how many people could repair a service on that day.
pub data Cover { key day: Date, count: Size }

pub fn Cover.level(self) -> Level {
  claim (result is :nobody) == (@count == 0) and (result is :one) == (@count == 1)

  match @count {
    0 => :nobody
    1 => :one
    else => :several
  }
}

// One row of the grid. `experts` are the people on the team whose claims are confirmed, and
// `leavers` are all those who have a last day.
pub data Outlook {
  service: Service,
  experts: List<Member>,
  leavers: List<Member>,
  covers: List<Cover>,
}

// This is the brief's rule, written without the code's helpers so that it can't share their
// mistakes.
pub spec fn could_repair(member: Member, service: Service, day: Date) -> Bool {
  is_confirmed(member, service)
    and stays_through(member, day)
    and (every span in member.time_off { day < span.first or span.last < day })
}

pub spec fn stays_through(member: Member, day: Date) -> Bool {
  if member.last_day is some(last) { day <= last }
}

pub spec fn is_confirmed(member: Member, service: Service) -> Bool {
  any made in service.claims { made.person_id == member.id and made.stage == :confirmed }
}

// The row names this service and just its experts, and has the right count for each of the dates.
spec fn is_row_for(row: Outlook, team: Directory, service: Service, dates: [Date]) -> Bool {
  row.service == service
    and row.experts == team.members.filter(member => is_confirmed(member, service))
    and row.covers.size == dates.size
    and (every i, cover in row.covers {
      cover.day == dates[i]
        and cover.count == team.members.count(member => could_repair(member, service, dates[i]))
    })
}

pub fn outlook(team: Directory, service: Service, dates: [Date]) -> Outlook {
  claim is_row_for(result, team, service, dates)

  // Nobody is told that a service is safe when all who know it are away, or none is confirmed.
  claim every cover in result.covers {
    if cover.level() is not :nobody {
      any member in team.members { could_repair(member, service, cover.day) }
    }
  }

  experts = team.experts_in(service)
  covers = dates.map(day => Cover { day, count: experts.count(expert => expert.is_available(day)) })
  Outlook { service, experts, leavers: team.leavers(), covers }
}

pub fn outlooks(team: Directory, dates: [Date]) -> List<Outlook> {
  claim result.size == team.services.size
  claim every i, row in result { is_row_for(row, team, team.services[i], dates) }

  // A day that rests on one person is never marked as having several.
  claim every row in result {
    every cover in row.covers {
      if cover.level() is :several {
        team.members.count(member => could_repair(member, row.service, cover.day)) >= 2
      }
    }
  }

  team.services.map(service => outlook(team, service, dates))
}

spec fn stays_in_preview(leaving: Ticks, person_id: Str, day: Date) -> Bool {
  if leaving.get(person_id) is some(typed) { typed is some(last) and day <= last }
}

// A preview counts exactly the people who stay, so a departure never makes a day look safer.
pub proof fn preview_counts_those_who_stay(
  team: Directory,
  leaving: Ticks,
  dates: [Date],
  line: Size,
  column: Size,
) {
  require line < team.services.size, column < dates.size

  spec imagined = team.without(leaving)
  spec service = team.services[line]
  spec day = dates[column]
  spec count = outlooks(imagined, dates)[line].covers[column].count
  claim count == team.members.count(
    member => stays_in_preview(leaving, member.id, day) and could_repair(member, service, day)
  )
  claim count <= outlooks(team, dates)[line].covers[column].count

  prove every member in imagined.members {
    is_confirmed(member, imagined.services[line]) == is_confirmed(member, service)
  }

  prove count
    == imagined.members.count(member => could_repair(member, imagined.services[line], day))
  prove count == imagined.members.count(member => could_repair(member, service, day))

  spec kept = team.members.filter(member => leaving.get(member.id) is not some(none))
  prove imagined.members == kept.map(member => member.as_ticked(leaving))
  prove count == kept.count(member => could_repair(member.as_ticked(leaving), service, day))
  prove every member in kept {
    could_repair(member.as_ticked(leaving), service, day)
      == (stays_in_preview(leaving, member.id, day) and could_repair(member, service, day))
  }

  prove count == kept.count(
    member => stays_in_preview(leaving, member.id, day) and could_repair(member, service, day)
  )
}

// Returns the experts who haven't gone by the last date shown.
pub fn Outlook.lasting_experts(self) -> List<Member> {
  claim if @covers.last() is some(end) {
    result == @experts.filter(expert => stays_through(expert, end.day))
  }

  end = @covers.last() else return @experts
  @experts.filter(expert => not expert.is_gone(end.day))
}

// Returns the claims that don't count yet, but for those of people who have gone by this day.
pub fn Outlook.hopefuls_on(self, day: Date) -> List<Claim> {
  @service.claims.filter(made => {
    made.stage is not :confirmed
      and not @leavers.any(it => it.id == made.person_id and it.is_gone(day))
  })
}

pub fn Outlook.days_with(self, level: Level) -> List<Date> {
  claim if level is :nobody { result.size == @covers.count(cover => cover.count == 0) }

  @covers.filter(cover => cover.level() == level).map(cover => cover.day)
}

pub fn Outlook.has_gap(self) -> Bool { @covers.any(cover => cover.level() is :nobody) }

pub spec fn Outlook.is_uncovered(self, day: Date) -> Bool {
  any cover in @covers { cover.day == day and cover.count == 0 }
}

// Returns the runs of days on which nobody could repair it.
pub fn Outlook.gaps(self) -> List<Span> {
  claim every day: Date {
    (any gap in result { gap.first <= day <= gap.last }) == @is_uncovered(day)
  }

  // So the first is the earliest, and no gap is listed in pieces.
  claim if days.are_in_order(@covers.map(cover => cover.day)) { days.are_apart(result) }

  uncovered = @days_with(:nobody)

  // Leaving some days out keeps the rest in order.
  prove if days.are_in_order(@covers.map(cover => cover.day)) { days.are_in_order(uncovered) }
  days.runs(uncovered)
}

// The person has a confirmed claim to the service and hasn't gone, and no colleague could repair it
// on that day.
pub spec fn rests_on(team: Directory, person_id: Str, service: Service, day: Date) -> Bool {
  (any made in service.claims { made.person_id == person_id and made.stage == :confirmed })
    and (every member in team.members {
      if member.id == person_id {
        stays_through(member, day)
      } else {
        not could_repair(member, service, day)
      }
    })
}

spec fn is_to_come(day: Date, span: Span, today: Date) -> Bool {
  today <= day and span.first <= day <= span.last
}

// Returns the person's own services that would have a gap if they were away for what's left of this
// span, up to any last day. It's none if the span is over, or too far off to be booked.
pub fn left_uncovered(team: Directory, person_id: Str, span: Span, today: Date) -> List<Outlook>? {
  claim (result is none) == (span.days_from(today) is none)

  // Nobody is told that they can be spared, if a service would rest on them on one of those days.
  claim if result is some(exposed) {
    every service in team.services {
      every day: Date {
        if is_to_come(day, span, today) and rests_on(team, person_id, service, day) {
          any row in exposed { row.service == service }
        }
      }
    }
  }

  // There are no false alarms, and each row has just the days on which it rests on them.
  claim if result is some(exposed) {
    every row in exposed {
      team.services.has(row.service)
        and (any cover in row.covers { cover.count == 0 })
        and (every day: Date {
          row.is_uncovered(day)
            == (is_to_come(day, span, today) and rests_on(team, person_id, row.service, day))
        })
    }
  }

  coming = try span.days_from(today)
  dates = coming.filter(day => not team.members.any(it => it.id == person_id and it.is_gone(day)))
  others = team.members.filter(member => member.id != person_id)
  theirs = team.services.filter(service => service.has_expert(person_id))
  rest = Directory { ..team, members: others, services: theirs }
  rows = outlooks(rest, dates)
  prove every i, service in rest.services { rows[i].service == service }
  prove every row in rows {
    rest.services.has(row.service) and is_row_for(row, rest, row.service, dates)
  }

  prove every row in rows {
    every day: Date {
      row.is_uncovered(day) == (dates.has(day) and rests_on(team, person_id, row.service, day))
    }
  }

  rows.filter(row => row.has_gap())
}

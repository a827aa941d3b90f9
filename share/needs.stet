// Sums up a grid, and says which services most need another expert. Only those who haven't gone
// by its last date count as experts.
import time { Date }
import ./coverage { Outlook }
import ./directory { Directory, Member, Service, Ticks }

// Those with the fewest experts come first, then the most important, then the longest uncovered.
pub fn ranked(rows: [Outlook]) -> List<Outlook> {
  claim is_permutation(
    result,
    rows.filter(row => row.lasting_experts().size < 2 or row.covers.any(cover => cover.count == 0)),
  )
  claim every i in 1..result.size {
    result[i - 1].lasting_experts().size <= result[i].lasting_experts().size
  }

  claim every i in 1..result.size {
    if result[i - 1].lasting_experts().size == result[i].lasting_experts().size {
      wins_tie(result[i - 1], result[i])
    }
  }

  needy = rows.filter(row => row.lasting_experts().size <= 1 or row.has_gap())
  needy.sorted_by(
    row => (
      row.lasting_experts().size,
      Int(row.service.details.importance),
      -Int(row.days_with(:nobody).size),
    )
  )
}

spec fn wins_tie(above: Outlook, below: Outlook) -> Bool {
  (upper, lower) = (above.service.details.importance, below.service.details.importance)
  if upper != lower { return upper is :critical or lower is :minor }
  above.covers.count(cover => cover.count == 0) >= below.covers.count(cover => cover.count == 0)
}

pub table Figure  | label: Str {
  with_gap        | "Services with a gap"
  uncovered_days  | "Uncovered service-days"
  known_by_one    | "Known by one person"
  known_by_nobody | "Known by nobody"
}

pub fn Figure.in_grid(self, rows: [Outlook]) -> Int {
  match self {
    :with_gap => rows.count(row => row.has_gap())
    :uncovered_days => rows.flat_map(row => row.days_with(:nobody)).size
    :known_by_one => rows.count(row => row.lasting_experts().size == 1)
    :known_by_nobody => rows.count(row => row.lasting_experts().is_empty())
  }
}

// The reason that a preview gives for a fall in "Known by one person" is always true.
pub proof fn fewer_known_by_one_means_more_by_nobody(
  team: Directory,
  leaving: Ticks,
  dates: [Date],
) {
  require dates.size > 0

  spec real = coverage.outlooks(team, dates)
  spec imagined = coverage.outlooks(team.without(leaving), dates)
  claim if Figure.known_by_one.in_grid(imagined) < Figure.known_by_one.in_grid(real) {
    Figure.known_by_nobody.in_grid(imagined) > Figure.known_by_nobody.in_grid(real)
  }

  prove every line in 0..real.size {
    imagined[line].lasting_experts().size <= real[line].lasting_experts().size
  } by {
    preview_adds_no_expert(team, leaving, dates, line)
  }

  under_two_never_falls(real, imagined)
}

proof fn under_two_never_falls(real: [Outlook], imagined: [Outlook]) {
  require imagined.size == real.size
  require every line in 0..real.size {
    imagined[line].lasting_experts().size <= real[line].lasting_experts().size
  }

  claim Figure.known_by_one.in_grid(imagined) + Figure.known_by_nobody.in_grid(imagined)
    >= Figure.known_by_one.in_grid(real) + Figure.known_by_nobody.in_grid(real)

  if real.size > 0 { under_two_never_falls(real[1..], imagined[1..]) }
}

proof fn preview_adds_no_expert(team: Directory, leaving: Ticks, dates: [Date], line: Int) {
  require dates.size > 0, 0 <= line < team.services.size

  spec imagined = team.without(leaving)
  spec count = coverage.outlooks(imagined, dates)[line].lasting_experts().size
  spec real_count = coverage.outlooks(team, dates)[line].lasting_experts().size
  claim count <= real_count

  spec service = team.services[line]
  spec day = dates[dates.size - 1]
  prove real_count == team.members.count(member => lasts(member, service, day))
  prove every member in imagined.members {
    coverage.is_confirmed(member, imagined.services[line]) == coverage.is_confirmed(member, service)
  }

  prove count == imagined.members.count(member => lasts(member, imagined.services[line], day))
  prove count == imagined.members.count(member => lasts(member, service, day))
  spec kept = team.members.filter(member => leaving.get(member.id) is not some(none))
  prove imagined.members == kept.map(member => member.as_ticked(leaving))
  prove count == kept.count(member => lasts(member.as_ticked(leaving), service, day))
  prove count <= kept.count(member => lasts(member, service, day))
}

spec fn lasts(member: Member, service: Service, day: Date) -> Bool {
  coverage.is_confirmed(member, service) and coverage.stays_through(member, day)
}

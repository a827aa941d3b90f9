// Sums up a grid, and says which services most need another expert. Only those who are still here
// on its last date count as experts.
import ./coverage { Outlook }

// Those with the fewest experts come first, then the most important, then the longest uncovered.
pub fn ranked(rows: [Outlook]) -> List<Outlook> {
  claim is_permutation(
    result,
    rows.filter(row => row.lasting_experts().size < 2 or row.covers.any(cover => cover.count == 0)),
  )
  claim every i in 1..result.size {
    result[i - 1].lasting_experts().size <= result[i].lasting_experts().size
  }

  claim every i in 1..result.size {
    if result[i - 1].lasting_experts().size == result[i].lasting_experts().size {
      wins_tie(result[i - 1], result[i])
    }
  }

  needy = rows.filter(row => row.lasting_experts().size <= 1 or row.has_gap())
  needy.sorted_by(
    row => (
      row.lasting_experts().size,
      Int(row.service.details.importance),
      -Int(row.days_with(:nobody).size),
    )
  )
}

spec fn wins_tie(above: Outlook, below: Outlook) -> Bool {
  (upper, lower) = (above.service.details.importance, below.service.details.importance)
  if upper != lower { return upper is :critical or lower is :minor }
  above.covers.count(cover => cover.count == 0) >= below.covers.count(cover => cover.count == 0)
}

pub table Figure  | label: Str {
  with_gap        | "Services with a gap"
  uncovered_days  | "Uncovered service-days"
  known_by_one    | "Known by one person"
  known_by_nobody | "Known by nobody"
}

pub fn Figure.in_grid(self, rows: [Outlook]) -> Int {
  match self {
    :with_gap => rows.count(row => row.has_gap())
    :uncovered_days => rows.flat_map(row => row.days_with(:nobody)).size
    :known_by_one => rows.count(row => row.lasting_experts().size == 1)
    :known_by_nobody => rows.count(row => row.lasting_experts().is_empty())
  }
}

// Runs of whole days.
import time { Date, epoch_day }

// Time off that's over two years away is taken for a mistyped year.
pub const max_days_ahead = 731

// It includes both of its ends.
pub data Span { first: Date, last: Date }
  where first <= last, "The last day can't be before the first."

pub fn Span.has(self, day: Date) -> Bool { @first <= day <= @last }

pub fn Span.overlaps(self, other: Span) -> Bool {
  claim result == (any day: Date { @has(day) and other.has(day) })

  @first <= other.last and other.first <= @last
}

pub fn Span.length(self) -> Int { Int(@last.day_number()) - Int(@first.day_number()) + 1 }

// Returns its days from `today` on, or none if it's over or goes further than time off can. The
// server measures that from the date in UTC, which may be a day ahead of the reader's.
pub fn Span.days_from(self, today: Date) -> List<Date>? {
  claim (result is not none) == (0 <= epoch_day(@last) - epoch_day(today) <= max_days_ahead + 1)
  claim if result is some(dates) {
    are_in_order(dates)
      and (every day: Date { dates.has(day) == (today <= day and @first <= day <= @last) })
  }

  if @last < today or @last > later(today, max_days_ahead + 1) { return none }
  max(@first, today).through(@last)
}

// Returns the date in the world's last time zone. Any day before it is over for everyone.
pub fn earliest_today(now: Moment) -> Date { time.date(now - 12h) }

pub fn later(day: Date, count: Int) -> Date {
  day.plus_days(count) else panic("the calendar ends in the year 9999")
}

pub fn weeks_from(first: Date, weeks: Int) -> List<Date> {
  // No day is skipped, so no gap can hide between two columns.
  claim result.size == max(0, weeks * 7)
  claim every i, day in result { epoch_day(day) == epoch_day(first) + i }
  claim are_in_order(result)

  first.through(later(first, weeks * 7 - 1))
}

// Whether the spans have all of these dates, and no other day.
spec fn have_just(spans: [Span], dates: [Date]) -> Bool {
  every day: Date {
    (any span in spans { span.first <= day <= span.last }) == dates.has(day)
  }
}

// Whether the spans are in order, with at least a day between each and the next.
pub spec fn are_apart(spans: [Span]) -> Bool {
  every i in 1..spans.size { epoch_day(spans[i - 1].last) + 1 < epoch_day(spans[i].first) }
}

pub spec fn are_in_order(dates: [Date]) -> Bool {
  every i in 0..dates.size {
    every j in 0..i { dates[j] < dates[i] }
  }
}

// Joins days that follow one another.
pub fn runs(dates: [Date]) -> List<Span> {
  claim have_just(result, dates)
  claim if are_in_order(dates) { are_apart(result) }

  proof dates_go_by_number()
  var spans = List<Span>()
  for at, day in dates {
    // The runs so far have just the days so far.
    invariant have_just(spans, dates[..at])
    invariant spans.last()?.last == dates[..at].last()
    invariant if are_in_order(dates) { are_apart(spans) }

    spec before = spans
    if spans.last() is some(run) and run.last.plus_days(1) == day {
      spans[spans.size - 1] = Span { first: run.first, last: day }
    } else {
      spans.push(Span { first: day, last: day })
    }

    // No run has lost a day.
    prove every span in before {
      any wider in spans { wider.first == span.first and span.last <= wider.last }
    }

    prove every other: Date {
      (any span in spans { span.first <= other <= span.last })
        == (other == day or (any span in before { span.first <= other <= span.last }))
    }
  }

  spans
}

// Dates compare by year, month and day, while std's claims count them from 1970.
proof fn dates_go_by_number() {
  claim every a: Date {
    every b: Date {
      (a < b) == (epoch_day(a) < epoch_day(b)) and (a == b) == (epoch_day(a) == epoch_day(b))
    }
  }
}

// Runs of whole days.
import time { Date }

// Time off that's over two years away is taken for a mistyped year.
pub const max_days_ahead = 731

// It includes both of its ends.
pub data Span { first: Date, last: Date }
  where first <= last, "The last day can't be before the first."

pub fn Span.has(self, day: Date) -> Bool { @first <= day <= @last }

pub fn Span.overlaps(self, other: Span) -> Bool { @first <= other.last and other.first <= @last }

pub fn Span.length(self) -> Int { Int(@last.day_number()) - Int(@first.day_number()) + 1 }

// Returns its days from `today` on, as far ahead as time off can go.
pub fn Span.days_from(self, today: Date) -> List<Date> {
  max(@first, today).through(min(@last, later(today, max_days_ahead)))
}

// Returns the date in the world's last time zone. Any day before it is over for everyone.
pub fn earliest_today(now: Moment) -> Date { time.date(now - 12h) }

pub fn later(day: Date, count: Int) -> Date {
  day.plus_days(count) else panic("the calendar ends in the year 9999")
}

pub fn weeks_from(first: Date, weeks: Int) -> List<Date> {
  first.through(later(first, weeks * 7 - 1))
}

// Joins days that follow one another. They have to be in order.
pub fn runs(dates: [Date]) -> List<Span> {
  var spans = List<Span>()
  for day in dates {
    if spans.last() is some(run) and run.last.plus_days(1) == day {
      spans[spans.size - 1] = Span { first: run.first, last: day }
    } else {
      spans.push(Span { first: day, last: day })
    }
  }

  spans
}

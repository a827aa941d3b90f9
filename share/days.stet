// Runs of whole days.
import time { Date }

// It includes both of its ends.
pub data Span { first: Date, last: Date }
  where first <= last, "The last day can't be before the first."

pub fn Span.has(self, day: Date) -> Bool { @first <= day <= @last }

pub fn Span.overlaps(self, other: Span) -> Bool { @first <= other.last and other.first <= @last }

pub fn Span.length(self) -> Int { Int(@last.day_number()) - Int(@first.day_number()) + 1 }

// Returns the date in the world's last time zone. Any day before it is over for everyone.
pub fn earliest_today(now: Moment) -> Date { time.date(now - 12h) }

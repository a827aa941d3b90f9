// Phrases that several screens use.
import locale
import time { Date }
import ../../share/days { Span }
import ../../share/directory { Member }

pub fn day(date: Date) -> Text { locale.date(date, :month_and_day) }

// The shortest weekday that `locale` has is "Mon", which is too wide for a column of the grid.
pub fn weekday_letter(date: Date) -> Text { "{locale.date(date, :weekday).chars.list()[0]}" }

// Leaves out a year only where the reader can tell which it is.
pub fn span(run: Span, today: Date) -> Text {
  if run.first.year != run.last.year { return "{locale.date(run.first)} – {locale.date(run.last)}" }
  last = if run.last.year == today.year { day(run.last) } else { locale.date(run.last) }
  if run.first == run.last { last } else { "{day(run.first)} – {last}" }
}

pub fn single_day(date: Date, today: Date) -> Text { span(Span { first: date, last: date }, today) }

pub fn spans(runs: [Span], today: Date) -> Text { locale.list(runs.map(run => span(run, today))) }

pub fn span_and_length(run: Span, today: Date) -> Text {
  "{span(run, today)} · {run.length().with_noun("day", "days")}"
}

pub fn names(people: [Member]) -> Text { locale.list(people.map(person => person.name)) }

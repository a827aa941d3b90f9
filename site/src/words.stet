// Phrases that several screens use.
import locale
import time { Date }
import ../../share/days { Span }
import ../../share/directory { Member }

pub fn day(date: Date) -> Text { locale.date(date, :month_and_day) }

pub fn span(run: Span) -> Text {
  if run.first == run.last { day(run.first) } else { "{day(run.first)} – {day(run.last)}" }
}

pub fn spans(runs: [Span]) -> Text { locale.list(runs.map(run => span(run))) }

// Adds its length, and its year if that isn't this one.
pub fn span_in_full(run: Span, today: Date) -> Text {
  year = if run.last.year == today.year { "" } else { ", {run.last.year}" }
  "{span(run)}{year} · {run.length().with_noun("day", "days")}"
}

pub fn names(people: [Member]) -> Text { locale.list(people.map(person => person.name)) }

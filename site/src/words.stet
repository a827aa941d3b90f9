// Phrases that several screens use.
import locale
import time { Date }
import ../../share/days { Span }
import ../../share/directory { Member }

pub fn day(date: Date) -> Text { locale.date(date, :month_and_day) }

pub fn span(run: Span) -> Text {
  if run.first == run.last { day(run.first) } else { "{day(run.first)} – {day(run.last)}" }
}

pub fn names(people: [Member]) -> Text { locale.list(people.map(person => person.name)) }

// Which weeks a grid shows, and the buttons that choose them.
import icons { Icon }
import locale
import time { Date, epoch_day }
import ../../share/days { Span }
import ./grid { Legend }
import ./words

// Both come from the address, which anyone can type. Time off is at most two years ahead.
pub const max_weeks_ahead = 104
pub type Weeks = Int where 1 <= it <= 6
pub type WeeksAhead = Int where 0 <= it <= max_weeks_ahead

pub fn dates(today: Date, weeks: Weeks, ahead: WeeksAhead) -> List<Date> {
  claim every day in result { day >= today }
  claim result.size == weeks * 7
  claim every i, day in result { epoch_day(day) == epoch_day(today) + ahead * 7 + i }

  days.weeks_from(days.later(today, Int(ahead) * 7), weeks)
}

// Returns how far ahead a grid has to be for its first week to have the day after this one, or as
// near to that as it can get.
pub fn ahead_after(last_day: Date, today: Date) -> WeeksAhead {
  require today <= last_day

  spec first = epoch_day(today) + result * 7
  claim first <= epoch_day(last_day) + 1
  claim epoch_day(last_day) + 1 < first + 7 or result == max_weeks_ahead

  min(max_weeks_ahead, Span { first: today, last: last_day }.length() / 7)
}

pub view PeriodBar(edit weeks: Weeks, edit ahead: WeeksAhead, shown: List<Date>) {
  <div class="row period">
    <div class="row">
      <button
        class="icon small"
        aria-label="Earlier weeks"
        disabled={@ahead == 0}
        on.click={@ahead = max(0, @ahead - @weeks)}
      >
        <Icon name={icons.chevron_left}/>
      </button>
      <button
        class="icon small"
        aria-label="Later weeks"
        disabled={@ahead == max_weeks_ahead}
        on.click={@ahead = min(max_weeks_ahead, @ahead + @weeks)}
      >
        <Icon name={icons.chevron_right}/>
      </button>
      if shown.first() is some(first) and shown.last() is some(last) {
        <h2>"{words.day(first)} – {locale.date(last)}"</h2>
      }
      if @ahead > 0 {
        <button class="ghost small" on.click={@ahead = 0}>"Today"</button>
      }
    </div>
    <Legend/>
    <div class="segmented" role="group" aria-label="Weeks to show">
      for choice in [2, 4, 6] {
        <button aria-pressed={@weeks == choice} on.click={@weeks = choice}>"{choice} weeks"</button>
      }
    </div>
  </div>
}

// Wherever a screen puts days into words, a reader has to get the same days back.
import test_tabs { css }
import time { Date }
import server/scenarios
import ../share/days { march }
import ./helpers/requests { add_service, make_expert }
import ./helpers/screens { type_days }
import ./helpers/users { invited, signed_in }
import ./main { play }

with scenarios, test_tabs

// Reads the days that a text begins with, as a person would. A last day that has no year is in this
// one, and a first day that has none is in the last day's.
fn read_days(text: Str) -> (Date, Date) {
  (first, last) = text.cut_text(" · ").0.cut_text(" – ")
  last_day = read_day(last else first, 2027)
  (read_day(first, last_day.year), last_day)
}

fn read_day(text: Str, usual_year: Int) -> Date {
  (day, year) = text[4..].cut_text(", ")
  at = "JanFebMarAprMayJunJulAugSepOctNovDec".find_bytes(text[..3]) else panic("it has no month")
  full_year = year?.to_int() else usual_year
  Date.parse("{full_year}-{(at / 3 + 1).zero_pad(2)}-{day.pad_start(2, fill: '0')}")
    else panic("it isn't a date")
}

test "time off reads as the days that were entered, on each screen and in any year" {
  set_time_limit(3m)

  // The last day is in this year, the next or the one after, and always begins a week of the grid.
  (weeks_ahead, length) = (each(1, 53, 100), each(1, 5, 369, 730))
  last = 1 + weeks_ahead * 7
  span = march(last - length + 1, last)
  play(() => {
    (admin, cy) = (signed_in("admin"), invited("Cy").0)
    make_expert(cy, add_service(admin, "Wiki"), admin)
    own = cy.open_tab("/time-off")
    type_days(own, "{span.first}", "{span.last}")
    gap = own.texts(css(".consequences li"))[0].replace("Wiki on ", "")
    expect read_days(gap) == (max(span.first, march(1, 1).first), span.last)

    own.click("Add time off")
    var shown = own.texts(css("#mine .titled > span"))
    own.click(css("#mine li button", text: "Remove"))
    question = copy own.texts(css("dialog h2"))[0]
    shown.push(question.replace("Remove your time off on ", "").replace("?", ""))

    other = admin.open_tab("/time-off")
    shown.push(other.texts(css("#colleagues small"))[0])
    other.visit("/team")
    shown.push(other.texts(css("tbody tr > :last-child"))[1])
    other.visit("/?weeks=1&ahead={weeks_ahead}")
    expect other.texts(css("#gaps .danger")).map(text => read_days(text))
      == [(span.last, span.last)]
    other.click(css("#cell-0-0"))
    shown.push(other.texts(css("dialog .badge"))[0].replace("Away ", ""))
    expect shown.map(text => read_days(text)) == List.filled(5, (span.first, span.last))
  })
}

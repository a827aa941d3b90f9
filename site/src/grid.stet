// The grid of services and days, with a bar under it for each person who is away or leaving.
import locale
import time { Date }
import extra/data_table/cells { Cell }
import ../../share/coverage { Cover, Outlook }
import ../../share/directory { Member }
import ../../share/short_names { initials }
import ./badges { ImportanceBadge }
import ./day_dialog { DayDialog }
import ./words

// In a preview, `actual` is the real grid, and the days that are marked worse than there are
// outlined. `all_experts` is from the real team, so that a person reads the same in every grid.
pub view Grid(
  rows: List<Outlook>,
  dates: List<Date>,
  people: List<Member>,
  all_experts: List<Member>,
  today: Date,
  actual: List<Outlook> = [],
) {
  var opened: (Text, Date)? = none  // a service's id, and a day
  var focused = Cell { line: 0, column: 0 }
  live shorts = short_names.for_team(all_experts)
  live last = Cell { line: max(rows.size, 1) - 1, column: max(dates.size, 1) - 1 }

  // Tab stops at just this cell, and the arrow keys reach the rest.
  live cursor = Cell {
    line: min(@focused.line, @last.line),
    column: min(@focused.column, @last.column),
  }

  fn move_cursor(key: KeyEvent) {
    if key.alt or key.meta { return }  // With an arrow, those are the browser's Back and Forward.
    move = cells.move_for(key.key, false, false) else return
    key.prevent_default()
    target = @cursor.after(move, @last, 10)
    Window.focus("cell-{target.line}-{target.column}")
  }

  <small class="scroll-hint muted">"Scroll sideways for later days →"</small>
  <div class="grid-scroller" class.dense={dates.size > 28}>
    <table class="cover-grid" aria-label="People who could repair each service, by day">
      <DayHeadings dates={dates} today={today}/>
      <tbody>
        for line, row in rows key row.service.id {
          <ServiceRow
            row={row}
            actual={actual.get(line)?.covers else []}
            shorts={@shorts}
            line={line}
            tab_stop={if line == @cursor.line { @cursor.column } else { none }}
            on.reach={@focused = value}
            on.press={move_cursor(value)}
            on.open={@opened = (row.service.id, value)}
          />
        }
      </tbody>
      <AwayRows dates={dates} people={people}/>
      <LeaverRows dates={dates} people={people} today={today}/>
    </table>
  </div>
  <NameKey people={people} shorts={@shorts}/>
  if @opened is some((id, day)) and rows.first_where(it => it.service.id == id) is some(row) {
    <DayDialog row={row} day={day} today={today} on.close={@opened = none}/>
  }
}

view DayHeadings(dates: List<Date>, today: Date) {
  <thead>
    <tr>
      <td></td>
      for i, day in dates key day {
        <th
          scope="col"
          aria-label={locale.date(day, :full)}
          aria-current={if day == today { "date" }}
          class.monday={day.weekday() == 1}
          class.weekend={day.weekday() >= 6}
        >
          if i == 0 or day.day == 1 {
            <span class="month">{locale.date(day, :short_month)}</span>
          }
          <small>{words.weekday_letter(day)}</small>
          <b>"{day.day}"</b>
        </th>
      }
    </tr>
  </thead>
}

view ServiceRow(
  row: Outlook,
  actual: List<Cover>,
  shorts: Map<Text, Text>,
  line: Size,
  tab_stop: Size?,
  on.reach: Cell,
  on.press: KeyEvent,
  on.open: Date,
) {
  <tr>
    <th scope="row">
      <a href="/services/{row.service.id}">{row.service.details.name}</a>
      <ImportanceBadge importance={row.service.details.importance}/>
    </th>
    for column, cover in row.covers {
      <td class.monday={cover.day.weekday() == 1}>
        <CoverButton
          row={row}
          cover={cover}
          shorts={shorts}
          class.worse={actual.get(column) is some(real) and real.level() != cover.level()}
          id="cell-{line}-{column}"
          tabindex={if tab_stop == column { 0 } else { -1 }}
          on.focus={on.reach(Cell { line, column })}
          on.keydown={on.press(event)}
          on.click={on.open(cover.day)}
        />
      </td>
    }
  </tr>
}

view CoverButton(row: Outlook, cover: Cover, shorts: Map<Text, Text>, ...button) {
  live present = row.experts.filter(expert => expert.is_available(cover.day))
  live who = match cover.level() {
    :nobody => "nobody"
    :one => "only {words.names(@present)}"
    :several => words.names(@present)
  }
  live label = "{row.service.details.name} on {words.day(cover.day)}: {@who}"

  <button class="plain cover {cover.level().name}" aria-label={@label} data-tip={@label} ...>
    if @present is [only] { "{shorts[only.id]}" } else { "{cover.count}" }
  </button>
}

// Explains each short name that isn't just someone's initials.
view NameKey(people: List<Member>, shorts: Map<Text, Text>) {
  live unusual =
    people.filter(person => shorts.get(person.id) is some(short) and short != initials(person.name))

  if not @unusual.is_empty() {
    <ul class="legend name-key" aria-label="Who is who">
      for person in @unusual { <li><b>{shorts[person.id]}</b> " {person.name}"</li> }
    </ul>
  }
}

view AwayRows(dates: List<Date>, people: List<Member>) {
  live absent = people.filter(person => dates.any(day => person.is_away(day)))

  if not @absent.is_empty() {
    <tbody class="absences">
      <tr><th scope="rowgroup">"Who's away"</th></tr>
      for person in @absent {
        <tr>
          <th scope="row">{person.name}</th>
          for day in dates key day {
            <td class.monday={day.weekday() == 1} class.away={person.is_away(day)}>
              if person.is_away(day) {
                <span role="img" aria-label="{person.name} is away on {words.day(day)}"></span>
              }
            </td>
          }
        </tr>
      }
    </tbody>
  }
}

view LeaverRows(dates: List<Date>, people: List<Member>, today: Date) {
  if people.any(person => person.last_day is not none) {
    <tbody class="leavers">
      <tr><th scope="rowgroup">"Who's leaving"</th></tr>
      for person in people {
        last_day = person.last_day else continue
        <tr>
          <th scope="row">
            "{person.name} " <small>"Last day {words.single_day(last_day, today)}"</small>
          </th>
          for day in dates key day {
            <td class.monday={day.weekday() == 1} class.gone={person.is_gone(day)}>
              if person.is_gone(day) {
                <span role="img" aria-label="{person.name} is gone on {words.day(day)}"></span>
              }
            </td>
          }
        </tr>
      }
    </tbody>
  }
}

pub view Legend() {
  <ul class="legend">
    <li><span class="swatch nobody"></span>"Nobody"</li>
    <li><span class="swatch one"></span>"One person"</li>
    <li><span class="swatch several"></span>"Two or more"</li>
  </ul>
}

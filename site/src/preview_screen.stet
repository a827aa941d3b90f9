// Where a manager ticks names to see the grid without those people. The ticks and their dates are
// only in this view's memory: they aren't sent, stored or put in the address.
import icons { Icon }
import locale
import time { Date }
import ../../share/coverage
import ../../share/directory { Directory, Member, Ticks }
import ../../src/team
import ./grid { Grid }
import ./layout { Shell }
import ./period { PeriodBar, Weeks, WeeksAhead }
import ./summaries { Figures, Gaps, Needs }
import ./today
import ./words

view PreviewScreen(edit weeks: Weeks = 4, edit ahead: WeeksAhead = 0) at "/what-if" in Shell {
  live overview = await Server.team.for_preview()

  <title>"What if"</title>
  <hgroup>
    <h1>"What if someone left?"</h1><p>"Tick names to see the coming weeks without them."</p>
  </hgroup>
  <Preview overview={@overview} weeks={edit @weeks} ahead={edit @ahead}/>
}

view Preview(overview: Directory, edit weeks: Weeks, edit ahead: WeeksAhead) {
  var leaving: Ticks = Map()
  live imagined = overview.without(@leaving)
  live date = today.date(overview)
  live dates = period.dates(@date, @weeks, @ahead)
  live actual = coverage.outlooks(overview, @dates)
  live rows = coverage.outlooks(@imagined, @dates)

  <NamePicker members={overview.members} today={@date} leaving={edit @leaving}/>
  if @rows.is_empty() {
    <p class="empty">"No services have been listed yet."</p>
  } else {
    <Figures rows={@rows} actual={@actual}/>
    if @dates.last() is some(last) {
      <YetToGo people={overview.yet_to_go(@leaving, last)} today={@date} ahead={edit @ahead}/>
    }
    <div class="stack weeks">
      <PeriodBar weeks={edit @weeks} ahead={edit @ahead} shown={@dates}/>
      <Grid
        rows={@rows}
        dates={@dates}
        people={@imagined.members}
        all_experts={overview.all_experts()}
        today={@date}
        actual={@actual}
      />
    </div>
    <div class="halves"><Needs rows={@rows}/><Gaps rows={@rows} today={@date}/></div>
  }
}

// The totals can't show what these people's going would do, so "No change" could mislead.
view YetToGo(people: List<Member>, today: Date, edit ahead: WeeksAhead) {
  live verb = if people.size == 1 { "is" } else { "are" }

  if people.filter_map(person => person.last_day).max() is some(latest) {
    <div class="alert warning still-here" role="status">
      <div class="row">
        <span>"{words.names(people)} {@verb} still here throughout these weeks."</span>
        if @ahead < period.max_weeks_ahead {
          <button class="small" on.click={@ahead = period.ahead_after(latest, today)}>
            "Show the weeks after"
          </button>
        }
      </div>
    </div>
  }
}

view NamePicker(members: List<Member>, today: Date, edit leaving: Ticks) {
  live ticked = members.filter(member => @leaving.has(member.id))
  live described = @ticked.map(member => {
    if @leaving[member.id] is not none and member.as_ticked(@leaving).last_day is some(day) {
      "{member.name} (after {words.single_day(day, today)})"
    } else {
      copy member.name
    }
  })

  <div class="preview stack">
    <div class="row" role="group" aria-label="Who leaves">
      for member in members {
        <label class="name-chip">
          <input
            type="checkbox"
            aria-label="{member.name} leaves"
            data-never-store=""
            checked={@leaving.has(member.id)}
            on.change={
              if checked { @leaving[member.id] = none } else { _ = @leaving.swap_remove(member.id) }
            }
          />
          {member.name}
        </label>
      }
    </div>
    if not @ticked.is_empty() {
      <div class="row last-days">
        for member in @ticked {
          <label>
            "{member.name}'s last day"
            <input
              type="date"
              data-never-store=""
              value={@leaving.get(member.id) else none}
              on.change={@leaving[member.id] = value}
            />
          </label>
        }
        <small class="muted">
          "Left blank, they're gone throughout. An earlier real last day still applies."
        </small>
      </div>
    }
    <div class="row">
      <p role="status">
        <Icon name={icons.eye_off}/>
        if not @ticked.is_empty() {
          " " <b>"Without {locale.list(@described)}."</b> " Outlined days get worse."
        }
        " Only you can see this, and nothing is saved."
      </p>
      if not @ticked.is_empty() {
        <button class="link" on.click={@leaving = Map()}>"Clear"</button>
      }
    </div>
  </div>
}

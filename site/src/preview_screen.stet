// Where a manager ticks names to see the grid without those people. The ticks are only in this
// view's memory: they aren't sent, stored or put in the address.
import icons { Icon }
import ../../share/coverage
import ../../share/directory { Directory, Member }
import ../../src/team
import ./grid { Grid }
import ./layout { Shell }
import ./period { PeriodBar, Weeks, WeeksAhead }
import ./summaries { Figures, Gaps, Needs }
import ./today
import ./words

view PreviewScreen(edit weeks: Weeks = 4, edit ahead: WeeksAhead = 0) at "/what-if" in Shell {
  live overview = await Server.team.for_preview()

  <title>"What if"</title>
  <hgroup>
    <h1>"What if someone left?"</h1><p>"Tick names to see the coming weeks without them."</p>
  </hgroup>
  <Preview overview={@overview} weeks={edit @weeks} ahead={edit @ahead}/>
}

view Preview(overview: Directory, edit weeks: Weeks, edit ahead: WeeksAhead) {
  var leaving: List<Text> = []
  live imagined = overview.without(@leaving)
  live date = today.date(overview)
  live dates = period.dates(@date, @weeks, @ahead)
  live actual = coverage.outlooks(overview, @dates)
  live rows = coverage.outlooks(@imagined, @dates)

  <NamePicker members={overview.members} leaving={edit @leaving}/>
  if @rows.is_empty() {
    <p class="empty">"No services have been listed yet."</p>
  } else {
    <Figures rows={@rows} actual={@actual}/>
    <div class="stack weeks">
      <PeriodBar weeks={edit @weeks} ahead={edit @ahead} shown={@dates}/>
      <Grid rows={@rows} dates={@dates} people={@imagined.members} all_experts={overview.all_experts()} today={@date} actual={@actual}/>
    </div>
    <div class="halves"><Needs rows={@rows}/><Gaps rows={@rows} today={@date}/></div>
  }
}

view NamePicker(members: List<Member>, edit leaving: List<Text>) {
  live ticked = members.filter(member => @leaving.has(member.id))

  <div class="preview stack">
    <div class="row" role="group" aria-label="Who leaves">
      for member in members {
        <label class="name-chip">
          <input
            type="checkbox"
            aria-label="{member.name} leaves"
            data-never-store=""
            checked={@leaving.has(member.id)}
            on.change={
              if checked {
                @leaving.push(member.id)
              } else {
                @leaving.retain(id => id != member.id)
              }
            }
          />
          {member.name}
        </label>
      }
    </div>
    <div class="row">
      <p role="status">
        <Icon name={icons.eye_off}/>
        if not @ticked.is_empty() {
          " " <b>"Without {words.names(@ticked)}."</b> " Outlined days get worse."
        }
        " Only you can see this, and nothing is saved."
      </p>
      if not @ticked.is_empty() {
        <button class="link" on.click={@leaving = []}>"Clear"</button>
      }
    </div>
  </div>
}

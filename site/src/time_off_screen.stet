// A person's own time off, beside their colleagues'.
import calls
import locale
import widgets/dialog
import ../../share/coverage
import ../../share/days { Span }
import ../../share/directory { Directory }
import ../../src/team
import ../../src/time_off { Entry }
import ./layout { Shell }
import ./person_avatar { Avatar }
import ./time_off_forms { EditTimeOffDialog, NewTimeOffForm }
import ./today
import ./words

view TimeOffScreen() at "/time-off" in Shell {
  live overview = await Server.team.overview()
  live mine = await Server.time_off.mine()
  live coming = @mine.filter(entry => entry.plan.span.last >= today.date(@overview))
  live past = @mine.filter(entry => entry.plan.span.last < today.date(@overview))

  // Its dialog isn't in the entry's row, since that can move to the other list at midnight.
  var editing_id: Text? = none

  <title>"Time off"</title>
  <hgroup><h1>"Time off"</h1><p>"Your team sees when you're away, and never why."</p></hgroup>
  <div class="halves">
    <section id="mine">
      <h2>"Your plans"</h2>
      <NewTimeOffForm overview={@overview}/>
      if @coming.is_empty() { <p class="empty">"You have no time off planned."</p> }
      <ul class="list" tabindex="-1">
        for entry in @coming {
          <OwnEntry entry={entry} overview={@overview} on.open={@editing_id = entry.id}/>
        }
      </ul>
      if not @past.is_empty() {
        <details>
          <summary>"Past time off"</summary>
          <ul class="list" tabindex="-1">
            for entry in @past.reversed() {
              <OwnEntry entry={entry} overview={@overview} on.open={@editing_id = entry.id}/>
            }
          </ul>
        </details>
      }
    </section>
    <Colleagues overview={@overview}/>
  </div>
  if @mine.first_where(it => it.id == @editing_id) is some(entry) {
    <EditTimeOffDialog
      key={entry.id}
      entry={entry}
      overview={@overview}
      on.close={@editing_id = none}
    />
  }
}

view OwnEntry(entry: Entry, overview: Directory, on.open) {
  live decision = calls.deciding_on(entry)
  live dates = words.span(entry.plan.span, today.date(overview))

  action remove() {
    skip if running

    if await dialog.confirm(
      "Remove your time off on {@dates}?",
      accept: "Remove it",
      is_destructive: true,
    ) {
      await Server.time_off.remove(@decision.seen)
    }
  }

  <li tabindex="-1">
    <div class="titled">
      <span>{words.span_and_length(entry.plan.span, today.date(overview))}</span>
      if not entry.plan.note.is_blank() { <small>{entry.plan.note}</small> }
      <GapNote person_id={overview.my_id} span={entry.plan.span} overview={overview}/>
    </div>
    <button class="small ghost" aria-label="Change {@dates}" on.click={on.open()}>"Change"</button>
    <button class="small ghost" aria-label="Remove {@dates}" on.click={remove()}>"Remove"</button>
  </li>
}

view Colleagues(overview: Directory) {
  live date = today.date(overview)
  live others = overview.members.filter(member => member.id != overview.my_id)
  live absences = @others
    .flat_map(member => member.time_off_from(@date).map(span => (span, copy member)))
    .sorted_by(((span, _)) => span.first)

  <section id="colleagues">
    <h2>"Your colleagues"</h2>
    if @absences.is_empty() { <p class="empty">"Nobody else has time off planned."</p> }
    <ul class="list">
      for (span, member) in @absences key (member.id, span.first) {
        <li>
          <Avatar name={member.name}/>
          <div class="titled">
            <span>
              {member.name} if span.has(@date) { " " <span class="badge">"Away now"</span> }
            </span>
            <small>{words.span_and_length(span, @date)}</small>
            <GapNote person_id={member.id} span={span} overview={overview}/>
          </div>
        </li>
      }
    </ul>
  </section>
}

view GapNote(person_id: Str, span: Span, overview: Directory) {
  live exposed = coverage.left_uncovered(overview, person_id, span, today.date(overview)) else []

  if not @exposed.is_empty() {
    <small class="danger">
      "Leaves a gap in {locale.list(@exposed.map(row => row.service.details.name))}"
    </small>
  }
}

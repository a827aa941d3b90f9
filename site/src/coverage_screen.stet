// The first screen, which draws the coming weeks.
import icons { Icon }
import ../../share/coverage
import ../../src/account
import ../../src/team
import ./grid { Grid }
import ./layout { Shell }
import ./period { PeriodBar, Weeks, WeeksAhead }
import ./summaries { Figures, Gaps, Needs }
import ./today

view CoverageScreen(edit weeks: Weeks = 4, edit ahead: WeeksAhead = 0) at "/" in Shell {
  live overview = await Server.team.overview()
  live is_manager = await Server.account.is_manager()
  live date = today.date(@overview)
  live dates = period.dates(@date, @weeks, @ahead)
  live rows = coverage.outlooks(@overview, @dates)

  <title>"Coverage"</title>
  <hgroup><h1>"Coverage"</h1><p>"If a service broke, who would be here to repair it?"</p></hgroup>
  if @rows.is_empty() {
    <GettingStarted is_manager={@is_manager}/>
  } else {
    <Figures rows={@rows}/>
    <div class="stack weeks">
      <PeriodBar weeks={edit @weeks} ahead={edit @ahead} shown={@dates}/>
      <Grid
        rows={@rows}
        dates={@dates}
        people={@overview.members}
        all_experts={@overview.all_experts()}
        today={@date}
      />
    </div>
    <div class="halves"><Gaps rows={@rows} today={@date}/><Needs rows={@rows}/></div>
  }
}

view GettingStarted(is_manager: Bool) {
  <div class="empty">
    <Icon name={icons.grid_3x3}/>
    <h2>"The grid starts with a service"</h2>
    <p>
      "A manager lists the services. Engineers say which they could repair alone, a colleague confirms each claim, and everyone enters their time off."
    </p>
    if is_manager {
      <div class="row">
        <a class="button primary" href="/services">"List your services"</a>
        <a class="button" href="/team/accounts">"Invite your team"</a>
      </div>
    }
  </div>
}

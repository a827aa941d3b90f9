// Where someone confirms their colleagues' claims, and makes their own.
import ../../share/directory { Directory, Service }
import ../../share/handover
import ../../src/team
import ./badges { ProgressBadges, StageBadge }
import ./claim_views { ClaimButtons, ClaimRow, VolunteerButtons }
import ./layout { Shell }
import ./today
import ./words

view ClaimsScreen() at "/claims" in Shell {
  live overview = await Server.team.overview()

  <title>"Claims"</title>
  <hgroup>
    <h1>"Claims"</h1>
    <p>"Say what you could repair alone, and vouch for colleagues whose work you know."</p>
  </hgroup>
  <ToTakeOver overview={@overview}/>
  <div class="halves">
    <ToConfirm overview={@overview}/>
    <section id="mine">
      <h2>"What could you repair?"</h2>
      if @overview.services.is_empty() { <p class="empty">"No services have been listed yet."</p> }
      <ul class="list">
        for service in @overview.services { <OwnRow service={service} my_id={@overview.my_id}/> }
      </ul>
    </section>
  </div>
}

view ToTakeOver(overview: Directory) {
  live date = today.date(overview)
  live takeovers = handover.takeovers(overview, overview.my_id, @date)

  if @takeovers.is_empty() { return }

  <section id="to-take-over">
    <h2>"Yours to take over"</h2>
    <ul class="list">
      for it in @takeovers key (it.leaver.id, it.row.service.id) {
        <li>
          <div class="titled">
            <span><a href="/services/{it.row.service.id}">{it.row.service.details.name}</a></span>
            <small>"From {it.leaver.name}, by {words.single_day(it.by, @date)}"</small>
          </div>
          <ProgressBadges row={it.row}/>
        </li>
      }
    </ul>
  </section>
}

view ToConfirm(overview: Directory) {
  <section id="to-confirm">
    <h2>"Can you vouch for them?"</h2>
    if overview.count_to_confirm() == 0 {
      <p class="empty">"Nobody is waiting for your confirmation."</p>
    }
    <ul class="list" tabindex="-1">
      for service in overview.services {
        for shown in service.claims if shown.allowed.has(:confirm) key shown.person_id {
          <ClaimRow service={service} shown={shown} title="{shown.name} on ">
            <a href="/services/{service.id}">{service.details.name}</a>
          </ClaimRow>
        }
      }
    </ul>
  </section>
}

view OwnRow(service: Service, my_id: Str) {
  live mine = service.claim_by(my_id)

  <li tabindex="-1">
    <div class="titled">
      <span>
        <a href="/services/{service.id}">{service.details.name}</a>
        if @mine is some(own) { " " <StageBadge stage={own.stage}/> }
      </span>
      <small>{@mine.map(own => claim_views.history(own)) else service.details.summary}</small>
    </div>
    if @mine is some(own) { <ClaimButtons service={service} shown={own}/> }
    <VolunteerButtons service={service} my_id={my_id}/>
  </li>
}

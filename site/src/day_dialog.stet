// Explains one cell of the grid.
import locale
import time { Date }
import widgets/dialog
import ../../share/coverage { Outlook }
import ./badges { StageBadge }
import ./person_avatar { Avatar }
import ./words

pub view DayDialog(row: Outlook, day: Date, today: Date, on.close) {
  live service = row.service

  <dialog.Dialog aria-label="{@service.details.name} on {words.day(day)}" on.close={on.close()}>
    <div class="stack">
      <hgroup><h2>{@service.details.name}</h2><p>{locale.date(day, :full)}</p></hgroup>
      if row.experts.is_empty() {
        <p class="alert danger">"Nobody has a confirmed claim to this service."</p>
      } else if row.experts.all(expert => expert.is_away(day)) {
        <p class="alert danger">"Everyone who could repair it is away."</p>
      } else if row.experts.all(expert => expert.is_gone(day)) {
        <p class="alert danger">"Everyone who could repair it has gone."</p>
      } else if not row.experts.any(expert => expert.is_available(day)) {
        <p class="alert danger">"Nobody who could repair it is here."</p>
      }
      <ul class="list">
        for expert in row.experts {
          <li>
            <Avatar name={expert.name}/>
            <div>{expert.name}</div>
            if expert.is_gone(day) and expert.last_day is some(last_day) {
              <span class="badge danger">"Gone after {words.single_day(last_day, today)}"</span>
            } else if expert.time_off_from(day).first_where(span => span.has(day)) is some(span) {
              <span class="badge danger">"Away {words.span(span, today)}"</span>
            } else {
              <span class="badge success">"Here"</span>
            }
          </li>
        }
        for hopeful in row.hopefuls_on(day) key hopeful.person_id {
          <li>
            <Avatar name={hopeful.name}/>
            <div>{hopeful.name} <small>"Doesn't count yet"</small></div>
            <StageBadge stage={hopeful.stage}/>
          </li>
        }
      </ul>
      <div class="row">
        <a href="/services/{@service.id}" on.click={on.close()}>"About this service"</a>
        <button class="end" autofocus on.click={on.close()}>"Close"</button>
      </div>
    </div>
  </dialog.Dialog>
}

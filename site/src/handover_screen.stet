// What one person has to hand over before they go, where a manager names their successors
// and where it's signed off.
import calls
import locale
import widgets/dialog
import ../../share/directory { Directory, Member, Service }
import ../../share/handover { Choice, Row, WaitingClaim }
import ../../src/account
import ../../src/sign_off
import ../../src/successors
import ../../src/team
import ./badges { ExpertsBadge, ProgressBadges, StageBadge }
import ./layout { Shell }
import ./person_avatar { Avatar }
import ./service_link { ServiceLink }
import ./sign_off_dialog { SignOffDialog }
import ./today

view HandoverScreen(id: Text) at "/team/handovers/{id}" in Shell {
  live overview = await Server.team.overview()
  live is_manager = await Server.account.is_manager()
  live may_sign_off = await Server.sign_off.is_allowed(id)

  // This is a copy, so that no claim joins the list or is reworded while it's being read.
  var signing_off: List<WaitingClaim>? = none

  if @overview.member(id) is some(leaver) and leaver.last_day is some(last_day) {
    rows = handover.rows(@overview, leaver, today.date(@overview))
    <title>"{leaver.name}'s handover"</title>
    <header>
      <hgroup>
        <h1>"{leaver.name}'s handover"</h1><p>"Last day {locale.date(last_day, :full)}"</p>
      </hgroup>
      waiting = handover.to_sign_off(rows, id, @overview.my_id)
      if @may_sign_off and not waiting.is_empty() {
        <button class="primary" on.click={@signing_off = waiting}>"Sign off"</button>
      }
    </header>
    if rows.is_empty() {
      <p class="empty">"{leaver.name} isn't confirmed for any service."</p>
    }
    <ul class="list handover" tabindex="-1">
      for row in rows key row.service.id {
        <HandoverRow row={row} leaver={leaver} overview={@overview} is_manager={@is_manager}/>
      }
    </ul>
  } else {
    <h1>"There's no such handover"</h1>
    <p>"They may have left, or no longer have a last day. " <a href="/team">"See the team"</a></p>
  }
  if @signing_off is some(listed) {
    <SignOffDialog
      overview={@overview}
      leaver_id={id}
      waiting={listed}
      on.close={@signing_off = none}
    />
  }
}

view HandoverRow(row: Row, leaver: Member, overview: Directory, is_manager: Bool) {
  live service = row.service
  live date = today.date(overview)
  live successor = if @service.successor_to(leaver.id) is some(named) {
    overview.member(named.person_id)
  } else {
    none
  }

  live decision = calls.deciding_on(@service.naming_version(leaver.id))
  var is_choosing = false

  <li tabindex="-1">
    <div class="titled">
      <ServiceLink service={@service}/>
      <small><Staying count={row.staying}/></small>
    </div>
    <div class="titled successor">
      <span>
        if @successor is some(person) { "{person.name} " }
        <ProgressBadges row={row}/>
      </span>
      if @successor is some(person) {
        <small>{together(handover.days_together(leaver, person, @date))}</small>
      }
    </div>
    if is_manager {
      <div class="row">
        if @successor is none {
          <button
            class="small"
            aria-label="Name a successor for {@service.details.name}"
            on.click={@is_choosing = true}
          >
            "Name a successor"
          </button>
        } else {
          <button
            class="small ghost"
            aria-label="Replace the successor for {@service.details.name}"
            on.click={@is_choosing = true}
          >
            "Replace"
          </button>
          <button
            class="small ghost"
            aria-label="Remove the successor for {@service.details.name}"
            on.click={await Server.successors.set(@decision.seen, none)}
          >
            "Remove"
          </button>
        }
      </div>
    }
    if @is_choosing {
      <ChoiceDialog
        service={@service}
        current={@successor}
        choices={handover.choices(overview, leaver, @service, @date)}
        on.choose={
          await Server.successors.set(@decision.seen, value)
          @is_choosing = false
        }
        on.close={@is_choosing = false}
      />
    }
  </li>
}

view Staying(count: Size) {
  live words = count.with_noun("expert stays", "experts stay")

  if count < 2 { <ExpertsBadge count={count}>{@words}</ExpertsBadge> } else { "{@words}" }
}

view ChoiceDialog(
  service: Service,
  current: Member?,
  choices: List<Choice>,
  on.choose: Text,
  on.close,
) {
  <dialog.AlertDialog aria-label="Name a successor" on.close={on.close()}>
    <div class="stack">
      <hgroup>
        <h2>"Who takes over {service.details.name}?"</h2>
        <p>"{current?.name else "Nobody"} is named now. Naming someone makes no claim for them."</p>
      </hgroup>
      if choices.is_empty() {
        <p class="empty">"Everyone has a last day, or is already confirmed for it."</p>
      }
      <ul class="list choices">
        for choice in choices key choice.person.id {
          <li>
            <Avatar name={choice.person.name}/>
            <div class="titled">
              <span>
                {choice.person.name} if choice.stage is some(stage) {
                  " " <StageBadge stage={stage}/>
                }
              </span>
              <small>{together(choice.days_together)}</small>
            </div>
            <button
              class="small"
              aria-label="Name {choice.person.name}"
              on.click={await on.choose(choice.person.id)}
            >
              "Name"
            </button>
          </li>
        }
      </ul>
      <div class="row"><button class="end" on.click={on.close()}>"Cancel"</button></div>
    </div>
  </dialog.AlertDialog>
}

fn together(days: Size) -> Text { "{days.with_noun("day", "days")} together" }

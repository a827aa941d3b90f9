// A claim in a list, and the buttons that make one or act on it.
import calls
import locale
import widgets/dialog
import ../../share/directory { Claim, ClaimAction, Service }
import ../../src/claims
import ./person_avatar { Avatar }
import ./warnings { Question }

// `title` begins the row, and `children` follow it.
pub view ClaimRow(service: Service, shown: Claim, title: Str, children: view()) {
  <li tabindex="-1">
    <Avatar name={shown.name}/>
    <div class="titled">
      <span>{title} children()</span>
      if not shown.evidence.is_blank() { <q>{shown.evidence}</q> }
      <small>{history(shown)}</small>
    </div>
    <ClaimButtons service={service} shown={shown}/>
  </li>
}

pub fn history(shown: Claim) -> Text {
  day = locale.moment_date(shown.since)
  match shown.stage {
    :confirmed => "Confirmed by {shown.confirmed_by else ""} on {day}"
    :waiting => "Waiting for a colleague since {day}"
    :learning => "Learning since {day}"
  }
}

table verb(deed: ClaimAction) -> Str {
  :confirm   => "Confirm"
  :unconfirm => "Unconfirm"
  :send_back => "Send back"
  :withdraw  => "Withdraw"
}

pub view ClaimButtons(service: Service, shown: Claim) {
  live decision = calls.deciding_on(shown.version)

  action perform(deed: ClaimAction) {
    skip if running

    if shown.stage is :confirmed {
      question = Question {
        title: "{verb(deed)} this claim?",
        detail: "{shown.name} will stop counting as cover for {service.details.name}.",
        accept: verb(deed),
      }

      if not await warnings.always_ask(:end_claim(service.id, shown.person_id), question) { return }
    }

    match deed {
      :confirm => await Server.claims.confirm(@decision.seen)
      :unconfirm => await Server.claims.unconfirm(@decision.seen)
      :send_back => await Server.claims.send_back(@decision.seen)
      :withdraw => await Server.claims.withdraw(@decision.seen)
    }
  }

  for deed in shown.allowed key deed {
    <button
      class="small"
      class.ghost={deed is not :confirm}
      aria-label="{verb(deed)} {shown.name} on {service.details.name}"
      on.click={perform(deed)}
    >
      {verb(deed)}
    </button>
  }
}

// What the viewer can say about a service that they haven't claimed yet.
pub view VolunteerButtons(service: Service, my_id: Str) {
  live stage = service.claim_by(my_id)?.stage
  live name = service.details.name
  var is_claiming = false

  if @stage is none {
    <button
      class="small ghost"
      aria-label="I'll learn {@name}"
      on.click={await Server.claims.start_learning(service.id)}
    >
      "I'll learn it"
    </button>
  }
  if @stage is none | some(:learning) {
    <button class="small" aria-label="I can repair {@name}" on.click={@is_claiming = true}>
      "I can repair it"
    </button>
  }
  if @is_claiming {
    <ClaimDialog service={service} on.close={@is_claiming = false}/>
  }
}

view ClaimDialog(service: Service, on.close) {
  <dialog.AlertDialog aria-label="Make a claim" on.close={on.close()}>
    <form
      on.submit={
        await Server.claims.make(service.id, form)
        on.close()
      }
    >
      <h2>"Could you repair {service.details.name} alone?"</h2>
      <p class="muted">
        "Picture it broken, with nobody to ask. Your claim counts once a colleague confirms it."
      </p>
      <div>
        <label>
          "What have you done with it? (optional)"
          <textarea
            name="evidence"
            placeholder="I led the fix for March's outage."
            autofocus
          ></textarea>
        </label>
      </div>
      <footer>
        <button type="button" on.click={on.close()}>"Cancel"</button>
        <button class="primary">"Ask for confirmation"</button>
      </footer>
    </form>
  </dialog.AlertDialog>
}

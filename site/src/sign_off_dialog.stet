// Lists the claims that signing off a handover would confirm, and confirms them.
import calls { Seen }
import widgets/dialog
import widgets/toasts
import ../../share/directory { Directory, SignOff }
import ../../share/handover { WaitingClaim }
import ../../src/sign_off
import ./person_avatar { Avatar }

pub view SignOffDialog(
  overview: Directory,
  leaver_id: Text,
  waiting: List<WaitingClaim>,
  on.close,
) {
  live is_mine_left_out = overview.services.any(
    service => handover.waiting_claim(service, leaver_id)?.made.person_id == overview.my_id
  )

  // A list that's out of date can never be accepted, so once this is set they can only go back.
  var refusal: Text? = none

  fn accept() {
    // allow(unchecked-edit): `waiting` was copied as the dialog opened, so no refresh changes it.
    seen = Seen.of(SignOff { leaver_id, claims: waiting.map(it => it.listed()) })
    done = "{waiting.size.with_noun("claim", "claims")} confirmed"
    await Server.sign_off.accept(seen) catch error {
      if error.code != "changed_elsewhere" { fail error }
      @refusal = error.message
      return
    }

    toasts.show(done, kind: :success)
    await on.close()
  }

  <dialog.AlertDialog aria-label="Sign off this handover" on.close={on.close()}>
    <form on.submit={await accept()}>
      if @refusal is some(reason) {
        <p class="alert danger" role="alert">{reason}</p>
        <footer>
          <button type="button" autofocus on.click={on.close()}>"Back to the handover"</button>
        </footer>
      } else {
        <hgroup>
          // With the focus on Cancel, a long list would open at its end.
          <h2 tabindex="-1" autofocus>"Sign off this handover?"</h2>
          <p>
            "You'll be shown as having confirmed each claim below. Nobody is marked as having left."
          </p>
        </hgroup>
        <ul class="list to-sign-off">
          for it in waiting key it.made.version.service_id {
            <li>
              <Avatar name={it.made.name}/>
              <div class="titled">
                <span>"{it.made.name} on {it.service_name}"</span>
                if not it.made.evidence.is_blank() { <q>{it.made.evidence}</q> }
              </div>
            </li>
          }
        </ul>
        if @is_mine_left_out {
          <p class="muted">
            "You can't confirm your own claims, so those are left for a colleague."
          </p>
        }
        <footer>
          <button type="button" on.click={on.close()}>"Cancel"</button>
          <button class="primary">"Confirm {waiting.size.with_noun("claim", "claims")}"</button>
        </footer>
      }
    </form>
  </dialog.AlertDialog>
}

// The dialog in which a manager sets, moves or clears someone's last day.
import calls
import locale
import widgets/dialog
import ../../src/departures
import ../../src/people { Account }
import ./layout { Field }

pub view LastDayDialog(person: Account, on.close) {
  live decision = calls.deciding_on(person.departure)

  <dialog.AlertDialog aria-label="{person.name}'s last day" on.close={on.close()}>
    <form
      on.submit={
        await Server.departures.set_last_day(@decision.seen, form)
        on.close()
      }
    >
      <hgroup>
        <h2>"{person.name}'s last day"</h2>
        <p>
          if person.last_day is some(day) {
            "It's set to {locale.date(day)}."
          } else {
            "None is set."
          }
        </p>
      </hgroup>
      <Field
        label="Last day"
        name="last_day"
        type="date"
        value={person.last_day}
        required
        autofocus
      />
      <p class="alert warning">
        "Everyone on the team will see this date, including {person.name}. This isn't a preview."
      </p>
      if person.last_day is not none {
        <small class="muted">
          "Moving the day keeps their successors. Clearing it drops them for good."
        </small>
      }
      <footer>
        if person.last_day is not none {
          <button
            type="button"
            class="ghost"
            on.click={
              await Server.departures.set_last_day(@decision.seen, none)
              on.close()
            }
          >
            "Clear the last day"
          </button>
        }
        <button type="button" on.click={on.close()}>"Cancel"</button>
        <button class="primary">"Save"</button>
      </footer>
    </form>
  </dialog.AlertDialog>
}

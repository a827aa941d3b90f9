// The dialog in which a manager sets, moves or clears someone's last day.
import calls { Seen }
import locale
import time { Date }
import widgets/dialog
import ../../src/departures { DepartureVersion }
import ../../src/losses { Losses }
import ../../src/people { Account }
import ./layout { Field }
import ./warnings { Question }

pub view LastDayDialog(person: Account, on.close) {
  live decision = calls.deciding_on(person.departure)
  live lost = Server.losses.of(:set_last_day(person.id))

  fn save(seen: Seen<DepartureVersion>, last_day: Date) {
    question = Question { title: "Give {person.name} a last day?", accept: "Set the day" }
    in_form = @lost else Losses {}
    if await warnings.ask_if_losing(:set_last_day(person.id), question, already_shown: in_form) {
      await Server.departures.set_last_day(seen, last_day)
      await on.close()
    }
  }

  fn clear() {
    question = Question { title: "Clear {person.name}'s last day?", accept: "Clear it" }
    if await warnings.ask_if_losing(:clear_last_day(person.id), question) {
      await Server.departures.set_last_day(@decision.seen, none)
      await on.close()
    }
  }

  <dialog.AlertDialog aria-label="{person.name}'s last day" on.close={on.close()}>
    <form on.submit={await save(@decision.seen, form)}>
      <hgroup>
        <h2>"{person.name}'s last day"</h2>
        <p>
          if person.last_day is some(day) {
            "It's set to {locale.date(day)}."
          } else {
            "None is set."
          }
        </p>
      </hgroup>
      <Field
        label="Last day"
        name="last_day"
        type="date"
        value={person.last_day}
        required
        autofocus
      />
      <p class="alert warning">
        "Everyone on the team will see this date, including {person.name}. This isn't a preview."
      </p>
      for text in warnings.in_words(@lost else Losses {}) { <p class="alert danger">{text}</p> }
      if person.last_day is not none {
        <small class="muted">
          "Moving the day keeps their successors. Clearing it drops them for good."
        </small>
      }
      <footer>
        if person.last_day is not none {
          <button type="button" class="ghost" on.click={await clear()}>"Clear the last day"</button>
        }
        <button type="button" on.click={on.close()}>"Cancel"</button>
        <button class="primary">"Save"</button>
      </footer>
    </form>
  </dialog.AlertDialog>
}

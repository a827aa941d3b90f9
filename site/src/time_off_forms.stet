// The forms for time off, which show what it would leave uncovered before it's saved.
import editing { Draft }
import widgets/dialog
import ../../share/coverage
import ../../share/days { Span }
import ../../share/directory { Directory }
import ../../src/time_off { Entry, Plan }
import ./layout { Field }
import ./today
import ./words

pub view NewTimeOffForm(overview: Directory) {
  var draft = Draft<Plan>.blank()

  <form
    class="card"
    edits={edit @draft}
    key={1}
    on.submit={
      await Server.time_off.add(form)
      form.reset()
    }
  >
    <PlanFields plan={edit @draft} overview={overview}/>
    <button class="primary">"Add time off"</button>
  </form>
}

pub view EditTimeOffDialog(entry: Entry, overview: Directory, on.close) {
  var draft = Draft.of(entry.plan)

  <dialog.AlertDialog aria-label="Change your time off" on.close={on.close()}>
    <form
      edits={edit @draft}
      key={entry.id}
      on.submit={
        await Server.time_off.update(entry.id, form)
        on.close()
      }
    >
      <h2>"Change your time off"</h2>
      <PlanFields plan={edit @draft} overview={overview}/>
      <footer>
        <button type="button" on.click={on.close()}>"Cancel"</button>
        <button class="primary">"Save"</button>
      </footer>
    </form>
  </dialog.AlertDialog>
}

view PlanFields(edit plan: Draft<Plan>, overview: Directory) {
  <div class="side-by-side">
    <Field label="First day away" type="date" value={edit @plan.span.first} required/>
    <Field label="Last day away" type="date" value={edit @plan.span.last} required/>
  </div>
  <Field label="A note that only you can see" value={edit @plan.note} autocomplete="off"/>
  if @plan.span.value() is some(span) {
    <Consequences span={span} overview={overview}/>
  }
}

view Consequences(span: Span, overview: Directory) {
  live date = today.date(overview)
  live uncovered = coverage.left_uncovered(overview, overview.my_id, span, @date)

  exposed = @uncovered else return

  if exposed.is_empty() {
    <p class="alert success" role="status">"No service depends on you alone on those days."</p>
  } else {
    <div class="alert warning" role="status">
      <div>
        "You can still go, but nobody would be here to repair:"
        <ul class="consequences">
          for row in exposed key row.service.id {
            <li><b>{row.service.details.name}</b> " on {words.spans(row.gaps(), @date)}"</li>
          }
        </ul>
      </div>
    </div>
  }
}

// The dialogs in which a manager describes a service.
import editing { Draft }
import widgets/dialog
import widgets/toasts
import ../../share/directory { Importance, Service, ServiceDetails }
import ../../src/services
import ./layout { Field }

pub view NewServiceDialog(on.close) {
  var draft = Draft<ServiceDetails>.blank()

  <dialog.AlertDialog aria-label="New service" on.close={on.close()}>
    <form
      edits={edit @draft}
      key={1}
      on.submit={
        _ = await Server.services.add(form)
        form.reset()
        toasts.show("The service has been added.", kind: :success)
        on.close()
      }
    >
      <h2>"New service"</h2>
      <ServiceFields details={edit @draft}/>
      <footer>
        <button type="button" on.click={on.close()}>"Cancel"</button>
        <button class="primary">"Add"</button>
      </footer>
    </form>
  </dialog.AlertDialog>
}

pub view EditServiceDialog(service: Service, on.close) {
  var draft = Draft.of(service.details)

  <dialog.AlertDialog aria-label="Edit the service" on.close={on.close()}>
    <form
      edits={edit @draft}
      key={service.id}
      on.submit={
        await Server.services.update(service.id, form)
        on.close()
      }
    >
      <h2>"Edit the service"</h2>
      <ServiceFields details={edit @draft}/>
      <footer>
        <button type="button" on.click={on.close()}>"Cancel"</button>
        <button class="primary">"Save"</button>
      </footer>
    </form>
  </dialog.AlertDialog>
}

view ServiceFields(edit details: Draft<ServiceDetails>) {
  <Field label="Name" value={edit @details.name} required autofocus autocomplete="off"/>
  <div><label>"What it does" <textarea value={edit @details.summary}></textarea></label></div>
  <label>
    "Importance"
    <select value={edit @details.importance}>
      for importance in Importance.all {
        <option value={importance.name}>{importance.label}</option>
      }
    </select>
  </label>
  <Field label="Runbook link" value={edit @details.runbook} placeholder="https://" inputmode="url"/>
}

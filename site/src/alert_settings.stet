// Where an alert's owner, or a lead, edits it, hands it over or retires it.
import calls
import editing { Draft }
import form_state
import router
import widgets/toasts
import ../../src/account
import ../../src/alerts { Alert, AlertDetails }
import ./layout { Field, LongField, Shell }
import ./question { Question }

view AlertSettings(id: Text) at "/alerts/{id}/settings" in Shell {
  live alert = await Server.alerts.to_manage(id)
  live teammates = await Server.account.teammates()

  <title>"Settings for {@alert.details.name}"</title>
  <h1>"Settings for " <a href="/alerts/{id}">{@alert.details.name}</a></h1>
  <DetailsForm alert={@alert}/>
  <HandOverForm alert={@alert} teammates={@teammates}/>
  <RetireCard alert={@alert}/>
}

view DetailsForm(alert: Alert) {
  var draft = Draft.of(alert.details)
  var unit_warning: Text? = none
  var accepted_unit: Text? = none

  fn save(change: calls.Edit<AlertDetails>) {
    accepts_new_unit = @accepted_unit.take() == form_state.typed(change).unit
    await Server.alerts.update(alert.id, change, accepts_new_unit) catch e {
      if e.code != "new_unit" { fail e }
      @unit_warning = e.message
      return
    }

    router.push("/alerts/{alert.id}")
  }

  <form class="card form-card" edits={edit @draft} key={alert.id} on.submit={await save(form)}>
    <div class="pair">
      <Field label="Name" value={edit @draft.name} required/>
      <Field label="Unit" value={edit @draft.unit}/>
    </div>
    <LongField label="What it watches" value={edit @draft.description}/>
    <p class="muted">
      "A new unit doesn't convert the readings. The threshold changes only by a proposal."
    </p>
    <footer><button class="primary">"Save"</button></footer>
    if @unit_warning is some(warning) {
      <Question
        title="Change the unit?"
        detail={warning}
        accept="Change the unit"
        decline="Cancel"
        on.decline={@unit_warning = none}
        on.click={
          (@unit_warning, @accepted_unit) = (none, @draft.unit.value())
          form.submit()
        }
      />
    }
  </form>
}

view HandOverForm(alert: Alert, teammates: List<account.Teammate>) {
  live decision = calls.deciding_on(alert)

  <form
    class="card form-card"
    on.submit={
      await Server.alerts.hand_over(@decision.seen, form)
      toasts.show("The alert has a new owner.", kind: :success)
      router.push("/alerts/{alert.id}")
    }
  >
    <hgroup>
      <h2>"Hand it over"</h2>
      <p>"{alert.owner} owns it now. Only its owner can propose a threshold."</p>
    </hgroup>
    <div>
      <label>
        "New owner"
        <select name="owner_id" required>
          <option value="">"Choose someone"</option>
          for person in teammates { <option value={person.id}>{person.name}</option> }
        </select>
      </label>
    </div>
    <footer><button>"Hand over"</button></footer>
  </form>
}

view RetireCard(alert: Alert) {
  live decision = calls.deciding_on(alert)
  live verb = if alert.is_retired { "Bring it back" } else { "Retire it" }

  <form
    class="card form-card"
    on.submit={
      await Server.alerts.set_retired(@decision.seen, not alert.is_retired)
      router.push("/alerts/{alert.id}")
    }
  >
    <hgroup>
      <h2>{@verb}</h2>
      <p>
        "A retired alert keeps its history, and takes no new alarms or proposals. To start again from a lower threshold, retire it and add it afresh."
      </p>
    </hgroup>
    <footer><button>{@verb}</button></footer>
  </form>
}

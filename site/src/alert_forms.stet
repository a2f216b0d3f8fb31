// Adding an alert.
import router
import ../../src/alerts
import ./layout { Field, LongField, Shell }

view NewAlertScreen() at "/new-alert" in Shell {
  <title>"Add an alert"</title>
  <hgroup>
    <h1>"Add an alert"</h1>
    <p>"You'll be its owner, so you'll be the one who proposes a new threshold for it."</p>
  </hgroup>
  <form
    class="card form-card"
    on.submit={
      id = await Server.alerts.add(form)
      router.push("/alerts/{id}")
    }
  >
    <Field label="Name" name="name" placeholder="Checkout latency" required autofocus/>
    <div class="pair">
      <Field label="Fires at" name="threshold" placeholder="800" required/>
      <Field label="Unit" name="unit" placeholder="ms"/>
    </div>
    <LongField label="What it watches" name="description"/>
    <footer>
      <button type="button" on.click={router.push("/")}>"Cancel"</button>
      <button class="primary">"Add alert"</button>
    </footer>
  </form>
}

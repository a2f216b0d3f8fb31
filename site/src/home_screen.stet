// The first screen, which lists the alerts.
import ../../share/readings { written }
import ../../src/alerts
import ./layout { Shell }

view HomeScreen() at "/" in Shell {
  live listed = await Server.alerts.list()

  <header>
    <h1>"Alerts"</h1>
    <a class="button" href="/new-alert">"Add an alert"</a>
  </header>
  <ul class="list">
    for alert in @listed {
      <li>
        <a href="/alerts/{alert.id}">
          "{alert.details.name}, {written(alert.threshold, alert.details.unit)}, {alert.owner}"
        </a>
      </li>
    }
  </ul>
}

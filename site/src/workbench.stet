// Where anyone can try a threshold against an alert's alarms, and see the result at once.
import icons { Icon }
import ../../share/cases { Case }
import ../../share/readings { Reading, written }
import ../../share/replay { Score, ceiling, further_savings, replay }
import ../../src/alerts { Alert, AlertPage }
import ./chart { Chart }
import ./propose_button { ProposeButton }
import ./replay_view { ReplayResult, false_alarms }
import ./scale { Scale }

pub view Workbench(page: AlertPage, first_try: Reading) {
  var tried: Reading? = first_try
  live alert = page.alert
  live cases = page.cases
  live unit = @alert.details.unit
  live scale =
    Scale.covering(@cases.map(case => case.report.peak), @alert.threshold, @alert.threshold)
  live line = max(@tried else @alert.threshold, @alert.threshold)
  live result = if @tried is some(threshold) {
    replay(@cases, @alert.threshold, threshold)
  } else {
    none
  }

  <div class="card stack">
    <div class="dial">
      <label>
        "Threshold to try"
        <span class="input">
          <input aria-label="Threshold to try" value={edit @tried}/><span>{@unit}</span>
        </span>
      </label>
      <input
        type="range"
        aria-label="Slide the threshold"
        min="{@alert.threshold}"
        max="{@scale.high}"
        step="{@scale.step}"
        value={edit @tried}
      />
      <NextStep page={page} threshold={@line} score={@result?.score()}/>
    </div>
    if @cases.is_empty() {
      <p class="empty">
        "There's nothing to replay yet. Log each alarm as it comes, or catch up on past ones."
      </p>
    }
    <Chart cases={@cases} scale={@scale} current={@alert.threshold} threshold={@line} unit={@unit}/>
    <CeilingHint alert={@alert} cases={@cases} on.pick={@tried = value}/>
  </div>
  if @result is some(result) {
    <ReplayResult result={result} current={@alert.threshold} unit={@unit}/>
  } else if @tried is none {
    <p class="alert" role="status">
      "Enter a number, with up to three decimal places, to replay the alarms."
    </p>
  } else {
    <p class="alert warning" role="status">
      "A threshold below {written(@alert.threshold, @unit)} isn't scored. It would have fired at times when nothing was recorded."
    </p>
  }
}

view NextStep(page: AlertPage, threshold: Reading, score: Score?) {
  <div class="next-step">
    if page.open_proposal is some(id) {
      <a class="button" href="/proposals/{id}">"See the open proposal"</a>
    } else if page.alert.is_retired {
      <small class="muted">"It's retired, so it takes no proposals."</small>
    } else if not page.may_propose {
      <small class="muted">"Only {page.alert.owner} can propose it."</small>
    } else {
      <ProposeButton alert={page.alert} threshold={threshold} score={score}/>
    }
  </div>
}

// Says how high the threshold can go before it loses a real problem or an unlabelled alarm that
// fires today.
view CeilingHint(alert: Alert, cases: List<Case>, on.pick: Reading) {
  highest = ceiling(cases, alert.threshold) else return
  shown = written(highest, alert.details.unit)
  is_real = cases.any(case => case.report.peak == highest and case.report.label is :real)
  quietest = if is_real { "real problem" } else { "unlabelled alarm" }
  saved = further_savings(cases, alert.threshold, highest)

  <p class="hint">
    <Icon name={icons.lightbulb}/>
    <span>
      "The quietest {quietest} that fires today peaked at {shown}. "
      if saved == 0 {
        "No false alarm can be silenced without losing it."
      } else {
        "Stopping there would silence {false_alarms(saved)}, with no margin to spare. "
        <button class="link" on.click={on.pick(highest)}>"Try {shown}"</button>
      }
    </span>
  </p>
}

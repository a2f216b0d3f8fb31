// A replay's result: the false alarms that would vanish, beside the real problems that would have
// gone unnoticed.
import icons { Icon }
import ../../share/cases { Case }
import ../../share/readings { Reading, written }
import ../../share/replay { Replay, survives }
import ./case_views { CaseList }

// A long list of savings is folded, but a missed problem is never out of view.
const savings_shown = 5

// `current` is the threshold that the replayed one would replace. The children go under the missed
// problems and the unlabelled alarms.
pub view ReplayResult(result: Replay, current: Reading, unit: Str, children: view()) {
  <div class="outcomes">
    <SavedCard result={result} current={current} unit={unit}/>
    <div class="stack">
      <MissedCard result={result} current={current} unit={unit}/>
      <UnlabelledCard result={result} current={current} unit={unit}/>
      children()
    </div>
  </div>
}

// The closest calls come first, since they're the ones that this threshold settles.
view SavedCard(result: Replay, current: Reading, unit: Str) {
  var shows_all = false
  live score = result.score()
  live by_peak = result.saved.sorted_by(case => -case.report.peak)
  live listed = if @shows_all { @score.saved } else { min(@score.saved, savings_shown) }

  <article class="card stack outcome saved">
    <hgroup>
      <h2><Icon name={icons.bell_off}/>"{false_alarms(@score.saved)} saved"</h2>
      <p>
        if @score.wakings_saved > 0 { "{@score.wakings_saved.with_commas()} woke someone up. " }
        <AlreadySilent cases={result.saved} current={current} unit={unit}/>
        "{false_alarms(@score.noisy)} would still fire."
      </p>
    </hgroup>
    <CaseList cases={@by_peak[..@listed]} current={current} unit={unit}/>
    if @listed < @score.saved {
      <button class="link" on.click={@shows_all = true}>
        "Show all {@score.saved.with_commas()}"
      </button>
    }
  </article>
}

view MissedCard(result: Replay, current: Reading, unit: Str) {
  (missed, caught) = (result.missed.size, result.caught.size)
  is_safe = missed == 0 and caught > 0 and result.unlabelled_silenced.is_empty()

  <article class="card stack outcome missed" class.is-clear={missed == 0}>
    <hgroup>
      <h2>
        <Icon name={if is_safe { icons.shield_check } else { icons.triangle_alert }}/>
        "{real_problems(missed)} missed"
      </h2>
      <p>
        <AlreadySilent cases={result.missed} current={current} unit={unit}/>
        if missed + caught == 0 {
          "None is on record, so this replay can't say what would be missed."
        } else {
          "{real_problems(caught)} would still be caught."
        }
      </p>
    </hgroup>
    <CaseList cases={result.missed} current={current} unit={unit}/>
  </article>
}

// Any of these may have been a real problem, so this list isn't folded either.
view UnlabelledCard(result: Replay, current: Reading, unit: Str) {
  silenced = result.unlabelled_silenced

  if silenced.is_empty() { return }

  <article class="card stack outcome unlabelled">
    <hgroup>
      <h2>
        <Icon name={icons.circle_question_mark}/>"{unlabelled_alarms(silenced.size)} silenced"
      </h2>
      <p>
        <AlreadySilent cases={silenced} current={current} unit={unit}/>
        "Nobody has said whether anything really needed doing."
      </p>
    </hgroup>
    <CaseList cases={silenced} current={current} unit={unit}/>
  </article>
}

// Says how many of the cases an earlier raise silenced, which this one shouldn't answer for.
view AlreadySilent(cases: [Case], current: Reading, unit: Str) {
  count = cases.count(case => not survives(case, current))

  if count > 0 {
    "{count.with_noun("is", "are")} already silent at {written(current, unit)}. "
  }
}

pub fn false_alarms(count: Int) -> Text { count.with_noun("false alarm", "false alarms") }
pub fn real_problems(count: Int) -> Text { count.with_noun("real problem", "real problems") }

pub fn unlabelled_alarms(count: Int) -> Text {
  count.with_noun("unlabelled alarm", "unlabelled alarms")
}

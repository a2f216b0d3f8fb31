// A replay's result: the false alarms that would vanish, beside the real problems that would have
// gone unnoticed.
import icons { Icon }
import ../../share/cases { Case }
import ../../share/readings { Reading, written }
import ../../share/replay { Replay, survives }
import ./case_views { CaseList }

// A long list of savings is folded, but a missed problem is never out of view.
const savings_shown = 5

// `current` is the threshold that the replayed one would replace.
pub view ReplayResult(result: Replay, current: Reading, unit: Str) {
  var shows_all = false
  live score = result.score()
  live listed = if @shows_all { result.saved.size } else { min(result.saved.size, savings_shown) }

  <div class="outcomes">
    <article class="card stack outcome saved">
      <hgroup>
        <h3><Icon name={icons.bell_off}/>"{false_alarms(@score.saved)} saved"</h3>
        <p>
          if @score.wakings_saved > 0 { "{@score.wakings_saved.with_commas()} woke someone up. " }
          <AlreadySilent cases={result.saved} current={current} unit={unit}/>
          "{false_alarms(@score.noisy)} would still fire."
        </p>
      </hgroup>
      <CaseList cases={result.saved[..@listed]} current={current} unit={unit}/>
      if @listed < result.saved.size {
        <button class="link" on.click={@shows_all = true}>
          "Show all {result.saved.size.with_commas()}"
        </button>
      }
    </article>
    <article class="card stack outcome missed" class.is-clear={@score.missed == 0}>
      <hgroup>
        <h3>
          <Icon name={if @score.missed == 0 { icons.shield_check } else { icons.triangle_alert }}/>
          "{real_problems(@score.missed)} missed"
        </h3>
        <p>
          <AlreadySilent cases={result.missed} current={current} unit={unit}/>
          if @score.missed + @score.caught == 0 {
            "None is on record, so this replay can't say what would be missed."
          } else {
            "{real_problems(@score.caught)} would still be caught."
          }
        </p>
      </hgroup>
      <CaseList cases={result.missed} current={current} unit={unit}/>
    </article>
  </div>
}

// Says how many of the cases an earlier raise silenced, which this one shouldn't answer for.
view AlreadySilent(cases: [Case], current: Reading, unit: Str) {
  count = cases.count(case => not survives(case, current))

  if count > 0 {
    "{count.with_noun("is", "are")} already silent at {written(current, unit)}. "
  }
}

pub fn false_alarms(count: Int) -> Text { count.with_noun("false alarm", "false alarms") }
pub fn real_problems(count: Int) -> Text { count.with_noun("real problem", "real problems") }

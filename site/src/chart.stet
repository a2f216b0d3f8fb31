// Each alarm as a mark, by when it fired and how high it reached, with the thresholds across them.
import locale
import ../../share/cases { Case }
import ../../share/readings { Reading, written }
import ../../share/replay { Outcome, outcome }
import ./scale { Scale }

pub view Chart(cases: List<Case>, scale: Scale, current: Reading, threshold: Reading, unit: Str) {
  live first = cases.map(case => case.report.fired_at).min()
  live last = cases.map(case => case.report.fired_at).max()
  live label_width = scale.ticks().map(tick => written(tick).char_count()).max() else 0
  live flag_width = @label_width + unit.char_count()
  live has_spike = cases.any(case => case.report.peak > scale.high)
  live has_unlabelled = cases.any(case => case.report.label is :unlabelled)

  (some(start), some(end)) = (@first, @last) else return

  <figure class="chart" style.--scale-width="{@label_width}ch" style.--flag-width="{@flag_width}ch">
    <div
      class="plot"
      role="img"
      aria-label="Each alarm's highest reading, against {written(threshold, unit)}"
    >
      for tick in scale.ticks() key tick {
        <div class="tick" style.bottom="{scale.height_of(tick)}%">
          <span>
            {written(tick)} if @has_spike and tick == scale.high { "+" }
          </span>
        </div>
      }
      <Thresholds scale={scale} current={current} threshold={threshold} unit={unit}/>
      for case in cases {
        <span
          class="mark {outcome(case, threshold).name}"
          style.left="{position(case.report.fired_at, start, end)}%"
          style.bottom="{scale.height_of(case.report.peak)}%"
          data-tip="{written(case.report.peak, unit)}, {locale.date_time(case.report.fired_at)}"
        ></span>
      }
    </div>
    <div class="dates">
      <span>{locale.moment_date(start)}</span>
      <span>{locale.moment_date(end)}</span>
    </div>
    <figcaption>
      for kind in Outcome.all if @has_unlabelled or kind is :saved | :missed | :caught | :noisy {
        <span><span class="mark {kind.name}"></span>{legend(kind)}</span>
      }
      if threshold > current {
        <span><span class="dashes"></span>"Up from {written(current, unit)}"</span>
      }
    </figcaption>
  </figure>
}

// The band between the two lines is what the higher threshold would silence.
view Thresholds(scale: Scale, current: Reading, threshold: Reading, unit: Str) {
  (bottom, top) = (scale.height_of(current), scale.height_of(threshold))

  <div class="band" style.bottom="{bottom}%" style.height="{top - bottom}%">
    <span class="flag">{written(threshold, unit)}</span>
  </div>
}

// How far along the chart a moment is, in percent, with a margin at each end.
fn position(at: Moment, start: Moment, end: Moment) -> F64 {
  if start == end { return 50.0 }
  2.0 + 96.0 * F64((at - start).ms()) / F64((end - start).ms())
}

table legend(kind: Outcome) -> Str {
  :saved               => "False alarm, saved"
  :missed              => "Real problem, missed"
  :caught              => "Real problem, caught"
  :noisy               => "False alarm, still fires"
  :unlabelled_silenced => "Unlabelled, silenced"
  :unlabelled_firing   => "Unlabelled, still fires"
}

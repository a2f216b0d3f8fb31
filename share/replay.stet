// Replays recorded alarms against a threshold. The page runs this as someone drags the slider, and
// the server runs it for a proposal, so the two can't disagree.
import ./cases { Case }
import ./readings { Reading }

pub fn survives(case: Case, threshold: Reading) -> Bool { case.report.peak >= threshold }

pub type Outcome =
  | saved   // A false alarm that would vanish.
  | missed  // A real problem that would have gone unnoticed.
  | caught  // A real problem that would still fire.
  | noisy   // A false alarm that would still fire.
  | unlabelled_silenced
  | unlabelled_firing

pub fn outcome(case: Case, threshold: Reading) -> Outcome {
  match (case.report.label, survives(case, threshold)) {
    (:needless, false) => :saved
    (:real, false) => :missed
    (:real, true) => :caught
    (:needless, true) => :noisy
    (:unlabelled, false) => :unlabelled_silenced
    (:unlabelled, true) => :unlabelled_firing
  }
}

// The alarms, by their outcome. Each list keeps the order that they were given in.
pub data Replay {
  saved: List<Case>,
  missed: List<Case>,
  caught: List<Case>,
  noisy: List<Case>,
  unlabelled_silenced: List<Case> = [],
  unlabelled_firing: List<Case> = [],
}

// Why an adoption is refused, by the page or by the server.
pub const list_has_changed = "The list of missed problems has changed since you saw it, so nothing was adopted. Read it again before you decide."
pub const unlabelled_have_changed = "The list of unlabelled alarms has changed since you saw it, so nothing was adopted. Read it again before you decide."

// Returns none for a threshold below the current one. It would have fired at times when nothing was
// recorded, so any score would flatter it.
pub fn replay(cases: [Case], current: Reading, threshold: Reading) -> Replay? {
  claim (result is none) == (threshold < current)
  claim if result is some(found) {
    found.saved == cases.filter(it => it.report.label is :needless and it.report.peak < threshold)
      and found.missed
        == cases.filter(it => it.report.label is :real and it.report.peak < threshold)
      and found.caught
        == cases.filter(it => it.report.label is :real and it.report.peak >= threshold)
      and found.noisy
        == cases.filter(it => it.report.label is :needless and it.report.peak >= threshold)
      and found.unlabelled_silenced
        == cases.filter(it => it.report.label is :unlabelled and it.report.peak < threshold)
      and found.unlabelled_firing
        == cases.filter(it => it.report.label is :unlabelled and it.report.peak >= threshold)
  }

  // No real problem drops out of sight, and none is passed off as a saving.
  claim if result is some(found) {
    every case in cases {
      if case.report.label is :real {
        (found.missed.has(case) or found.caught.has(case)) and not found.saved.has(case)
      }
    }
  }

  // Nor is an alarm that nobody has vouched for.
  claim if result is some(found) {
    every case in found.saved { case.report.label is :needless }
  }

  if threshold < current { return none }
  Replay {
    saved: with_outcome(cases, threshold, :saved),
    missed: with_outcome(cases, threshold, :missed),
    caught: with_outcome(cases, threshold, :caught),
    noisy: with_outcome(cases, threshold, :noisy),
    unlabelled_silenced: with_outcome(cases, threshold, :unlabelled_silenced),
    unlabelled_firing: with_outcome(cases, threshold, :unlabelled_firing),
  }
}

fn with_outcome(cases: [Case], threshold: Reading, wanted: Outcome) -> List<Case> {
  cases.filter(case => outcome(case, threshold) == wanted)
}

// A replay in numbers. `wakings_saved` counts the saved false alarms that woke someone.
pub data Score {
  saved: Size,
  missed: Size,
  caught: Size,
  noisy: Size,
  wakings_saved: Size,
  unlabelled_silenced: Size = 0,
  unlabelled_firing: Size = 0,
}

pub fn Replay.score(self) -> Score {
  claim (result.saved, result.missed, result.caught, result.noisy)
    == (@saved.size, @missed.size, @caught.size, @noisy.size)
  claim (result.unlabelled_silenced, result.unlabelled_firing)
    == (@unlabelled_silenced.size, @unlabelled_firing.size)
  claim result.wakings_saved == @saved.filter(it => it.report.woke_someone).size

  Score {
    saved: @saved.size,
    missed: @missed.size,
    caught: @caught.size,
    noisy: @noisy.size,
    wakings_saved: @saved.count(case => case.report.woke_someone),
    unlabelled_silenced: @unlabelled_silenced.size,
    unlabelled_firing: @unlabelled_firing.size,
  }
}

// The counts that a lead reads, in terms of the alarms themselves.
pub proof fn score_counts_the_alarms(cases: [Case], current: Reading, threshold: Reading) {
  spec scored = replay(cases, current, threshold)?.score()

  claim if scored is some(score) {
    score.saved == cases.count(it => it.report.label is :needless and it.report.peak < threshold)
      and score.missed == cases.count(it => it.report.label is :real and it.report.peak < threshold)
      and score.caught
        == cases.count(it => it.report.label is :real and it.report.peak >= threshold)
      and score.noisy
        == cases.count(it => it.report.label is :needless and it.report.peak >= threshold)
      and score.wakings_saved == cases.count(
        it => it.report.label is :needless and it.report.peak < threshold and it.report.woke_someone
      )
      and score.unlabelled_silenced
        == cases.count(it => it.report.label is :unlabelled and it.report.peak < threshold)
      and score.unlabelled_firing
        == cases.count(it => it.report.label is :unlabelled and it.report.peak >= threshold)
  }

  // Each alarm is counted once, and each real problem as a real problem.
  claim if scored is some(score) {
    score.saved
          + score.missed
          + score.caught
          + score.noisy
          + score.unlabelled_silenced
          + score.unlabelled_firing
        == cases.size
      and score.missed + score.caught == cases.count(it => it.report.label is :real)
  }

  // "0 real problems missed" is never said of a threshold that would have missed one.
  claim if scored?.missed == 0 {
    every case in cases {
      case.report.label is not :real or case.report.peak >= threshold
    }
  }

  // If it has no unlabelled alarm to give either, only false alarms would vanish.
  claim if scored?.missed == 0 and scored?.unlabelled_silenced == 0 {
    every case in cases {
      case.report.label is :needless or case.report.peak >= threshold
    }
  }
}

// The highest threshold that still catches every real problem and unlabelled alarm that the current
// one does. It's none if there's no such alarm, since the record then says nothing about what's
// safe.
pub fn ceiling(cases: [Case], current: Reading) -> Reading? {
  claim (result is none)
    == cases.all(it => it.report.label is :needless or it.report.peak < current)
  claim if result is some(highest) {
    highest >= current
      and cases.any(it => it.report.label is not :needless and it.report.peak == highest)
      and cases.all(it => it.report.label is :needless or not (current <= it.report.peak < highest))
  }

  kept = cases.filter(case => outcome(case, current) is :caught | :unlabelled_firing)
  kept.min_by(case => case.report.peak)?.report.peak
}

// How many false alarms fire at `current`, and wouldn't at `threshold`.
pub fn further_savings(cases: [Case], current: Reading, threshold: Reading) -> Size {
  claim result
    == cases.count(it => it.report.label is :needless and current <= it.report.peak < threshold)

  cases.count(case => survives(case, current) and outcome(case, threshold) is :saved)
}

// Raising a threshold never makes a missed problem look caught, or brings a false alarm back.
pub proof fn raising_only_silences(case: Case, lower: Reading, higher: Reading) {
  claim if lower <= higher and outcome(case, lower) is :missed | :saved | :unlabelled_silenced {
    outcome(case, higher) == outcome(case, lower)
  }
}

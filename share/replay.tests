import ./cases { Label, Report }

pub fn case_of(id: Str, peak: Reading, label: Label, woke_someone: Bool = false) -> Case {
  report = Report { fired_at: Moment.epoch(), peak, label, woke_someone, note: "" }
  Case { id, report, logged_by: "Ann", was_relabelled: false }
}

// They're out of order, and two of them sit exactly on 90.
fn week() -> List<Case> {
  [
    case_of("a", 90, :needless, woke_someone: true),
    case_of("b", 89.999, :real, woke_someone: true),
    case_of("c", 81, :needless, woke_someone: true),
    case_of("d", 90, :real),
    case_of("e", 85, :needless),
    case_of("f", 99, :real),
  ]
}

fn ids(listed: [Case]) -> Text { listed.map(case => case.id).join("") }

test "an alarm whose reading equals the threshold survives, and one just below doesn't" {
  found = replay(week(), 80, 90) else panic("90 is higher")
  expect [ids(found.saved), ids(found.missed), ids(found.caught), ids(found.noisy)]
    == ["ce", "b", "df", "a"]
  expect found.score() == Score { saved: 2, missed: 1, caught: 2, noisy: 1, wakings_saved: 1 }
}

test "no lower threshold is scored, but the current one is" {
  expect replay(week(), 80, 79.999) is none
  expect replay(week(), 80, 80)?.score()
    == Score { saved: 0, missed: 0, caught: 3, noisy: 3, wakings_saved: 0 }
}

test "alarms that an earlier raise has silenced are still replayed" {
  expect replay(week(), 90, 95)?.score()
    == Score { saved: 3, missed: 2, caught: 1, noisy: 0, wakings_saved: 2 }
}

test "readings below zero are replayed like any others" {
  freezer = [case_of("a", -17.5, :needless), case_of("b", -12, :real)]
  expect replay(freezer, -18, -15)?.score()
    == Score { saved: 1, missed: 0, caught: 1, noisy: 0, wakings_saved: 0 }
}

test "the ceiling is the quietest real problem that fires today" {
  expect ceiling(week(), 80) == 89.999
  expect ceiling(week(), 90) == 90
  expect ceiling(week(), 99.001) is none
  expect ceiling([], 80) is none
}

// The same week, with alarms that nobody has labelled below, at and above 90.
fn imported_week() -> List<Case> {
  week() + [
    case_of("g", 83, :unlabelled, woke_someone: true),
    case_of("h", 90, :unlabelled),
    case_of("i", 95, :unlabelled),
  ]
}

test "an unlabelled alarm survives as any other does, and is neither saved nor missed" {
  found = replay(imported_week(), 80, 90) else panic("90 is higher")
  expect [ids(found.unlabelled_silenced), ids(found.unlabelled_firing)] == ["g", "hi"]
  expect Score { ..found.score(), unlabelled_silenced: 0, unlabelled_firing: 0 }
    == replay(week(), 80, 90)?.score()
}

test "the ceiling keeps the unlabelled alarms that fire today" {
  expect ceiling(imported_week(), 80) == 83
  expect ceiling(imported_week(), 83.001) == 89.999
  expect ceiling([case_of("a", 85, :unlabelled)], 80) == 85
  expect further_savings(imported_week(), 80, 90) == 2
}

test "further savings leave out what's already silent" {
  expect further_savings(week(), 85, 90) == 1
}

test "every alarm is counted once" (alarms: List<(i8, Label)>, threshold: i8) {
  recorded = alarms.map(((peak, label)) => case_of("", Reading(Int(peak)), label))
  score = (replay(recorded, -128, Reading(Int(threshold))) else panic("it isn't lower")).score()
  expect score.saved + score.noisy == alarms.count(((_, label)) => label is :needless)
  expect score.caught + score.missed == alarms.count(((_, label)) => label is :real)
  expect score.unlabelled_silenced + score.unlabelled_firing
    == alarms.count(((_, label)) => label is :unlabelled)
  expect score.caught + score.noisy + score.unlabelled_firing
    == alarms.count(((peak, _)) => peak >= threshold)
}

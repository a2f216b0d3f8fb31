// Files to import.
import ./requests { import_file }
import ./team { Team, team }

const columns: List<Text> = ["fired_at", "peak", "label", "woke", "note"]

// A file of CPU's rows. Each starts with a time in March 2026, as in "01T03:00Z,85,real", and the
// file has as many of `columns` as its first row does.
pub fn cpu_file(rows: [Text]) -> Text {
  header = columns[..rows[0].split(',').list().size].join(",")
  "alert,{header}" + rows.map(row => "\nCPU,2026-03-{row}").join("")
}

// Five alarms for CPU, of which two are unlabelled, a row for an alert that isn't there, and a
// repeat.
pub const march = """
  Alert,Fired_At,Peak,Label,Woke,Note,Incident
  CPU,2026-03-01T03:00:00Z,82,false,yes,,P1
  cpu,2026-03-02T04:00:00+01:00,85,,,"Backup, again",P2
  CPU,2026-03-03T03:00:00Z,84,false,no,,P3
  CPU,2026-03-04T03:00:00Z,88,real,yes,Memory leak,P4
  CPU,2026-03-05T03:00:00Z,90,,,,P5
  Swap,2026-03-06T03:00:00Z,70,,,,P6
  CPU,2026-03-01T03:00:00Z,82,false,yes,,P1
  """

// The same file, with a byte order mark and CR LF line ends.
pub fn from_excel(file: Str) -> Text { "\u{feff}{file.replace("\n", "\r\n")}\r\n" }

// ## A pager's export, and the same file once its labels have been reviewed

const exported = """
  alert,fired_at,peak,label,woke,note
  CPU,2026-03-01T03:00:00Z,82,false,yes,
  CPU,2026-03-02T03:00:00Z,85,,yes,"Backup, again"
  CPU,2026-03-03T03:00:00Z,84,false,no,
  CPU,2026-03-04T03:00:00Z,88,real,yes,Memory leak
  CPU,2026-03-05T03:00:00Z,90,,,
  """

pub const reviewed = """
  alert,fired_at,peak,label,woke,note
  CPU,2026-03-01T03:00:00Z,82,false,yes,
  cpu,2026-03-02T04:00:00+01:00,85,false,,
  CPU,2026-03-03T03:00:00Z,84,real,yes,Disk full
  CPU,2026-03-04T03:00:00Z,88,,,
  CPU,2026-03-05T03:00:00Z,91,real,yes,Bad deploy
  CPU,2026-03-07T03:00:00Z,83,false,,
  """

// The team, once Ann has imported the pager's export.
pub fn before_review() -> Team {
  us = team()
  _ = import_file(us.ann, exported)
  us
}

// What `Team.alarms` gives once each is in.
pub const as_exported: List<Text> = [
  "01T03:00 82 needless by ann, woke",
  "02T03:00 85 unlabelled by ann, woke: Backup, again",
  "03T03:00 84 needless by ann",
  "04T03:00 88 real by ann, woke: Memory leak",
  "05T03:00 90 unlabelled by ann",
]

pub const as_reviewed: List<Text> = [
  "01T03:00 82 needless by ann, woke",
  "02T03:00 85 needless by ann, woke: Backup, again",
  "03T03:00 84 real by ann, relabelled",
  "04T03:00 88 real by ann, woke: Memory leak",
  "05T03:00 90 real by ann, woke: Bad deploy",
  "07T03:00 83 needless by ann",
]

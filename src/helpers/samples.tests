// Times, reports and names to try.
import time
import ../../share/cases { Label, Note, Report }
import ../../share/readings { Reading }

// The minute in which a scene starts.
pub fn scene_start() -> Moment {
  time.parse("2027-03-01T09:00:00Z") else panic("that's a time")
}

// 03:00 on a day in the month before that.
pub fn february(day: Int) -> Moment {
  time.parse("2027-02-{day.zero_pad(2)}T03:00:00Z") else panic("February has no such day")
}

// A time in March 2026, such as "10T03:00".
pub fn in_march(at: Str) -> Moment { time.parse("2026-03-{at}:00Z") else panic("that's a time") }

pub fn report_of(
  day: Int,
  peak: Reading,
  label: Label,
  woke: Bool = false,
  note: Note = "",
) -> Report {
  Report { fired_at: february(day), peak, label, woke_someone: woke, note }
}

// A way to type "Café load", each of which is drawn alike but for its capitals.
pub fn cafe_load() -> Text {
  first = each("Café", " CAFE\u{301}", "Ca\u{ad}fé\u{200e}")
  gap = each(" ", "  ", "\t", "\n", "\u{a0}", "\u{200b} ")
  "{first}{gap}load"
}

// The time that a half-filled alarm's form was opened at. The page keeps what's entered in a form,
// but not what the form began with. `form` tells the forms for different alerts apart.
import page { Storage, StorageArea }
import time

// The tab's own comes first. The other is for a tab that has been closed.
const areas: List<StorageArea> = [:session, :local]

fn key_of(form: Str) -> Text { "alarm form opened {form}" }

pub fn get(form: Str) -> Moment? {
  time.parse(try areas.filter_map(area => Storage.get(area, key_of(form))).first())
}

// If it can't be stored, what was entered is quoted in place of being put back.
pub fn set(form: Str, opened_at: Moment) {
  for area in areas { _ = Storage.set(area, key_of(form), "{opened_at}") }
}

pub fn forget(form: Str) {
  for area in areas { _ = Storage.set(area, key_of(form), none) }
}

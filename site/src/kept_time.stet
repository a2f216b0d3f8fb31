// The time that "Log an alarm" starts with. That's the present, unless the form is coming back half
// filled in. The page keeps what's entered in a form, but not what the form began with, so this
// does.
import page { Storage, StorageArea }
import time

// `form` tells the forms for different alerts apart. The form takes `form_key` as its key, calls
// `keep` at each entry, and calls `forget` once it's done with.
pub helper opening_time(form: Text) {
  pub var at = stored(form) else this_minute()
  var has_entries = false

  // The page puts entries back only in a form with the same key, and so beside the time that they
  // had. If that couldn't be stored, it quotes them instead.
  pub live form_key = "{form} {@at}"

  // A time can be stored though the page has no entries to go with it. The page enters any that it
  // has just after the first draw, so if none has come by then, the form is fresh.
  task start_at_present {
    await sleep(0ms)
    if not @has_entries { @at = this_minute() }
  }

  pub fn keep() {
    @has_entries = true
    store(form, "{@at}")
  }

  pub fn forget() { store(form, none) }
}

// The field for a time has no seconds.
fn this_minute() -> Moment {
  now = Clock.now()
  Moment.checked_from_ms(now.ms() - now.ms().floor_mod(60_000)) else now
}

// The tab's own comes first. The other is for a tab that has been closed.
const areas: List<StorageArea> = [:session, :local]

fn key_of(form: Str) -> Text { "alarm form opened {form}" }

fn stored(form: Str) -> Moment? {
  time.parse(try areas.filter_map(area => Storage.get(area, key_of(form))).first())
}

fn store(form: Str, text: Str?) {
  for area in areas { _ = Storage.set(area, key_of(form), text) }
}

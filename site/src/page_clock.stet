// The time by this device's clock. It's only for wording and drawing, since the server says which
// checkpoints have passed.
import locale
import time

pub var now = Clock.now()

task tick {
  loop {
    await sleep(1m)
    @now = Clock.now()
  }
}

pub fn today(zone: Str) -> time.Date { locale.local_date(@now, zone: zone) else time.date(@now) }

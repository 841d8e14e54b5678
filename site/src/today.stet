// The reader's date, which keeps up with the clock. Use it in markup or a live value, since a copy
// in a var goes stale.
import locale
import tab
import time

pub var date = local_date()

// This looks on each minute, since one sleep until midnight would end late on a device that had
// slept too.
task follow_clock {
  run while tab.visible

  loop {
    @date = local_date()
    await sleep(1m - Duration.from_ms(Clock.now().ms().floor_mod(60_000)))
  }
}

fn local_date() -> time.Date {
  now = Clock.now()
  locale.local_date(now) else time.date(now)
}

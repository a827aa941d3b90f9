// The date on the reader's device, which moves on at midnight.
import locale
import time { Date }
import ../../share/directory { Directory }

var device_date = read_clock()

task follow_clock {
  loop {
    await sleep(1m)
    @device_date = read_clock()
  }
}

fn read_clock() -> Date {
  now = Clock.now()
  locale.local_date(now) else time.date(now)
}

// A device whose clock is behind would show days whose time off wasn't sent, as if they were
// covered.
pub fn date(team: Directory) -> Date {
  claim result >= team.known_from

  max(@device_date, team.known_from)
}

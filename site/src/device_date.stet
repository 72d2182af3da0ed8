// Which day it is, by the device's own clock and time zone.
import locale
import time
import ./rules/calendar { Day, Quarter, quarter_after }

// These are used on a device whose clock is in the wrong century.
const stand_in_day: Day = time.Date { year: 2026, month: 12, day: 31 }
const stand_in_quarter: Quarter = 2027 * 12

pub var today = find_today()

// A new plan starts with the next quarter.
pub live next_quarter = quarter_after(@today) else stand_in_quarter

fn find_today() -> Day {
  Day.of(locale.local_date(Clock.now()) else stand_in_day) else stand_in_day
}

// `today` can be up to a minute late, so whatever acts on the date goes by this.
pub fn read_today() -> Day {
  // Setting it makes the page search for suggestions again, even if it's the same day.
  now = find_today()
  if now != @today { @today = now }
  now
}

// One long sleep until midnight would miss a device that's put to sleep, or has its clock set.
task follow_the_date {
  loop {
    await sleep(1m)
    _ = read_today()
  }
}

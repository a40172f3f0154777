// The time, in the minutes that the rules count in.
import locale
import time { Date, TimeOfDay }
import ./rules/daylight { Daylight, Night, is_dark }
import ./rules/forecast { Minute, quarter_hour }
import ./rules/timing { plan_start_at }

// What the device's clock shows, which says what day it is. The rules take this as `clock`.
pub var this_minute = minute_of(Clock.now())

// The time that a plan starts from. Unlike a situation's, it isn't moved up to the forecast's start
// when the clock is behind that.
pub live plan_start: Minute = plan_start_at(@this_minute)

// It looks at the clock on every tenth second, so that one look falls on each new minute.
task keep_time {
  loop {
    await sleep(10s - Duration.from_ms(Clock.now().ms() % 10_000))
    @this_minute = minute_of(Clock.now())
  }
}

pub fn last_quarter_hour() -> Minute { minute_of(Clock.now()) / quarter_hour * quarter_hour }

pub fn minute_of(moment: Moment) -> Int { moment.seconds() / 60 }

pub fn moment_of(minute: Int) -> Moment { Moment.from_seconds(minute * 60) }

pub fn time_of_day(minutes: Int) -> TimeOfDay { TimeOfDay.from_ms_since_midnight(minutes * 60_000) }

pub fn date_of(minute: Int) -> Date {
  locale.local_date(moment_of(minute)) else panic("the time has no date")
}

// The nights before and after each day from one time to another. Each is looked up by its date,
// since the device's clocks may change in between.
pub fn nights(hours: Daylight, from: Int, to: Int) -> List<Night> {
  var found = List<Night>()
  for day in date_of(from).day_number() - 1..=date_of(to).day_number() {
    found.push(Night { dusk: minute_on(day, hours.dusk), dawn: minute_on(day + 1, hours.dawn) })
  }

  found
}

fn minute_on(day: Int, minutes: Int) -> Int {
  moment = locale.moment_at(Date.from_day_number(day), time_of_day(minutes))
  minute_of(moment else panic("the device has no time zone"))
}

pub fn is_night(hours: Daylight, minute: Int) -> Bool {
  is_dark(nights(hours, minute, minute), minute, 1)
}

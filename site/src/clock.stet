// The time, in the minutes that the rules count in.
import locale
import ./rules/forecast { Minute, minutes_a_day, quarter_hour }
import ./rules/household { time_step }

// What the device's clock shows, which says what day it is.
pub var this_minute = minute_of(Clock.now())

// This is rounded up, so that no plan counts on minutes that have already gone.
pub live now = next_step(@this_minute)

// It looks at the clock on every tenth second, so that one look falls on each new minute.
task keep_time {
  loop {
    await sleep(10s - Duration.from_ms(Clock.now().ms() % 10_000))
    @this_minute = minute_of(Clock.now())
  }
}

fn next_step(minute: Int) -> Minute { minute.ceil_div(time_step) * time_step }

pub fn last_quarter_hour() -> Minute { minute_of(Clock.now()) / quarter_hour * quarter_hour }

pub fn minute_of(moment: Moment) -> Int { moment.seconds() / 60 }

pub fn moment_of(minute: Int) -> Moment { Moment.from_seconds(minute * 60) }

// In the monsoon, it's dark in Bangladesh from about 7 PM until 5 AM.
pub fn is_night(minute: Int) -> Bool {
  offset = locale.utc_offset(moment_of(minute)) else panic("the device has no time zone")
  hour = (minute + offset.ms() / 60_000).floor_mod(minutes_a_day) / 60
  hour < 5 or hour >= 19
}

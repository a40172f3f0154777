// The time, in the minutes that the rules count in.
import ./rules/forecast { Minute, quarter_hour }
import ./rules/household { time_step }

// This is rounded up, so that no plan counts on minutes that have already gone.
pub var now = next_step()

task keep_time {
  loop {
    await sleep(10s)
    @now = next_step()
  }
}

fn next_step() -> Minute { minute_of(Clock.now()).ceil_div(time_step) * time_step }

pub fn last_quarter_hour() -> Minute { minute_of(Clock.now()) / quarter_hour * quarter_hour }

pub fn minute_of(moment: Moment) -> Int { moment.seconds() / 60 }

pub fn moment_of(minute: Int) -> Moment { Moment.from_seconds(minute * 60) }

// The rules know the present in two ways, and neither is called "now":
//
// - `clock` is the minute that the device's clock shows. It judges what has happened already, such
//   as whether water has gone or a chore is overdue.
// - `plan_start` is that minute rounded up. Whatever is still to be done starts from there.
//
// A rule is always passed the clock, and rounds it if it needs to, so no caller has to choose.

// Plans start on a multiple of this many minutes.
pub const time_step = 5

// The clock is rounded up, so that no plan counts on minutes that have already gone.
pub fn plan_start_at(clock: Int) -> Int {
  claim clock <= result < clock + 5 and result % 5 == 0

  clock.ceil_div(time_step) * time_step
}

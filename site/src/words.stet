// Words that several parts of the page share. Each view keeps its own sentences beside it.
import locale
import messages
import ./clock { date_of, moment_of }
import ./rules/chore { Route }
import ./rules/gauge { Flood }
import ./rules/household { Helper }
import ./rules/memory { Place }
import ./rules/recall { Warning }
import ./rules/sample { UsualChore }

table Say                       | text: Literal? {
  place(place: Place)           | `{place, select, field {Low field} path {Path} yard {Yard} other {Floor}}`
  when(time: Text, day: Text)   | `{time} {day}`
  meters(number: Text)          | `{number} m`
  minutes(count: Int)           | `{count, number} min`
  hours(count: Int)             | `{count, number} h`
  hours_and_minutes(hours: Int, minutes: Int) | `{hours, number} h {minutes, number} min`
  route(route: Route)           | `{route, select, house_to_shelter {House to shelter} yard_to_shelter {Yard to shelter} field_to_shelter {Field to shelter} field_to_yard {Field to yard} in_yard {In the yard} other {In the house}}`
  stop_now                      | `Tell them to stop, and to get to safe ground now.`
  stop_by(when: Text)           | `This won't end in time. They have to be on safe ground by {when}.`
  stay_there                    | `Tell them to stay at the shelter, and not to come back.`
  when_back                     | `Press Done or Stop under Plan only when they're back.`
  can_be_dark                   | `Can be done in the dark`
  chore_can_be_dark(name: Text) | `Can be done in the dark: {name}`
  me                            | `Me`
  example_helpers               | `Rahima, Karim, Sumon`
  elder                         | `Take Grandmother to the shelter`
  cattle                        | `Lead the cattle to the embankment`
  seed                          | `Carry the seed rice out`
  papers                        | `Bag the land papers and medicine`
  goats                         | `Move the goats and hens`
  pump                          | `Bring in the water pump`
  bedding                       | `Lift the bedding to the loft`
  straw                         | `Raise the straw stack`
}

Say is translated

pub fn place(place: Place) -> Text { say(:place(place)) }

pub fn route(route: Route) -> Text { say(:route(route)) }

pub fn level(centimeters: Int) -> Text { locale.number(F64(centimeters) / 100.0, decimals: 2) }

pub fn meters(centimeters: Int) -> Text { say(:meters(level(centimeters))) }

// The reader's own digits, without the comma that a count would have.
pub fn year(flood: Flood) -> Text { locale.number(flood.year).replace(",", "") }

// The usual short form, "40m", could be taken for meters on this page.
pub fn duration(total: Int) -> Text {
  (hours, minutes) = (total / 60, total % 60)
  if hours == 0 { return say(:minutes(minutes)) }
  say(if minutes == 0 { :hours(hours) } else { :hours_and_minutes(hours, minutes) })
}

pub fn time(minute: Int) -> Text { locale.moment_time(moment_of(minute)) }

// Such as "today", "Monday" or, for a day that a weekday's name wouldn't settle, "Jul 14".
pub fn day(minute: Int) -> Text {
  (date, today) = (date_of(minute), date_of(clock.this_minute))
  match date.day_number() - today.day_number() {
    -1..=1 => locale.relative_date(date, today)
    2..=6 => locale.date(date, :weekday)
    else => locale.date(date, :month_and_day)
  }
}

// Such as "4:15 PM today".
pub fn when(minute: Int) -> Text { say(:when(time(minute), day(minute))) }

// The same, but with no day if that's today.
pub fn brief_when(minute: Int) -> Text {
  if date_of(minute) == date_of(clock.this_minute) { time(minute) } else { when(minute) }
}

pub fn date_and_time(minute: Int) -> Text {
  say(:when(time(minute), locale.moment_date(moment_of(minute), :month_and_day)))
}

pub fn names(crew: [Helper]) -> Text { locale.list(crew.map(helper => helper.name)) }

pub fn warning(warning: Warning, write_time: fn(Int) -> Text) -> Text {
  say(match warning {
    :stop_now => :stop_now
    :stop_by(deadline) => :stop_by(write_time(deadline))
    :stay_at_shelter => :stay_there
  })
}

// What to do on this page about a crew that's been warned.
pub fn when_back() -> Text { say(:when_back) }

pub fn can_be_dark() -> Text { say(:can_be_dark) }

pub fn chore_can_be_dark(name: Str) -> Text { say(:chore_can_be_dark(name)) }

pub fn me() -> Text { say(:me) }

pub fn example_helpers() -> List<Text> {
  say(:example_helpers).split(',').list().map(name => name.trim())
}

pub fn usual_chore(usual: UsualChore) -> Text {
  say(match usual {
    :elder => :elder
    :cattle => :cattle
    :seed => :seed
    :papers => :papers
    :goats => :goats
    :pump => :pump
    :bedding => :bedding
    :straw => :straw
  })
}

// Puts the advice into sentences. These go by what they're passed and never by the page's state, so
// they serve for the real forecast beside a trial too.
import messages
import ../rules/advice { Advice, Hazard, departure_otherwise, hazard_in }
import ../rules/along { Load }
import ../rules/cutoffs { Cutoffs, way_out }
import ../rules/memory { Place }
import ../rules/situation { Situation }
import ../words

table Say                               | text: Literal? {
  leave_now                             | `Leave now`
  leave_by(when: Text)                  | `Leave by {when}`
  stay                                  | `You can stay for now`
  no_safe_time                          | `No safe time can be given yet`
  running_out                           | `This forecast is about to run out`
  run_out                               | `This forecast has run out`
  ordered                               | `An official evacuation order overrides any plan. Take everyone to the shelter, and leave the rest. Call 999 if you need rescue.`
  under_water(place: Place)             | `Your {place, select, path {path} yard {yard} other {floor}} may be under water already.`
  floods_before_arrival(place: Place, when: Text) | `Your {place, select, path {path} yard {yard} other {floor}} could go under before you reach the shelter, from {when}.`
  close_with_no_memory_of(place: Place) | `Nothing is remembered of your {place, select, path {path} yard {yard} other {floor}}, so it could go under before you reach the shelter.`
  dont_wade                             | `Don't wade through moving water. Go by boat, or call 999 for rescue.`
  could_flood(place: Place, when: Text) | `Your {place, select, path {path} yard {yard} other {floor}} could go under from {when}.`
  only_the_walk                         | `That leaves time only for the walk.`
  people_first                          | `There isn't the time or the help for a separate trip with those who can't walk alone. Go together, and ask your neighbors to help.`
  last_light                            | `This is the last of the light.`
  only_people                           | `Take everyone, and leave the rest.`
  and_belongings                        | `Take everyone, and only what Plan lists under “Take with you”.`
  for_daylight(when: Text)              | `This is earlier, to keep to daylight. With that off, you would leave by {when}.`
  no_daylight                           | `No daylight is left before you have to leave, so take a light.`
  too_few(name: Text, hands: Int, helpers: Int) | `“{name}” needs {hands, plural, one {# helper} other {# helpers}}, and your family can count on {helpers, number}. You can add a neighbor under Family.`
  no_memory(place: Place)               | `Under Memories, say how high a past flood came on your {place, select, path {path} yard {yard} other {floor}}. Until then, it could go under at any level. If the water is rising, don't wait.`
  clock_behind                          | `This device's clock is earlier than the forecast, so it can't tell how much time is left. Correct its date and time, or enter a new forecast. If the water is rising, don't wait.`
  allows_for(walk: Text)                | `This allows {walk} for the walk to the shelter, and an hour to spare.`
  cut_off                               | `The floor should stay dry, but anyone who stays could be cut off.`
  dry_until(when: Text)                 | `Your path, yard and floor should stay dry until the forecast ends, at {when}.`
  renew_by(when: Text)                  | `Get a new forecast by {when}.`
  ends(when: Text)                      | `It ends at {when}. Enter a new one to know whether it's safe to stay.`
  ended(when: Text)                     | `It ended at {when}. Enter a new one to know whether it's safe to stay.`
}

Say is translated

pub fn headline(advice: Advice) -> Text {
  say(match advice {
    :leave_now(:no_safe_time(_)) => :no_safe_time
    :leave_now(_) => :leave_now
    :leave_by(time) => :leave_by(words.when(time))
    :stay => :stay
    :running_out => :running_out
    :run_out => :run_out
  })
}

// Why the advice is what it is. The situation's cutoffs and its load are slow to work out, so the
// caller supplies them, and is asked for the load only where a sentence depends on it.
pub fn explanation(
  situation: Situation,
  advice: Advice,
  times: Cutoffs,
  load: fn() -> Load,
) -> List<Text> {
  match advice {
    :leave_now(:ordered) => [say(:ordered)]
    :leave_now(:moving_water(hazard)) => {
      warning = warning_of(hazard, times)
      match hazard {
        :under_water(_) => warning
        :floods_before_arrival(_) => warning + [what_to_take(load())]
        :close_with_no_memory_of(_) =>
          known_threat(situation, times) + warning + [what_to_take(load())]
      }
    }
    :leave_now(:only_the_walk(place)) => [
      threat_to(place, times),
      say(:only_the_walk),
      what_to_take(load()),
    ]
    :leave_now(:people_first) => [threat_to_way_out(times), say(:people_first)]
    :leave_now(:last_light) => [threat_to_way_out(times), say(:last_light), what_to_take(load())]
    :leave_now(:no_safe_time(unknown)) => match unknown {
      :no_memory(place) => known_threat(situation, times) + [say(:no_memory(place))]
      :clock_behind => known_threat(situation, times)  // The clock is one of the reminders.
    }
    :leave_by(_) => reasons_for_departure(times)
    :stay => [say(:dry_until(words.when(situation.forecast.end())))]
    :running_out | :run_out => []
  }
}

fn what_to_take(load: Load) -> Text {
  say(if load.along.is_empty() { :only_people } else { :and_belongings })
}

fn reasons_for_departure(times: Cutoffs) -> List<Text> {
  reasons = [threat_to_way_out(times), say(:allows_for(words.duration(times.walk_minutes)))]
  if times.floor is none { reasons + [say(:cut_off)] } else { reasons }
}

// What's known is still said when something else is missing.
fn known_threat(situation: Situation, times: Cutoffs) -> List<Text> {
  (place, _) = situation.first_known_cut(times) else return []
  [threat_to(place, times)]
}

fn threat_to_way_out(times: Cutoffs) -> Text {
  threat_to(times.weakest_place(way_out) else panic("the way out isn't threatened"), times)
}

fn threat_to(place: Place, times: Cutoffs) -> Text {
  say(:could_flood(place, flooding_of(place, times)))
}

fn flooding_of(place: Place, times: Cutoffs) -> Text {
  words.when(times.of_place(place) else panic("the place isn't threatened"))
}

// The warning about moving water, if this situation calls for it, with or without an order.
pub fn water_warning(situation: Situation) -> List<Text> {
  times = situation.cutoffs()
  warning_of(hazard_in(situation, times) else return [], times)
}

fn warning_of(hazard: Hazard, times: Cutoffs) -> List<Text> {
  threat: Say = match hazard {
    :under_water(place) => :under_water(place)
    :floods_before_arrival(place) => :floods_before_arrival(place, flooding_of(place, times))
    :close_with_no_memory_of(place) => :close_with_no_memory_of(place)
  }

  [say(threat), say(:dont_wade)]
}

// What the family has to know of its helpers, the light, the forecast's end and the clock. These go
// wherever the advice is given, even with a bare headline beside a trial.
pub fn reminders(situation: Situation, advice: Advice) -> List<Text> {
  end = situation.forecast.end()
  match advice {
    :leave_now(:ordered) => []
    :leave_now(:no_safe_time(_)) => about_clock(situation)
    :leave_now(:people_first) =>
      about_helpers(situation) + about_daylight(situation) + about_clock(situation)
    :leave_now(_) => about_daylight(situation) + about_clock(situation)
    :leave_by(_) => about_daylight(situation)
    :stay => [say(:renew_by(words.when(situation.renew_by())))]
    :running_out => [say(:ends(words.when(end)))]
    :run_out => [say(:ended(words.when(end)))]
  }
}

fn about_helpers(situation: Situation) -> List<Text> {
  trip = situation.short_handed_trip() else return []
  [say(:too_few(trip.name, trip.hands, situation.helpers_to_count_on()))]
}

fn about_daylight(situation: Situation) -> List<Text> {
  if situation.is_out_of_daylight() { return [say(:no_daylight)] }
  later = departure_otherwise(situation) else return []
  [say(:for_daylight(words.when(later)))]
}

// A clock that's behind always gives the advice to leave now, so no other has to mention it.
fn about_clock(situation: Situation) -> List<Text> {
  if situation.is_clock_behind { [say(:clock_behind)] } else { [] }
}

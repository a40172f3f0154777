// The advice itself, which stays at the top of every screen.
import icons { Icon }
import messages
import ../clock
import ../rules/advice { Advice, advice_for, departure_otherwise, hazard_in }
import ../rules/cutoffs { Cutoffs, way_out }
import ../rules/forecast { minutes_a_day }
import ../rules/memory { Place }
import ../rules/plan { Plan }
import ../rules/recall { Recall, recalls }
import ../rules/situation { Situation }
import ../state
import ../words

table Say                               | text: Literal? {
  leave_now                             | `Leave now`
  leave_by(when: Text)                  | `Leave by {when}`
  stay                                  | `You can stay for now`
  no_safe_time                          | `No safe time can be given yet`
  running_out                           | `This forecast is about to run out`
  run_out                               | `This forecast has run out`
  time_left(duration: Text)             | `{duration} from now`
  ordered                               | `An official evacuation order overrides any plan. Take everyone to the shelter, and leave the rest. Call 999 if you need rescue.`
  under_water(place: Place)             | `Your {place, select, path {path} yard {yard} other {floor}} may be under water already.`
  floods_before_arrival(place: Place, when: Text)    | `Your {place, select, path {path} yard {yard} other {floor}} could go under before you reach the shelter, from {when}.`
  close_with_no_memory_of(place: Place)              | `Nothing is remembered of your {place, select, path {path} yard {yard} other {floor}}, so it could go under before you reach the shelter.`
  dont_wade                             | `Don't wade through moving water. Go by boat, or call 999 for rescue.`
  could_flood(place: Place, when: Text) | `Your {place, select, path {path} yard {yard} other {floor}} could go under from {when}.`
  only_the_walk                         | `That leaves time only for the walk.`
  people_first                          | `There isn't the time or the help for a separate trip with those who can't walk alone. Go together, and ask your neighbors to help.`
  last_light                            | `This is the last of the light.`
  only_people                           | `Take everyone, and leave the rest.`
  and_belongings                        | `Take everyone, and only what Plan lists under “Take with you”.`
  for_daylight(when: Text)              | `This is earlier, to keep to daylight. With that off, you would leave by {when}.`
  no_daylight                           | `No daylight is left before you have to leave, so take a light.`
  too_few(name: Text, hands: Int, helpers: Int) | `“{name}” needs {hands, plural, one {# helper} other {# helpers}}, and your family can count on {helpers, number}. You can add a neighbor under Family.`
  no_memory(place: Place)               | `Under Memories, say how high a past flood came on your {place, select, path {path} yard {yard} other {floor}}. Until then, it could go under at any level. If the water is rising, don't wait.`
  clock_behind                           | `This device's clock is earlier than the forecast, so it can't tell how much time is left. Correct its date and time, or enter a new forecast. If the water is rising, don't wait.`
  allows_for(walk: Text)                | `This allows {walk} for the walk to the shelter, and an hour to spare.`
  cut_off                               | `The floor should stay dry, but anyone who stays could be cut off.`
  dry_until(when: Text)                 | `Your path, yard and floor should stay dry until the forecast ends, at {when}.`
  renew_by(when: Text)                  | `Get a new forecast by {when}.`
  ends(when: Text)                      | `It ends at {when}. Enter a new one to know whether it's safe to stay.`
  ended(when: Text)                     | `It ended at {when}. Enter a new one to know whether it's safe to stay.`
  after_dark                            | `It will be dark at the time to leave, so go in daylight if you can.`
  keep_to_daylight                      | `Turn on “Keep to daylight”`
  warn(crew: Text, name: Text)          | `Warn {crew} ({name}).`
  first(name: Text)                     | `Next task: {name}.`
  first_at(name: Text, when: Text)      | `Next task: {name}, at {when}.`
  left_out(count: Int)                  | `{count, plural, one {There's no safe time for # task.} other {There's no safe time for # tasks.}}`
  is_old                                | `This forecast is more than a day old. Get a newer one if you can.`
  really(advice: Text)                  | `Going by the real forecast: {advice}`
}

Say is translated

pub view Banner() {
  live advice = state.advice

  <section class="banner {tone(@advice)}">
    <div class="sign"><Icon name={sign(@advice)}/></div>
    <div role="status" tabindex="-1">
      <h2>{headline(@advice)}</h2>
      <p class="why">
        {(explanation(@advice) + what_is_needed(state.situation, @advice)).join(" ")}
      </p>
      for recall in state.recalls key recall.errand.chore.id { <RecallNote recall={recall}/> }
      <p class="notes">
        if state.plan is some(plan) { <FirstStep plan={plan}/> }
        if not state.situation.keeps_to_daylight() { <DarkNote/> }
      </p>
      if clock.plan_start > state.forecast.start + minutes_a_day
          and not is_beyond_forecast(@advice) {
        <p class="caution">{say(:is_old)}</p>
      }
    </div>
    if @advice is :leave_by(time) {
      <p class="countdown">{say(:time_left(words.duration(time - clock.plan_start)))}</p>
    }
  </section>
}

// A trial may be left on and forgotten, so this stays in sight beside it.
pub view RealAdvice(situation: Situation) {
  live advice = advice_for(situation)

  <p class="real">{say(:really(headline(@advice)))}</p>
  for sentence in water_warning(situation) + what_is_needed(situation, @advice) {
    <p class="needed">{sentence}</p>
  }
  for recall in recalls(situation) key recall.errand.chore.id { <RecallNote recall={recall}/> }
}

view RecallNote(recall: Recall) {
  <p class="overtaken">
    <strong>{say(:warn(words.names(recall.errand.crew), recall.errand.chore.name))}</strong>
    " {words.warning(recall.warning, words.when)} {words.when_back()}"
  </p>
}

view DarkNote() {
  if state.advice is :leave_by(time) and clock.is_night(state.household.daylight, time) {
    <span class="darkness">{say(:after_dark)}</span>
    <button type="button" class="small" on.click={state.keep_to_daylight(true)}>
      {say(:keep_to_daylight)}
    </button>
  }
}

view FirstStep(plan: Plan) {
  if plan.schedule.in_order().first() is some(slot) {
    if state.situation.keeps_to_daylight() and slot.start > clock.plan_start {
      <strong>{say(:first_at(slot.chore.name, words.when(slot.start)))}</strong>
    } else {
      <strong>{say(:first(slot.chore.name))}</strong>
    }
  }
  if not plan.left_out.is_empty() { <strong>{say(:left_out(plan.left_out.size))}</strong> }
}

fn is_beyond_forecast(advice: Advice) -> Bool {
  advice is :leave_now(:ordered) | :running_out | :run_out
}

table tone(advice: Advice) -> Literal {
  :leave_now(:no_safe_time(_)) => "unsure"
  :running_out or :run_out  => "unsure"
  :leave_now(_)             => "urgent"
  :leave_by(_)              => "soon"
  :stay                     => "calm"
}

fn sign(advice: Advice) -> icons.Drawing {
  match advice {
    :leave_now(:no_safe_time(_)) | :running_out | :run_out => icons.circle_question_mark
    :leave_now(_) => icons.siren
    :leave_by(_) => icons.footprints
    :stay => icons.house
  }
}

fn headline(advice: Advice) -> Text {
  say(match advice {
    :leave_now(:no_safe_time(_)) => :no_safe_time
    :leave_now(_) => :leave_now
    :leave_by(time) => :leave_by(words.when(time))
    :stay => :stay
    :running_out => :running_out
    :run_out => :run_out
  })
}

fn explanation(advice: Advice) -> List<Text> {
  match advice {
    :leave_now(:ordered) => [say(:ordered)] + real_water_warning()
    :leave_now(:moving_water(:under_water(_))) => water_warning(state.situation)
    :leave_now(:moving_water(:floods_before_arrival(_))) => water_warning(state.situation) + [what_to_take()]
    :leave_now(:moving_water(:close_with_no_memory_of(_))) => known_threat() + water_warning(state.situation) + [what_to_take()]
    :leave_now(:only_the_walk(place)) => [threat_to(place), say(:only_the_walk), what_to_take()]
    :leave_now(:people_first) => [threat_to_way_out(), say(:people_first)]
    :leave_now(:last_light) => [threat_to_way_out(), say(:last_light), what_to_take()]
    :leave_now(:no_safe_time(:no_memory(place))) => known_threat() + [say(:no_memory(place))]
    :leave_now(:no_safe_time(:clock_behind)) => known_threat()
    :leave_by(_) => reasons_for_departure()
    :stay => [say(:dry_until(words.when(state.forecast.end())))]
    :running_out | :run_out => []
  }
}

// The warning about moving water, if this situation calls for it, with or without an order.
fn water_warning(situation: Situation) -> List<Text> {
  times = situation.cutoffs()
  hazard = hazard_in(situation, times) else return []
  threat: Say = match hazard {
    :under_water(place) => :under_water(place)
    :floods_before_arrival(place) => :floods_before_arrival(place, flooding_of(place, times))
    :close_with_no_memory_of(place) => :close_with_no_memory_of(place)
  }

  [say(threat), say(:dont_wade)]
}

// An order is acted on, so what's said with it never goes by made-up levels.
fn real_water_warning() -> List<Text> {
  water_warning(state.situation_under(state.entered else return []))
}

fn what_to_take() -> Text {
  say(if state.load.along.is_empty() { :only_people } else { :and_belongings })
}

// This goes wherever the advice is given, even as a bare headline beside a trial.
fn what_is_needed(situation: Situation, advice: Advice) -> List<Text> {
  needs = needs_of(situation, advice)
  if situation.is_clock_behind and not situation.is_ordered {
    needs + [say(:clock_behind)]
  } else {
    needs
  }
}

fn needs_of(situation: Situation, advice: Advice) -> List<Text> {
  end = words.when(situation.forecast.end())
  match advice {
    :leave_now(:people_first) if situation.short_handed_trip() is some(trip) => [
      say(:too_few(trip.name, trip.hands, situation.helpers_to_count_on())),
    ] + about_daylight(situation)
    :leave_now(:ordered | :no_safe_time(_)) => []
    :leave_now(_) | :leave_by(_) => about_daylight(situation)
    :stay => [say(:renew_by(words.when(situation.renew_by())))]
    :running_out => [say(:ends(end))]
    :run_out => [say(:ended(end))]
  }
}

fn about_daylight(situation: Situation) -> List<Text> {
  if situation.is_out_of_daylight() { return [say(:no_daylight)] }
  later = departure_otherwise(situation) else return []
  [say(:for_daylight(words.when(later)))]
}

fn reasons_for_departure() -> List<Text> {
  walk = words.duration(state.household.walk_minutes)
  reasons = [threat_to_way_out(), say(:allows_for(walk))]
  if state.cutoffs.floor is none { reasons + [say(:cut_off)] } else { reasons }
}

// What's known is still said when something else is missing.
fn known_threat() -> List<Text> {
  (place, _) = state.situation.first_known_cut(state.cutoffs) else return []
  [threat_to(place)]
}

fn threat_to_way_out() -> Text {
  threat_to(state.cutoffs.weakest_place(way_out) else panic("the way out isn't threatened"))
}

fn threat_to(place: Place) -> Text { say(:could_flood(place, flooding_of(place, state.cutoffs))) }

fn flooding_of(place: Place, times: Cutoffs) -> Text {
  words.when(times.of_place(place) else panic("the place isn't threatened"))
}

// The advice itself, which stays at the top of every screen.
import icons { Icon }
import messages
import ../clock
import ../rules/advice { Advice, advice_for }
import ../rules/forecast { minutes_a_day }
import ../rules/plan { Plan }
import ../rules/recall { Recall, recalls }
import ../rules/situation { Situation }
import ../state
import ../words
import ./advice_words { explanation, headline, reminders, water_warning }

table Say                          | text: Literal? {
  time_left(duration: Text)        | `{duration} from now`
  after_dark                       | `It will be dark at the time to leave, so go in daylight if you can.`
  keep_to_daylight                 | `Turn on “Keep to daylight”`
  warn(crew: Text, name: Text)     | `Warn {crew} ({name}).`
  first(name: Text)                | `Next task: {name}.`
  first_at(name: Text, when: Text) | `Next task: {name}, at {when}.`
  left_out(count: Int)             | `{count, plural, one {There's no safe time for # task.} other {There's no safe time for # tasks.}}`
  is_old                           | `This forecast is more than a day old. Get a newer one if you can.`
  really(advice: Text)             | `Going by the real forecast: {advice}`
}

Say is translated

// A tone's name is its class.
table Tone | sign: icons.Drawing {
  urgent   | icons.siren
  soon     | icons.footprints
  calm     | icons.house
  unsure   | icons.circle_question_mark
}

table tone_of(advice: Advice) -> Tone {
  :leave_now(:no_safe_time(_)) => :unsure
  :running_out or :run_out     => :unsure
  :leave_now(_)                => :urgent
  :leave_by(_)                 => :soon
  :stay                        => :calm
}

pub view Banner() {
  live advice = state.advice
  live tone = tone_of(@advice)
  live sentences = explanation(state.situation, @advice, state.cutoffs, () => state.load)
    + warning_with_order()
    + reminders(state.situation, @advice)

  <section class="banner {@tone.name}">
    <div class="sign"><Icon name={@tone.sign}/></div>
    <div role="status" tabindex="-1">
      <h2>{headline(@advice)}</h2>
      <p class="why">{@sentences.join(" ")}</p>
      for recall in state.recalls key recall.errand.chore.id { <RecallNote recall={recall}/> }
      <p class="notes">
        if state.plan is some(plan) { <FirstStep plan={plan}/> }
        if not state.situation.keeps_to_daylight() { <DarkNote/> }
      </p>
      if should_say_forecast_is_old(state.situation, @advice) {
        <p class="caution">{say(:is_old)}</p>
      }
    </div>
    if @advice is :leave_by(time) {
      <p class="countdown">{say(:time_left(words.duration(time - clock.plan_start)))}</p>
    }
  </section>
}

// A trial may be left on and forgotten, so this stays in sight beside it.
pub view RealAdvice(situation: Situation) {
  live advice = advice_for(situation)

  <p class="real">{say(:really(headline(@advice)))}</p>
  for sentence in water_warning(situation) + reminders(situation, @advice) {
    <p class="needed">{sentence}</p>
  }
  for recall in recalls(situation) key recall.errand.chore.id { <RecallNote recall={recall}/> }
}

view RecallNote(recall: Recall) {
  <p class="overtaken">
    <strong>{say(:warn(words.names(recall.errand.crew), recall.errand.chore.name))}</strong>
    " {words.warning(recall.warning, words.when)} {words.when_back()}"
  </p>
}

view DarkNote() {
  if state.advice is :leave_by(time) and clock.is_night(state.household.daylight, time) {
    <span class="darkness">{say(:after_dark)}</span>
    <button type="button" class="small" on.click={state.keep_to_daylight(true)}>
      {say(:keep_to_daylight)}
    </button>
  }
}

view FirstStep(plan: Plan) {
  if plan.schedule.in_order().first() is some(slot) {
    if state.situation.keeps_to_daylight() and slot.start > clock.plan_start {
      <strong>{say(:first_at(slot.chore.name, words.when(slot.start)))}</strong>
    } else {
      <strong>{say(:first(slot.chore.name))}</strong>
    }
  }
  if not plan.left_out.is_empty() { <strong>{say(:left_out(plan.left_out.size))}</strong> }
}

// An order is acted on, so what's said with it never goes by made-up levels.
fn warning_with_order() -> List<Text> {
  if not state.is_ordered { return [] }
  water_warning(state.situation_under(state.entered else return []))
}

// An order doesn't rest on the forecast, and one that's at its end asks for a new one already.
fn should_say_forecast_is_old(situation: Situation, advice: Advice) -> Bool {
  is_old = situation.plan_start() > situation.forecast.start + minutes_a_day
  is_old and advice is not :leave_now(:ordered) | :running_out | :run_out
}

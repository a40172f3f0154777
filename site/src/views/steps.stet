// The rows of the plan, one for each chore.
import icons { Icon }
import messages
import ../clock
import ../rules/chore { Chore }
import ../rules/household { Errand }
import ../rules/memory { Place, ground_of }
import ../rules/plan { needs_light }
import ../rules/recall { warning_for }
import ../rules/schedule { Slot }
import ../state
import ../words
import ./field_note { FieldNote }
import ./kind_icon { KindIcon }
import ./step_number { StepNumber }
import ./trip_note { TripNote }

table Say                                | text: Literal? {
  span(from: Text, to: Text)             | `{from} to {to}`
  before_water(place: Place, when: Text) | `Finish before the {place, select, field {field} path {path} yard {yard} other {floor}} could go under, at {when}.`
  before_leaving                         | `Finish before you leave.`
  start                                  | `Start`
  start_chore(name: Text)                | `Start: {name}`
  done                                   | `Done`
  chore_done(name: Text)                 | `Done: {name}`
  stop                                   | `Stop`
  stop_chore(name: Text)                 | `Stop: {name}`
  undo                                   | `Not done`
  undo_chore(name: Text)                 | `Not done: {name}`
  under_way(since: Text)                 | `Under way since {since}`
  too_few(hands: Int)                    | `{hands, plural, one {It needs a helper, and you have none.} other {It needs # helpers, and you have fewer.}}`
  no_memory                              | `Nothing is remembered of the field, so there's no safe time to go there.`
  too_late                               | `Its route may be under water already. Don't go.`
  only_in_dark                           | `It fits only in the dark.`
  lost_to_daylight                       | `Keeping to daylight leaves no time for it.`
  no_time(duration: Text, when: Text)    | `It takes {duration}, and no time was found for that before {when}.`
}

Say is translated

view Row(chore: Chore, children: view(), buttons: view()) {
  <li class="step">
    <StepNumber chore={chore}/>
    <KindIcon kind={chore.kind}/>
    <div class="details">
      <strong>{chore.name}</strong>
      children()
      <TripNote chore={chore}/>
      <FieldNote chore={chore}/>
    </div>
    <div class="buttons">buttons()</div>
  </li>
}

// Every row has the same buttons, so `label` tells a screen reader which chore this one is for.
view StepButton(label: Str, children: view(), ...button) {
  <button type="button" class="small" aria-label={label} ...>children()</button>
}

view DoneButton(chore: Chore) {
  <StepButton label={say(:chore_done(chore.name))} on.click={state.set_done(chore.id, true)}>
    <Icon name={icons.check}/>
    {say(:done)}
  </StepButton>
}

view YardNote(chore: Chore) {
  if state.cutoffs.catches_up_with(chore.route) is some(time) {
    <span class="step-note">{words.yard_floods(words.when(time))}</span>
  }
}

pub view PlannedStep(slot: Slot) {
  live chore = slot.chore
  live crew = state.household.helpers_at(slot.crew)

  <Row chore={@chore}>
    <span class="who">"{span_of(slot)} · {words.names(@crew)}"</span>
    <small>{deadline_note(@chore)}</small>
    if needs_light(state.situation, slot) {
      <span class="step-note in-the-dark">{words.in_the_dark()}</span>
    }
    <YardNote chore={@chore}/>
    view buttons() {
      // In the last minutes of a task, its crew is planned for but isn't back yet.
      if slot.start == clock.plan_start and @crew.all(helper => helper.duty is none) {
        <StepButton
          class="primary"
          label={say(:start_chore(@chore.name))}
          on.click={state.start_chore(@chore.id, @crew.map(helper => helper.id))}
        >
          {say(:start)}
        </StepButton>
      }
      <DoneButton chore={@chore}/>
    }
  </Row>
}

pub view ErrandStep(errand: Errand) {
  live chore = errand.chore

  <Row chore={@chore}>
    <span class="who">
      "{say(:under_way(words.brief_when(errand.since)))} · {words.names(errand.crew)}"
    </span>
    if warning_for(state.situation, errand) is some(warning) {
      <span class="recall">{words.warning(warning, words.when)}</span>
      <span class="when-back">{words.when_back()}</span>
    }
    <YardNote chore={@chore}/>
    view buttons() {
      <StepButton
        class="ghost"
        label={say(:stop_chore(@chore.name))}
        on.click={state.stop_chore(@chore.id)}
      >
        {say(:stop)}
      </StepButton>
      <DoneButton chore={@chore}/>
    }
  </Row>
}

pub view LeftOutStep(chore: Chore, is_only_in_dark: Bool, is_lost_to_daylight: Bool) {
  <Row chore={chore}>
    <small>
      if is_only_in_dark {
        {say(:only_in_dark)}
      } else if is_lost_to_daylight {
        {say(:lost_to_daylight)}
      } else {
        {why_left_out(chore)}
      }
    </small>
    view buttons() {
      if is_only_in_dark {
        <StepButton
          label={words.chore_can_be_dark(chore.name)}
          on.click={state.allow_dark(chore.id, true)}
        >
          <Icon name={icons.moon}/>
          {words.can_be_dark()}
        </StepButton>
      }
      <DoneButton chore={chore}/>
    }
  </Row>
}

pub view PlainStep(chore: Chore) {
  <Row chore={chore}>
    if chore.is_done { <YardNote chore={chore}/> }
    if state.load.along.has(chore) and state.cutoffs.of_field_on(chore.route) is some(time) {
      <span class="step-note">{words.field_floods(words.when(time))}</span>
    }
    view buttons() {
      if chore.is_done {
        <StepButton
          class="ghost"
          label={say(:undo_chore(chore.name))}
          on.click={state.set_done(chore.id, false)}
        >
          {say(:undo)}
        </StepButton>
      } else {
        <DoneButton chore={chore}/>
      }
    }
  </Row>
}

// A trip that waits for dawn may not start for a day or more, so then its start gives the day too.
fn span_of(slot: Slot) -> Text {
  may_wait = state.situation.keeps_to_daylight()
  from = if may_wait { words.brief_when(slot.start) } else { words.time(slot.start) }
  say(:span(from, words.brief_when(slot.end())))
}

fn deadline_note(chore: Chore) -> Text {
  deadline = state.cutoffs.deadline(chore.route)
  match (state.cutoffs.weakest_place(chore.route), state.cutoffs.of_route(chore.route)) {
    (some(place), some(cut)) if deadline == cut => say(:before_water(place, words.when(cut)))
    else => say(:before_leaving)
  }
}

fn why_left_out(chore: Chore) -> Text {
  deadline = state.cutoffs.deadline(chore.route) else return ""
  is_unknown =
    chore.route.places.any(place => ground_of(state.household.memories, place).basis == :no_memory)
  if is_unknown { return say(:no_memory) }
  if deadline <= clock.plan_start { return say(:too_late) }
  if chore.hands > state.situation.helpers_to_count_on() { return say(:too_few(chore.hands)) }
  say(:no_time(words.duration(chore.minutes), words.when(deadline)))
}

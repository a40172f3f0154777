// The rows of the plan, one for each chore.
import icons { Icon }
import messages
import ../clock
import ../rules/chore { Chore }
import ../rules/household { Errand }
import ../rules/schedule { Slot }
import ../state
import ../words
import ./kind_icon { KindIcon }
import ./notes { Listing, Notes }
import ./step_number { StepNumber }

table Say                    | text: Literal? {
  span(from: Text, to: Text) | `{from} to {to}`
  start                      | `Start`
  start_chore(name: Text)    | `Start: {name}`
  done                       | `Done`
  chore_done(name: Text)     | `Done: {name}`
  stop                       | `Stop`
  stop_chore(name: Text)     | `Stop: {name}`
  undo                       | `Not done`
  undo_chore(name: Text)     | `Not done: {name}`
  under_way(since: Text)     | `Under way since {since}`
}

Say is translated

view Row(chore: Chore, listing: Listing, who: Str? = none, buttons: view()) {
  <li class="step">
    <StepNumber chore={chore}/>
    <KindIcon kind={chore.kind}/>
    <div class="details">
      <strong>{chore.name}</strong>
      if who is some(text) { <span class="who">{text}</span> }
      <Notes chore={chore} listing={listing}/>
    </div>
    <div class="buttons">buttons()</div>
  </li>
}

// Every row has the same buttons, so `label` tells a screen reader which chore this one is for.
view StepButton(label: Str, children: view(), ...button) {
  <button type="button" class="small" aria-label={label} ...>children()</button>
}

view DoneButton(chore: Chore) {
  <StepButton label={say(:chore_done(chore.name))} on.click={state.set_done(chore.id, true)}>
    <Icon name={icons.check}/>
    {say(:done)}
  </StepButton>
}

pub view PlannedStep(slot: Slot) {
  live chore = slot.chore
  live crew = state.household.helpers_at(slot.crew)

  <Row chore={@chore} listing={:planned(slot)} who="{span_of(slot)} · {words.names(@crew)}">
    view buttons() {
      // In the last minutes of a task, its crew is planned for but isn't back yet.
      if slot.start == clock.plan_start and @crew.all(helper => helper.duty is none) {
        <StepButton
          class="primary"
          label={say(:start_chore(@chore.name))}
          on.click={state.start_chore(@chore.id, @crew.map(helper => helper.id))}
        >
          {say(:start)}
        </StepButton>
      }
      <DoneButton chore={@chore}/>
    }
  </Row>
}

pub view ErrandStep(errand: Errand) {
  live chore = errand.chore
  live since = say(:under_way(words.brief_when(errand.since)))

  <Row chore={@chore} listing={:under_way} who="{@since} · {words.names(errand.crew)}">
    view buttons() {
      <StepButton
        class="ghost"
        label={say(:stop_chore(@chore.name))}
        on.click={state.stop_chore(@chore.id)}
      >
        {say(:stop)}
      </StepButton>
      <DoneButton chore={@chore}/>
    }
  </Row>
}

pub view LeftOutStep(chore: Chore, is_only_in_dark: Bool) {
  <Row chore={chore} listing={:left_out}>
    view buttons() {
      if is_only_in_dark {
        <StepButton
          label={words.chore_can_be_dark(chore.name)}
          on.click={state.allow_dark(chore.id, true)}
        >
          <Icon name={icons.moon}/>
          {words.can_be_dark()}
        </StepButton>
      }
      <DoneButton chore={chore}/>
    }
  </Row>
}

// A task that's still to be done, but has no step of its own.
pub view WaitingStep(chore: Chore, listing: Listing) {
  <Row chore={chore} listing={listing}>
    view buttons() { <DoneButton chore={chore}/> }
  </Row>
}

pub view DoneStep(chore: Chore) {
  <Row chore={chore} listing={:done}>
    view buttons() {
      <StepButton
        class="ghost"
        label={say(:undo_chore(chore.name))}
        on.click={state.set_done(chore.id, false)}
      >
        {say(:undo)}
      </StepButton>
    }
  </Row>
}

// A trip that waits for dawn may not start for a day or more, so then its start gives the day too.
fn span_of(slot: Slot) -> Text {
  may_wait = state.situation.keeps_to_daylight()
  from = if may_wait { words.brief_when(slot.start) } else { words.time(slot.start) }
  say(:span(from, words.brief_when(slot.end())))
}

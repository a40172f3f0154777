// What to move, in what order, and who does it.
import icons { Icon }
import messages
import ../rules/chore { Chore }
import ../rules/plan { Plan }
import ../state
import ../words
import ./handout { Handout }
import ./notes { Listing }
import ./steps { DoneStep, ErrandStep, LeftOutStep, PlannedStep, WaitingStep }
import ./timeline { Timeline }

table Say                     | text: Literal? {
  title                       | `What to move first`
  hint                        | `Whatever is cut off soonest goes first. Press Start as you begin a task, so that the plan knows who is busy.`
  nothing                     | `There's nothing to start now.`
  no_plan                     | `There's no plan to follow. Go by the advice above.`
  everyone_leaves(when: Text) | `Everyone leaves for the shelter by {when}`
  under_way                   | `Under way`
  people                      | `People to take with you`
  along                       | `Take with you`
  left_out                    | `No safe time for these`
  can_wait                    | `Out of the water's reach`
  done                        | `Done`
  all_fit                     | `There's time for every waiting task that the water could reach.`
}

Say is translated

pub view PlanScreen() {
  live errands = state.situation.errands()

  if state.plan is some(plan) { <Timeline plan={plan}/> }
  <div class="sides">
    <section class="panel">
      <h2>{say(:title)}</h2>
      if not @errands.is_empty() {
        <h3>{say(:under_way)}</h3>
        <ul class="errands">
          for errand in @errands key errand.chore.id { <ErrandStep errand={errand}/> }
        </ul>
      }
      if state.plan is some(plan) {
        <Agenda plan={plan}/>
      } else {
        <p class="no-plan">{say(:no_plan)}</p>
      }
    </section>
    <div class="asides">
      if state.plan is some(plan) {
        <LeftOut plan={plan}/>
        <Handout plan={plan}/>
        <Waiting
          class="can-wait"
          listing={:can_wait}
          title={say(:can_wait)}
          chores={plan.can_wait}
        />
      } else if state.advice is :leave_now(_) {
        <Waiting
          class="people"
          listing={:people}
          title={say(:people)}
          chores={state.situation.people()}
        />
        <Waiting class="along" listing={:along} title={say(:along)} chores={state.load.along}/>
        <Waiting
          class="left-out"
          listing={:cut_off}
          title={say(:left_out)}
          chores={state.load.cut_off}
        />
      }
      <Finished/>
    </div>
  </div>
}

view Agenda(plan: Plan) {
  <p class="muted">
    {say(if plan.schedule.slots.is_empty() { :nothing } else { :hint })}
  </p>
  <ol class="agenda" tabindex="-1">
    for slot in plan.schedule.in_order() key slot.chore.id { <PlannedStep slot={slot}/> }
  </ol>
  if state.advice is :leave_by(time) {
    <p class="departure">
      <Icon name={icons.footprints}/>{say(:everyone_leaves(words.when(time)))}
    </p>
  }
  if not state.load.along.is_empty() {
    <section class="along">
      <h3>{say(:along)}</h3>
      <ul>
        for chore in state.load.along { <WaitingStep chore={chore} listing={:along}/> }
      </ul>
    </section>
  }
}

view LeftOut(plan: Plan) {
  if not plan.left_out.is_empty() {
    <section class="panel left-out">
      <h2>{say(:left_out)}</h2>
      <ul>
        for chore in plan.left_out {
          <LeftOutStep chore={chore} is_only_in_dark={plan.only_in_dark.has(chore)}/>
        }
      </ul>
    </section>
  } else if not plan.schedule.slots.is_empty() {
    <p class="alert success">{say(:all_fit)}</p>
  }
}

view Waiting(listing: Listing, title: Str, chores: [Chore], ...section) {
  if not chores.is_empty() {
    <section class="panel" ...>
      <h2>{title}</h2>
      <ul>
        for chore in chores { <WaitingStep chore={chore} listing={listing}/> }
      </ul>
    </section>
  }
}

view Finished() {
  live chores = state.household.chores.filter(chore => chore.is_done)

  if not @chores.is_empty() {
    <section class="panel finished">
      <h2>{say(:done)}</h2>
      <ul>
        for chore in @chores { <DoneStep chore={chore}/> }
      </ul>
    </section>
  }
}

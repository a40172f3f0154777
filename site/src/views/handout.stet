// Ways to get the plan to those who don't have this phone.
import icons { Icon }
import messages
import widgets/toasts
import ../clock
import ../rules/chore { Chore }
import ../rules/household { Helper }
import ../rules/plan { Plan }
import ../state
import ../words
import ./notes { message_notes }

table Say              | text: Literal? {
  title                | `Tell the others`
  hint                 | `Phones run flat in a flood. Send the plan as a text message, or put it on paper.`
  copy_plan            | `Copy as a message`
  print                | `Print`
  copied               | `Copied. Paste it into a message.`
  not_copied           | `This browser wouldn't copy it.`
  made_at(when: Text)  | `Flood plan, made at {when}`
  only_example         | `This is only an example. Don't act on it.`
  done(name: Text)     | `Done: {name}`
  left_out(name: Text) | `No safe time: {name}`
  leave_by(when: Text) | `Everyone leaves by {when}.`
  along(name: Text)    | `Take with you: {name}`
  obey_order           | `If there's an official order, leave at once.`
}

Say is translated

pub view Handout(plan: Plan) {
  <section class="panel screen-only">
    <hgroup><h2>{say(:title)}</h2><p>{say(:hint)}</p></hgroup>
    <div class="row">
      <button
        type="button"
        on.click={toasts.show(
          say(if await Clipboard.write(message(plan)) { :copied } else { :not_copied })
        )}
      >
        <Icon name={icons.message_square_text}/>
        {say(:copy_plan)}
      </button>
      <button type="button" on.click={Window.print()}>
        <Icon name={icons.printer}/>{say(:print)}
      </button>
    </div>
  </section>
}

// A message may be read on another day, so it gives dates and never says "today".
fn message(plan: Plan) -> Text {
  var lines: List<Text> = [say(:made_at(words.date_and_time(clock.this_minute)))]
  if state.is_example_family or state.source != :real { lines.push(say(:only_example)) }
  for errand in state.situation.errands() {
    lines.push(step_line(errand.since, errand.chore, errand.crew))
    lines.extend(message_notes(errand.chore, :under_way))
  }

  for slot in plan.schedule.in_order() {
    lines.push(step_line(slot.start, slot.chore, state.household.helpers_at(slot.crew)))
    lines.extend(message_notes(slot.chore, :planned(slot)))
  }

  // What's done is worth a line only if there's still something to say of it.
  for chore in state.household.chores.filter(it => it.is_done) {
    notes = message_notes(chore, :done)
    if not notes.is_empty() { lines.extend([say(:done(chore.name))] + notes) }
  }

  for chore in plan.left_out {
    lines.push(say(:left_out(chore.name)))
    lines.extend(message_notes(chore, :left_out))
  }

  if state.advice is :leave_by(time) { lines.push(say(:leave_by(words.date_and_time(time)))) }
  for chore in state.load.along {
    lines.push(say(:along(chore.name)))
    lines.extend(message_notes(chore, :along))
  }

  lines.push(say(:obey_order))
  lines.join("\n")
}

fn step_line(start: Int, chore: Chore, crew: [Helper]) -> Text {
  "{words.date_and_time(start)}: {chore.name} ({words.names(crew)})"
}

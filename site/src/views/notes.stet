// The notes under a task, on the screen and in the copied message.
import messages
import ../clock
import ../rules/chore { Chore }
import ../rules/memory { Place, ground_of }
import ../rules/plan { needs_light }
import ../rules/recall { Warning }
import ../rules/schedule { Slot }
import ../state
import ../words

// Where a task is shown, and the notes that it may have there, in order. `wording` says when each
// one applies. With "Leave now", `people` and `cut_off` take the place of a plan. The last two rows
// are under Family.
pub table Listing     | on_screen: List<Note>                     | in_message: List<Note> {
  under_way           | [:recall, :when_back, :yard, :short_trip] | [:recall, :yard]
  planned(slot: Slot) | [:deadline, :dark, :yard, :short_trip, :not_along] | [:dark, :yard]
  along               | [:field]                                  | [:field]
  left_out            | [:why_left_out, :not_along]               | []
  can_wait            | [:short_trip]                             | []
  done                | [:yard, :short_trip]                      | [:yard]
  people              | [:short_trip]                             | []
  cut_off             | [:not_along]                              | []
  under_its_name      | [:short_trip]                             | []
  under_its_tick      | [:not_along]                              | []
}

type Note =
  | deadline      // What a planned task has to finish before.
  | why_left_out  // Why no time was found for it.
  | recall        // The warning for a crew that's out.
  | when_back     // What to press once that crew is back.
  | dark          // To take a light.
  | yard          // When the yard that it's moved to could go under.
  | field         // When the field that it's in could go under.
  | short_trip    // That a person's trip is shorter than the walk there and back.
  | not_along     // Why it doesn't go with the family, though it's ticked.

table Say                                | text: Literal? {
  before_water(place: Place, when: Text) | `Finish before the {place, select, field {field} path {path} yard {yard} other {floor}} could go under, at {when}.`
  before_leaving                         | `Finish before you leave.`
  only_in_dark                           | `It fits only in the dark.`
  lost_to_daylight                       | `Keeping to daylight leaves no time for it.`
  no_memory                              | `Nothing is remembered of the field, so there's no safe time to go there.`
  too_late                               | `Its route may be under water already. Don't go.`
  too_few(hands: Int)                    | `{hands, plural, one {It needs a helper, and you have none.} other {It needs # helpers, and you have fewer.}}`
  no_time(duration: Text, when: Text)    | `It takes {duration}, and no time was found for that before {when}.`
  in_the_dark                            | `Some or all of this trip is in the dark. Take a light.`
  yard_floods(when: Text)                | `The yard could go under from {when}. Put this up high, or take it along.`
  field_floods(when: Text)               | `The field could go under from {when}.`
  short_trip(walk: Text)                 | `This trip is shorter than the {walk} walk there and back.`
  cut_off                                | `The field could go under before you reach the shelter, so this can't go with you.`
  no_spare_hour                          | `The field could go under less than an hour after you reach the shelter, so this can't go with you.`
}

Say is translated

pub view Notes(chore: Chore, listing: Listing) {
  for note in listing.on_screen {
    text = wording(note, chore, listing, words.when) else continue
    match note {
      :deadline | :why_left_out => <small>{text}</small>
      :recall => <span class="recall">{text}</span>
      :when_back => <span class="when-back">{text}</span>
      :dark => <span class="step-note in-the-dark">{text}</span>
      :not_along => <span class="step-note cut-off">{text}</span>
      :yard | :field | :short_trip => <span class="step-note">{text}</span>
    }
  }
}

pub fn message_notes(chore: Chore, listing: Listing) -> List<Text> {
  listing.in_message.filter_map(note => wording(note, chore, listing, words.date_and_time))
}

// What a note says of this task, or none if it doesn't apply.
fn wording(note: Note, chore: Chore, listing: Listing, write_time: fn(Int) -> Text) -> Text? {
  match note {
    :deadline => say(deadline_of(chore, write_time))
    :why_left_out => say(try why_left_out(chore, write_time))
    :recall => words.warning(try warning_about(chore), write_time)
    :when_back => warning_about(chore).map(_ => words.when_back())
    :dark => {
      is_dark = listing is :planned(slot) and needs_light(state.situation, slot)
      if is_dark { say(:in_the_dark) } else { none }
    }
    :yard => say(:yard_floods(write_time(try state.cutoffs.catches_up_with(chore.route))))
    :field => say(:field_floods(write_time(try state.cutoffs.of_field_on(chore.route))))
    :short_trip => {
      if not state.household.is_short_trip(chore) { return none }
      say(:short_trip(words.duration(state.household.walk_both_ways())))
    }
    :not_along => {
      if not state.load.cut_off.has(chore) { return none }
      say(if state.load.lacks_only_spare_hour { :no_spare_hour } else { :cut_off })
    }
  }
}

fn deadline_of(chore: Chore, write_time: fn(Int) -> Text) -> Say {
  deadline = state.cutoffs.deadline(chore.route)
  match (state.cutoffs.weakest_place(chore.route), state.cutoffs.of_route(chore.route)) {
    (some(place), some(cut)) if deadline == cut => :before_water(place, write_time(cut))
    else => :before_leaving
  }
}

fn why_left_out(chore: Chore, write_time: fn(Int) -> Text) -> Say? {
  if state.plan is some(plan) and plan.only_in_dark.has(chore) { return :only_in_dark }
  if state.lost_to_daylight.has(chore) { return :lost_to_daylight }
  deadline = try state.cutoffs.deadline(chore.route)
  is_unknown =
    chore.route.places.any(place => ground_of(state.household.memories, place).basis == :no_memory)
  if is_unknown { return :no_memory }
  if deadline <= clock.plan_start { return :too_late }
  if chore.hands > state.situation.helpers_to_count_on() { return :too_few(chore.hands) }
  :no_time(words.duration(chore.minutes), write_time(deadline))
}

fn warning_about(chore: Chore) -> Warning? {
  state.recalls.first_where(recall => recall.errand.chore == chore)?.warning
}

// Everything that the page saves, and what the rules make of it.
import json { Json }
import storage
import extra/sortable
import ./clock
import ./rules/advice { advice_for }
import ./rules/along { load_for }
import ./rules/chore { Chore }
import ./rules/daylight { Dawn, Dusk }
import ./rules/forecast { Forecast, Level, horizon }
import ./rules/gauge { Flood }
import ./rules/household { Household, Walk }
import ./rules/memory { Mark, Place }
import ./rules/plan { plan_for }
import ./rules/progress
import ./rules/recall
import ./rules/sample { Scenario }
import ./rules/situation { Situation }
import ./words

data Saved is Json {
  household: Household,
  forecast: Forecast,
  entered: Forecast?,  // This is the last real forecast, which trying others leaves alone.
  is_ordered: Bool,
  is_example_family: Bool,
}

// Where the levels that are shown came from.
pub type Source = real | trial(real: Forecast) | example

const storage_key = "flood-adviser"

var first_visit = example()

// Phones run flat in a flood, and only the area :unsent keeps the last minute's saves when one
// does. Earlier versions saved in :local, which stands in until the first change.
live earlier = storage.slot(storage_key, @first_visit)
live store = storage.slot(storage_key, @earlier.value, area: :unsent)

pub live household = @store.value.household
pub live forecast = @store.value.forecast
pub live entered = @store.value.entered

pub live source: Source = match @entered {
  some(real) => if real == @forecast { :real } else { :trial(real) }
  none => :example
}

pub live is_ordered = @store.value.is_ordered
pub live is_example_family = @store.value.is_example_family
pub live has_changed_example = @household != @first_visit.household
pub live is_unreadable = @store.is_unreadable or (@store.found is none and @earlier.is_unreadable)

// A forecast that has begun ends within its horizon from now.
live nights = clock.nights(@household.daylight, clock.plan_start, clock.plan_start + horizon)

pub fn situation_under(outlook: Forecast) -> Situation {
  Situation(@household, outlook, clock.this_minute, @is_ordered, @nights)
}

pub live situation = situation_under(@forecast)
pub live cutoffs = @situation.cutoffs()
pub live advice = advice_for(@situation)
pub live plan = plan_for(@situation)
pub live load = load_for(@situation)
pub live recalls = recall.recalls(@situation)
pub live lost_to_daylight = @plan.map(it => plan.lost_to_daylight(@situation, it)) else []

// The tasks that are under way and then those that are planned, as the Plan screen lists them.
pub live steps = if @plan is some(plan) {
  @situation.errands().map(errand => errand.chore)
    + plan.schedule.in_order().map(slot => slot.chore)
} else {
  []
}

fn example() -> Saved {
  Saved {
    household: sample.family(words.example_helpers(), words.usual_chore),
    forecast: Scenario.big.forecast(clock.last_quarter_hour()),
    entered: none,
    is_ordered: false,
    is_example_family: true,
  }
}

pub fn set_ordered(is_ordered: Bool) { @store.change(saved => saved.is_ordered = is_ordered) }

// Once there's a real forecast, a trial leaves the ticks alone.
pub fn try_forecast(forecast: Forecast) {
  @store.change(saved => {
    if saved.entered is none {
      progress.carry_over(edit saved.household, saved.forecast, forecast)
    }

    saved.forecast = forecast
  })
}

// Ticks that were made before the first real forecast were only practice.
pub fn enter_forecast(forecast: Forecast) {
  @store.change(saved => {
    progress.carry_over(edit saved.household, saved.entered, forecast)
    saved.forecast = forecast
    saved.entered = forecast
  })
}

pub fn set_level(day: Int, level: Level) {
  @store.change(saved => saved.forecast.levels[day] = level)
}

pub fn remember(flood: Flood, place: Place, answer: Mark?) {
  @store.change(saved => saved.household.remember(flood, place, answer))
}

pub fn start_chore(id: Int, crew: [Int]) {
  since = clock.plan_start
  @store.change(saved => saved.household.start(id, crew, since))
}

pub fn stop_chore(id: Int) { @store.change(saved => saved.household.stop(id)) }

pub fn set_done(id: Int, is_done: Bool) {
  @store.change(saved => saved.household.set_done(id, is_done))
}

pub fn add_helper(name: Str) { @store.change(saved => saved.household.add_helper(name)) }

pub fn remove_helper(id: Int) { @store.change(saved => saved.household.remove_helper(id)) }

pub fn set_walk(minutes: Walk) {
  @store.change(saved => saved.household.walk_minutes = minutes)
}

pub fn keep_to_daylight(is_kept: Bool) {
  @store.change(saved => saved.household.daylight.is_kept = is_kept)
}

pub fn set_dawn(dawn: Dawn) { @store.change(saved => saved.household.daylight.dawn = dawn) }

pub fn set_dusk(dusk: Dusk) { @store.change(saved => saved.household.daylight.dusk = dusk) }

pub fn save_chore(chore: Chore) { @store.change(saved => saved.household.save_chore(chore)) }

pub fn allow_dark(id: Int, can_be_dark: Bool) {
  @store.change(saved => saved.household.allow_dark(id, can_be_dark))
}

pub fn set_goes_with_us(id: Int, goes_with_us: Bool) {
  @store.change(saved => saved.household.set_goes_with_us(id, goes_with_us))
}

pub fn remove_chore(id: Int) { @store.change(saved => saved.household.remove_chore(id)) }

pub fn move_chore(move: sortable.Move<Int>) {
  @store.change(saved => move.apply(edit saved.household.chores, chore => chore.id))
}

// An order and a forecast are facts about the river, so they outlast a change of family.
pub fn start_own_family() {
  var blank = Household {}
  blank.add_helper(words.me())
  replace_household(blank, is_example: false)
}

pub fn show_example() { replace_household(example().household, is_example: true) }

fn replace_household(household: Household, is_example: Bool) {
  @store.change(saved => {
    saved.household = household
    saved.is_example_family = is_example
  })

  _ = Storage.set(:local, storage_key, none)
}

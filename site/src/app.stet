import icons { Icon }
import locale
import messages
import site
import widgets/dialog
import widgets/tabs
import widgets/toasts
import widgets/tooltips
import ./clock
import ./state
import ./views/banner { Banner }
import ./views/example { EraseButton, ExampleNotice }
import ./views/family_screen { FamilyScreen }
import ./views/forecast_screen { ForecastScreen }
import ./views/memories_screen { MemoriesScreen }
import ./views/plan_screen { PlanScreen }
import ./words

// Floods take networks down, so the page keeps a copy of itself on the device.
const config = site.Config {
  base: "./",
  offline: site.Offline { routes: ["", "index.html", "index.bn.html"], files: ["icon.svg"] },
}

type Screen = forecast | plan | memories | family

table Say                | text: Literal? {
  title                  | `What the Forecast Means Here`
  order                  | `We've been ordered to evacuate`
  screens                | `Screens`
  screen(screen: Screen) | `{screen, select, forecast {Forecast} plan {Plan} memories {Memories} other {Family}}`
  printed_at(when: Text) | `Printed at {when}`
  disclaimer             | `The gauge records are samples, and this is not an official warning. Always follow official advice, and leave sooner if the water rises faster than this says. Your answers stay on this device.`
}

Say is translated

var screen = Screen.forecast

table icon_of(screen: Screen) -> icons.Drawing {
  :forecast => icons.cloud_rain
  :plan     => icons.list_checks
  :memories => icons.ruler
  :family   => icons.users
}

view Page() {
  <div class="page">
    <header class="masthead">
      <h1><Icon name={icons.waves}/>{say(:title)}</h1>
      // A plain file host goes by the file's name, and `stet run` by the query.
      if locale.language().starts_with("bn") {
        <a href="index.html?lang=en" lang="en"><Icon name={icons.languages}/>"English"</a>
      } else {
        <a href="index.bn.html?lang=bn" lang="bn"><Icon name={icons.languages}/>"বাংলা"</a>
      }
      <label class="order">
        <input
          type="checkbox"
          role="switch"
          checked={state.is_ordered}
          on.change={state.set_ordered(checked)}
        />
        {say(:order)}
      </label>
    </header>
    <main>
      <ExampleNotice on.start={@screen = :memories}/>
      <p class="print-only">{say(:printed_at(words.date_and_time(clock.this_minute)))}</p>
      <Banner/>
      <tabs.Tabs
        id="screens"
        aria-label={say(:screens)}
        items={Screen.all}
        selected={@screen}
        on.select={@screen = value}
      >
        view label(item) {
          <Icon name={icon_of(item)}/>
          {say(:screen(item))}
        }
      </tabs.Tabs>
      <tabs.Panel id="screens">
        match @screen {
          :forecast => <ForecastScreen/>
          :plan => <PlanScreen/>
          :memories => <MemoriesScreen/>
          :family => <FamilyScreen/>
        }
      </tabs.Panel>
    </main>
    <footer class="small-print"><p>{say(:disclaimer)}</p><EraseButton/></footer>
    <dialog.ConfirmDialog/>
    <toasts.ToastList/>
    <tooltips.Tooltips/>
  </div>
}

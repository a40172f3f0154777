import icons { Icon }
import messages
import ./state
import ./views/banner { Banner }
import ./views/forecast_screen { ForecastScreen }

table Say    | text: Literal? {
  title      | `What the Forecast Means Here`
  order      | `We've been ordered to evacuate`
  disclaimer | `The gauge records are samples, and this is not an official warning. Always follow official advice, and leave sooner if the water rises faster than this says. Your answers stay on this device.`
}

Say is translated

view Page() {
  <div class="page">
    <header class="masthead">
      <h1><Icon name={icons.waves}/>{say(:title)}</h1>
      <label class="order">
        <input
          type="checkbox"
          role="switch"
          checked={state.is_ordered}
          on.change={state.set_ordered(checked)}
        />
        {say(:order)}
      </label>
    </header>
    <main>
      <Banner/>
      <ForecastScreen/>
    </main>
    <footer class="small-print"><p>{say(:disclaimer)}</p></footer>
  </div>
}

import site
import widgets/toasts

import ./decision { Decision }
import ./desk
import ./drawing { Patterns }
import ./earlier_table { EarlierTable }
import ./examples { Example }
import ./forecast_table { ForecastTable }
import ./number { watch_presses }
import ./plate { Plate }
import ./problem { Problem }
import ./rate_table { RateTable }
import ./solution { CoolSize, Doubts, MicrometerGrowth, PartGrowth }
import ./units { Units }
import ./waiting { Waiting }

// This lets the built page be served from any folder.
const config = site.Config { base: "./" }

view Page() {
  <main class="book light" on.mount={watch_presses()} on.keydown.escape={desk.cancel_drag()}>
    <RunningHead/>
    <header class="title">
      <h1>"Measuring a Warm Part"</h1>
      <p>"Being a worked example, in which the numbers are your own."</p>
      <Examples/>
    </header>
    <Plate sheet={desk.sheet}/>
    <article>
      <Problem/>
      if not desk.sheet.job.earlier.is_empty() { <EarlierTable sheet={desk.sheet}/> }
      <PartGrowth sheet={desk.sheet}/>
      <MicrometerGrowth sheet={desk.sheet}/>
      <CoolSize sheet={desk.sheet}/>
      <Doubts sheet={desk.sheet}/>
      <Decision sheet={desk.sheet}/>
      <Waiting sheet={desk.sheet}/>
      <ForecastTable sheet={desk.sheet}/>
      <RateTable sheet={desk.sheet}/>
      <footer>
        "The working supposes a part that is evenly warm and free to expand, a micrometer that reads "
        "true at {desk.sheet.amount(:temperature, 0)}, and a tool that takes just what is dialed. "
        "The band is only as honest as each “give or take”. A number that was entered in other "
        "units is shown rounded, but kept exactly."
      </footer>
    </article>
    <Patterns/>
    <toasts.ToastList/>
  </main>
}

table name_of(units: Units) -> Str {
  :metric   => "Millimeters"
  :imperial => "Inches"
}

view RunningHead() {
  <div class="running-head">
    <span class="series">"Arithmetic for the Toolroom"</span>
    <div>
      <button class="plain" disabled={not desk.can_undo} on.click={desk.undo()}>"Undo"</button>
      <button class="plain" disabled={not desk.can_redo} on.click={desk.redo()}>"Redo"</button>
    </div>
    <div role="group" aria-label="Units">
      for units in Units.all {
        <button
          class="plain"
          aria-pressed={desk.sheet.units == units}
          on.click={desk.switch_to(units)}
        >
          {name_of(units)}
        </button>
      }
    </div>
  </div>
}

view Examples() {
  <nav class="examples" aria-label="Examples">
    <h2>"Examples"</h2>
    for example in Example.all {
      <button
        class="plain"
        aria-pressed={desk.sheet.job == example.in_place_of(desk.sheet).job}
        on.click={desk.open(example)}
      >
        {example.title}
      </button>
    }
  </nav>
}

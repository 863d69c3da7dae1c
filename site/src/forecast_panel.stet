// The forecast under the shutters. Its lines are the same whatever they say, so nothing shifts.
import icons { Icon }
import storage
import ./bench
import ./forecast { Prospect, Range }
import ./glass { Hue }
import ./session { may_have_slept }

// The scale has a cell for each reading, from 0 to 12.
const cell_width = 100.0 / 13.0

// This has a slot of its own, since it's no part of any game.
live folded = storage.slot("replaced-panes-forecast-folded", false)
live is_unfolded = not @folded.value

task look_again {
  loop {
    await may_have_slept()
    @folded.read_again()
  }
}

pub view ForecastPanel() {
  <section class="forecast" aria-label="The forecast">
    <header>
      <button class="plain" aria-expanded={@is_unfolded} on.click={@folded.set(@is_unfolded)}>
        <Icon name={if @is_unfolded { icons.chevron_down } else { icons.chevron_right }}/>
        "Forecast"
      </button>
      if @is_unfolded {
        <p class="sure-count" role="status">
          "{bench.forecast.sure_count()} of {bench.forecast.prospects.size} pairs sure"
        </p>
      }
    </header>
    if not @is_unfolded { return }
    if bench.evidence.has_lamp_left {
      <Ranges ranges={bench.forecast.ranges} ring={bench.evidence.rings[0]}/>
      <p class="hint" id="prospects">
        "These are worked out, not measured. Would this lamp and any lit ones part each pair?"
      </p>
    } else {
      <p class="hint" id="prospects">"No lamp is left. Do the lit ones part each pair?"</p>
    }
    <Prospects prospects={bench.forecast.prospects}/>
  </section>
}

view Ranges(ranges: [Range], ring: Hue) {
  <div class="scale">
    <span id="ranges">"{ring.label} ring could read"</span>
    <span class="ticks" aria-hidden="true">
      for reading in 0..=12 by 3 {
        <span style.left="{F64(reading) * cell_width}%">"{reading}"</span>
      }
    </span>
  </div>
  <ul class="ranges" aria-labelledby="ranges">
    for workshop, range in ranges key workshop {
      <li>
        <span>{bench.commission.name_of(workshop)}</span>
        <span class="sr-only">", could read "</span>
        <i>{range.label()}</i>
        <span class="track" aria-hidden="true">
          <span
            style.left="{F64(range.low) * cell_width}%"
            style.width="{F64(range.high - range.low + 1) * cell_width}%"
          ></span>
        </span>
      </li>
    }
  </ul>
}

view Prospects(prospects: [Prospect]) {
  <ul class="prospects" aria-labelledby="prospects">
    for i, prospect in prospects key i {
      <li class={prospect.standing.name}>
        <span>{bench.commission.pair_name(prospect.pair)}</span>
        <span class="sr-only">": "</span>
        <i>{prospect.standing.label}</i>
      </li>
    }
  </ul>
}

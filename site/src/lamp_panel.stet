// The lantern, where the player builds a lamp by raising and lowering its bands.
import icons { Icon }
import ./bench
import ./forecast_panel { ForecastPanel }
import ./game { Refusal }
import ./light { Band, Lamp, full_level }

pub view LampPanel() {
  live is_free = bench.game.is_handed_in
  live refusal = bench.game.refusal(bench.draft)

  <section class="lantern panel" aria-label="The lantern">
    <header>
      if @is_free { <h3>"Try any lamp"</h3> } else { <h3>"Build a lamp"</h3> <LampsLeft/> }
    </header>
    <div class="shutters">
      for band in Band.all { <Shutter band={band}/> }
    </div>
    <div class="lighting">
      <p class="hint" id="lamp-hint">{hint(@refusal)}</p>
      if not @is_free {
        <button
          class="primary"
          disabled={@refusal is not none}
          aria-describedby="lamp-hint"
          on.click={light_and_look()}
        >
          "Light the lamp"
        </button>
      }
    </div>
    if @is_free { <KeyLamps/> } else { <ForecastPanel/> }
  </section>
}

// On a phone, the floor is off the top of the screen by now.
fn light_and_look() {
  bench.light_draft()
  Window.scroll_into_view("nave")
}

view KeyLamps() {
  live lamps = bench.game.puzzle.key_lamps

  <footer>
    for i, lamp in @lamps key i {
      <button on.click={bench.build(lamp)}>
        <Spectrum lamp={lamp}/>
        if @lamps.size == 1 { "Key lamp" } else { "Key lamp {i + 1}" }
      </button>
    }
  </footer>
}

fn hint(refusal: Refusal?) -> Text {
  match refusal else return "A few bands show more than many, which blur back toward daylight." {
    :handed_in =>
      "Lamps are free now, and the floor follows as you build. The key shows every workshop."
    :none_left => "That was your last lamp. You can look at each again above the window."
    :jammed => "A jammed shutter can't be moved."
    :dark => "Raise a band or two to give the lamp some light."
    :same_as_daylight => "An even mix is just daylight. Lower some bands."
    :same_as(lamp) => "This is the mix of lamp {lamp + 1}. Change a band to build another."
  }
}

view LampsLeft() {
  live left = bench.game.lamps_left()

  <p class="lamps-left" role="status">
    for i in 0..bench.game.puzzle.lamp_limit {
      <span class="flame" class.spent={i >= @left}><Icon name={icons.flame}/></span>
    }
    "{@left} left"
  </p>
}

view Shutter(band: Band) {
  live level = bench.draft.level(band)
  live is_jammed = bench.game.puzzle.lantern.jam(band) is not none

  <label class="shutter" style.color={band.swatch} class.jammed={@is_jammed}>
    <span class="slot">
      <span class="beam" style.height="{@level * 100 / full_level}%"></span>
      if @is_jammed { <Icon name={icons.lock}/> }
      <input
        type="range"
        min="0"
        max={full_level}
        aria-label={if @is_jammed { "{band.label}, jammed" } else { band.label }}
        disabled={@is_jammed}
        value={@level}
        on.input={bench.set_level(band, value)}
      />
    </span>
    <small>{band.label}</small>
  </label>
}

// A thumbnail of a lamp's bands.
pub view Spectrum(lamp: Lamp) {
  <span class="spectrum" aria-hidden="true">
    for band in Band.all {
      <span style.color={band.swatch} style.height="{lamp.level(band) * 100 / full_level}%"></span>
    }
  </span>
}

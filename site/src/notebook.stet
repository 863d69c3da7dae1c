// Every pane's patch under every lamp so far, side by side, with the light meter's readings. Each
// pane is a button, so the whole game can be played here without a pointer or an eye for color.
import ./badges { MarkIcon }
import ./bench
import ./judging { Mark }
import ./meter { Reading }
import ./patch { Patch, for_style }

pub view Notebook() {
  live per_ring = bench.commission.panes_per_ring

  <div class="notebook">
    for ring, hue in bench.commission.rings key ring {
      <div class="ring" role="group" aria-label={hue.label}>
        <div class="row-names" aria-hidden="true">
          <b>{hue.label}</b>
          for lamp in 0..bench.game.lamps.size { <span>"Lamp {lamp + 1}"</span> }
        </div>
        for pane in ring * @per_ring..(ring + 1) * @per_ring { <Entry pane={pane}/> }
      </div>
    }
  </div>
}

view Entry(pane: Int) {
  mark = bench.game.marks.get(pane) else return
  patches = bench.floors.map(floor => floor[pane])
  readings = bench.readings.map(under_lamp => under_lamp[pane])

  <button
    class="plain entry"
    class.pointed={bench.pointed == pane}
    aria-label={describe(bench.commission.pane_name(pane), readings, mark)}
    on.click={bench.toggle(pane)}
    on.pointerenter={if not event.touch { bench.point_at(pane) }}
    on.pointerleave={bench.point_at(none)}
    on.focus={bench.point_at(pane)}
    on.blur={bench.point_at(none)}
  >
    <span class="pane" style.background-color="{for_style(bench.by_day[pane])}">
      if mark is some(it) { <MarkIcon mark={it}/> }
    </span>
    for lamp, color in patches key lamp { <Patch color={color} reading={readings[lamp]}/> }
  </button>
}

fn describe(name: Str, readings: [Reading], mark: Mark?) -> Text {
  numbers = readings.map(reading => "{reading}, ").join("")
  "{name}, {if readings.is_empty() { "" } else { "reads " }}{numbers}{mark?.name else "unmarked"}"
}

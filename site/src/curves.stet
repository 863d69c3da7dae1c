// The transmission curves of each workshop's glass, which are hidden until the verdict, and what
// the meter reads for that glass.
import browser
import math { pi }
import widgets/tabs
import ./badges { MarkIcon }
import ./bench
import ./glass { Hue, original_recipe }
import ./judging { Mark }
import ./light { Band, Glass, Lamp, band_count, full_level }
import ./patch { Patch }
import ./pen { Pen, fill, fill_along, fresh_pen, sharpness, stroke, trace_circle, trace_line }
import ./puzzle { Pane }
import ./tracery { Point }

const chart_width = 300.0
const chart_height = 54.0
const band_width = chart_width / F64(band_count)

// These are the heights of 100% and 0%.
const top = 3.0
const baseline = 51.0

pub view Curves(workshop_marks: [Mark]) {
  var hue = bench.commission.rings[0]

  <div class="curves">
    <h3>"The hidden curves"</h3>
    <tabs.Tabs
      id="hues"
      aria-label="Color of glass"
      items={bench.commission.rings}
      selected={@hue}
      on.select={@hue = value}
    >
      view label(it) { {it.label} }
    </tabs.Tabs>
    <tabs.Panel id="hues">
      <p class="hint">
        "The number by each name is the meter's reading of that workshop's {@hue.name} glass, under the light that's on the floor."
      </p>
      for workshop, mark in workshop_marks key workshop {
        <Workshop workshop={workshop} mark={mark} hue={@hue}/>
      }
    </tabs.Panel>
    <p class="hint">
      "The percent of each band that gets through. The original's curve is dashed."
    </p>
  </div>
}

view Workshop(workshop: Int, mark: Mark, hue: Hue) {
  recipe = bench.game.puzzle.recipes.get(workshop) else return
  pane_count = bench.game.puzzle.panes.count(pane => pane.workshop == workshop)
  sample = Pane { hue, workshop }

  <figure>
    <figcaption>
      <MarkIcon mark={mark}/>
      <span>{bench.commission.workshops[workshop]}</span>
      <b class="sr-only">", reads "</b>
      <Patch
        color={bench.game.puzzle.patch(bench.shown_lamp, sample)}
        reading={bench.game.puzzle.reading(bench.shown_lamp, sample)}
      />
      <b class="sr-only">", "</b>
      <small>{pane_count.with_noun("pane", "panes")}</small>
    </figcaption>
    <Chart
      id={workshop}
      glass={recipe.glass(hue)}
      original={original_recipe.glass(hue)}
      lamp={bench.shown_lamp}
    />
  </figure>
}

view Chart(id: Int, glass: Glass, original: Glass, lamp: Lamp) {
  task redraw {
    restart on glass, original, lamp

    await next_draw()
    canvas = document.element("#curve-{id}").as<HTMLCanvasElement>() else return
    draw_chart(fresh_pen(canvas) else return, glass, original, lamp)
  }

  <canvas
    id="curve-{id}"
    width={chart_width * sharpness}
    height={chart_height * sharpness}
    role="img"
    aria-label={Band.all.map(band => "{band.name} {glass.passes(band)}%").join(", ")}
  ></canvas>
  <div class="percents" aria-hidden="true">
    for band in Band.all {
      <span class.changed={glass.passes(band) != original.passes(band)}>
        "{glass.passes(band)}"
      </span>
    }
  </div>
}

fn draw_chart(pen: Pen, glass: Glass, original: Glass, lamp: Lamp) {
  pen.fill_style = "#0e0c11"
  pen.fill_rect(0, 0, chart_width, chart_height)
  fill_under(pen, glass, lamp)
  pen.set_line_dash([2.5, 3.5])
  trace_line(pen, curve_of(original))
  stroke(pen, "#ffffffb0", 1.0)
  pen.set_line_dash(List<F64>())
  trace_line(pen, curve_of(glass))
  stroke(pen, "#ffffff", 1.5)
  for band in Band.all {
    trace_circle(pen, point_of(glass, band), 2.2)
    fill(pen, "#ffffff")
  }
}

// A band's color is as strong as the band is in the lamp.
fn fill_under(pen: Pen, glass: Glass, lamp: Lamp) {
  corners = [Point { x: chart_width, y: baseline }, Point { x: 0.0, y: baseline }]
  trace_line(pen, curve_of(glass) + corners)
  colors = Band.all.map(band => "{band.swatch}{(45 + 190 * lamp.level(band) / full_level).hex(2)}")
  margin = Point { x: band_width / 2.0, y: 0.0 }
  fill_along(pen, corners[1] + margin, corners[0] - margin, colors)
}

fn point_of(glass: Glass, band: Band) -> Point {
  Point {
    x: (F64(Int(band)) + 0.5) * band_width,
    y: baseline - (baseline - top) * F64(glass.passes(band)) / 100.0,
  }
}

// The curve eases from each band's point to the next, so it never overshoots either.
fn curve_of(glass: Glass) -> List<Point> {
  points = Band.all.map(band => point_of(glass, band))
  var curve: List<Point> = [Point { ..points[0], x: 0.0 }]
  for i in 1..band_count {
    (from, to) = (points[i - 1], points[i])
    for step in 0..=10 {
      share = F64(step) / 10.0
      eased = (1.0 - (share * pi).cos()) / 2.0
      curve.push(Point { x: from.x + band_width * share, y: from.y + (to.y - from.y) * eased })
    }
  }

  curve.push(Point { ..points[band_count - 1], x: chart_width })
  curve
}

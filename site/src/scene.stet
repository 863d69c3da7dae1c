// The canvas that shows the window and the floor.
import browser
import ./bench
import ./color { glow_color }
import ./painting { Picture, paint }
import ./pen { fresh_pen, sharpness }
import ./stage { Stage }

const fade_ms = 450.0

live layout = Stage.of(bench.commission)

// The floor's colors as they're drawn, which take a moment to catch up with a change of light.
var floor = bench.floor

task fade {
  restart on bench.floor

  (from, to) = (@floor, bench.floor)
  if from != to and from.size == to.size and not Window.matches_media("(prefers-reduced-motion)") {
    start = await Window.next_frame()
    loop {
      share = (await Window.next_frame() - start) / fade_ms
      if share >= 1.0 { break }
      @floor = List.filled_by(to.size, i => from[i].toward(to[i], share))
    }
  }

  @floor = to
}

live picture = Picture {
  by_day: bench.by_day,
  floor: if @floor.size == bench.floor.size { @floor } else { bench.floor },
  glow: glow_color(bench.shown_lamp),
}

pub view Scene() {
  task repaint {
    restart on @picture

    await next_draw()
    canvas = document.element("canvas#scene")
    paint(fresh_pen(canvas) else return, @layout, @picture)
  }

  <canvas
    id="scene"
    width={stage.width * sharpness}
    height={stage.height * sharpness}
    role="img"
    aria-label="The window by day, and the patches on the floor under {bench.source.label()}"
  ></canvas>
}

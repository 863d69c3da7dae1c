// The canvas that shows the window and the floor.
import browser
import ./bench
import ./color { glow_color }
import ./painting { Picture, paint }
import ./pen { fresh_pen, sharpness }
import ./stage { Stage }

live layout = Stage.of(bench.commission)

live picture = Picture {
  by_day: bench.by_day,
  floor: bench.floor,
  glow: glow_color(bench.shown_lamp),
}

pub view Scene() {
  task repaint {
    restart on @picture

    await next_draw()
    canvas = document.element("canvas#scene")
    paint(fresh_pen(canvas) else return, @layout, @picture)
  }

  <canvas
    id="scene"
    width={stage.width * sharpness}
    height={stage.height * sharpness}
    role="img"
    aria-label="A rose window, and the patches of light that it casts on the floor"
  ></canvas>
}

// Shows a picture of the church, and fades from each picture to the next. Painting is slow, so it's
// done once, under a copy of the old picture that then turns clear.
import browser
import ./painting { Picture, paint }
import ./pen { fresh_pen, sharpness }
import ./stage { Stage, height, width }

const fade_ms = 450.0

pub view Church(layout: Stage, picture: Picture, label: Str) {
  var old_opacity = 0.0

  task repaint {
    restart on layout, picture

    await next_draw()
    canvas = document.element("canvas#scene")
    old_pen = fresh_pen(document.element("canvas#old-scene")) else return
    old_pen.draw_image(canvas, 0, 0, width, height)
    paint(fresh_pen(canvas) else return, layout, picture)
    @old_opacity = if Window.matches_media("(prefers-reduced-motion)") { 0.0 } else { 1.0 }
    start = await Window.next_frame()
    while @old_opacity > 0.0 {
      now = await Window.next_frame()
      @old_opacity = max(0.0, 1.0 - (now - start) / fade_ms)
    }
  }

  <canvas
    id="scene"
    width={width * sharpness}
    height={height * sharpness}
    role="img"
    aria-label={label}
  ></canvas>
  <canvas
    id="old-scene"
    width={width * sharpness}
    height={height * sharpness}
    aria-hidden="true"
    style.opacity={@old_opacity}
  ></canvas>
}

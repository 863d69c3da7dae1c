// What the page tests share.
import test_tabs { BrowserTab, css }
import ./color { Color }
import ./commissions { Place }
import ./stage { Stage }
import ./tracery { Point }

// Turns a point of the picture into pixels of the canvas, at whatever size it's shown.
pub fn on_canvas(tab: BrowserTab, point: Point) -> Point {
  point * (tab.bounding_box(css("#scene")).width / stage.width)
}

// The color of a pane's patch, as it's drawn. The floor's joints and pits only ever darken it, so
// this takes the brightest of a few points.
pub fn patch_color(tab: BrowserTab, place: Place, pane: Int) -> Color {
  middle = on_canvas(tab, Stage.of(place.commission()).patches[pane].middle)
  samples = [-19.0, -16.0, 17.0].map(offset => {
    pixel = tab.color_at(css("#scene"), middle.x + offset, middle.y + offset / 8.0)
    Color { red: pixel.r, green: pixel.g, blue: pixel.b }
  })

  samples.max_by(color => color.red + color.green + color.blue) else panic("there are three")
}

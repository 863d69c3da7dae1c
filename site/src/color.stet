// Turns light into the color of a patch on the floor, and measures how bright that color is.
import ./light { Glass, Lamp, Light, clear_glass, light_through }

// Two colors differ clearly if their brightness is this far apart, out of 255.
pub const clear_gap = 24

// Eight broad bands make dull colors, so each is pushed this much further from gray.
const vividness = 2.4

pub type Channel = Int where 0 <= it <= 255
pub data Color { red: Channel = 0, green: Channel = 0, blue: Channel = 0 }

pub fn Color.css(self, opacity: F64 = 1.0) -> Text { "rgb({@red} {@green} {@blue} / {opacity})" }

// This is the color's luma, from 0 to 255, which is the gray that a photograph would show.
pub fn Color.brightness(self) -> Int { (299 * @red + 587 * @green + 114 * @blue) / 1000 }

// The light meter is coarse on purpose, so that only a good lamp moves it far.
pub fn Color.meter_reading(self) -> Int {
  claim 0 <= result <= 10

  @brightness() / clear_gap
}

pub fn Color.clearly_outshines(self, other: Color) -> Bool {
  claim result == (@brightness() - other.brightness() >= 24)

  // Nobody has to rely on their eyes, since the meter shows every clear difference.
  claim if result { @meter_reading() > other.meter_reading() }

  @brightness() >= other.brightness() + clear_gap
}

// The color that a lamp casts through a glass.
pub fn floor_color(lamp: Lamp, glass: Glass) -> Color {
  claim never panics

  as_seen(light_through(lamp, glass), light_through(lamp, clear_glass))
}

// The eye adjusts until the bare lamp is as bright as white. Making a color vivid leaves its
// brightness alone, and stops short of what a screen can't show.
fn as_seen(light: Light, bare_lamp: Light) -> Color {
  if strength(bare_lamp) <= 0.0 { return Color {} }
  exposure = 255.0 / strength(bare_lamp)
  gray = strength(light) * exposure
  tints = [light.red, light.green, light.blue].map(amount => F64(amount) * exposure - gray)
  var push = vividness
  for tint in tints {
    if tint > 0.0 { push = min(push, (255.0 - gray) / tint) }
    if tint < 0.0 { push = min(push, gray / -tint) }
  }

  channels = tints.map(tint => (gray + tint * push).round().to_int_clamped(0, 255))
  Color { red: channels[0], green: channels[1], blue: channels[2] }
}

fn strength(light: Light) -> F64 {
  F64(299 * light.red + 587 * light.green + 114 * light.blue) / 1000.0
}

// The color of a lamp's own glow, at the most that a screen can give.
pub fn glow_color(lamp: Lamp) -> Color {
  light = light_through(lamp, clear_glass)
  strongest = max(light.red, max(light.green, light.blue))
  if strongest <= 0 { return Color {} }
  Color {
    red: light.red * 255 / strongest,
    green: light.green * 255 / strongest,
    blue: light.blue * 255 / strongest,
  }
}

// Turns light into the color of a patch on the floor, and measures how bright that color is.
import ./light { Glass, Lamp, Light, Stir, clear_glass, light_through }

part proofs/color

// Two colors differ clearly if their brightness is this far apart, out of 255.
pub const clear_gap = 24

// Colors are worked out in exact fractions, so that the only rounding is the last one.
pub type Amount = Int where 0 <= it <= 4_800_000
data Fraction { top: Amount, bottom: Amount } where bottom > 0

// Eight broad bands make dull colors, so each is pushed this much further from gray.
const vividness = Fraction { top: 12, bottom: 5 }

pub type Channel = Int where 0 <= it <= 255
pub data Color { red: Channel = 0, green: Channel = 0, blue: Channel = 0 }

pub fn Color.css(self, opacity: F64 = 1.0) -> Text { "rgb({@red} {@green} {@blue} / {opacity})" }

// This is the color's luma, from 0 to 255, which is the gray that a photograph would show.
pub fn Color.brightness(self) -> Int {
  claim 1000 * result <= luma(@red, @green, @blue) < 1000 * (result + 1)

  // Whatever the weights are, a gray is as bright as its channels, and no color is beyond them.
  claim min(@red, min(@green, @blue)) <= result <= max(@red, max(@green, @blue))

  (299 * @red + 587 * @green + 114 * @blue) / 1000
}

// Luma as Rec. 601 defines it, in thousandths.
pub spec fn luma(red: Int, green: Int, blue: Int) -> Int { 299 * red + 587 * green + 114 * blue }

pub spec fn luma_through(lamp: Lamp, glass: Glass) -> Int {
  light = light_through(lamp, glass)
  luma(light.red, light.green, light.blue)
}

pub fn Color.clearly_outshines(self, other: Color) -> Bool {
  claim result == (@brightness() - other.brightness() >= 24)

  @brightness() >= other.brightness() + clear_gap
}

// The color that a lamp casts through a glass. The eye adjusts until the bare lamp is as bright as
// white.
pub fn floor_color(lamp: Lamp, glass: Glass) -> Color {
  spec light = light_through(lamp, glass)
  spec given = luma_through(lamp, clear_glass)
  claim never panics
  claim terminates
  claim if given == 0 { result == Color {} } else { is_picture_of(result, light, given) }

  // Its luma is the share of the lamp that gets through, out of 255, to within a half.
  claim shows_share(result, luma_through(lamp, glass), given)

  // A sense that's stirred more never gets the dimmer channel, so red light can't look green.
  claim keeps_order(result, light)

  white = strength(light_through(lamp, clear_glass))
  if white == 0 { return Color {} }
  as_seen(light_through(lamp, glass), white)
}

pub spec fn brightness_of(lamp: Lamp, glass: Glass) -> Int { floor_color(lamp, glass).brightness() }

spec fn shows_share(color: Color, passed: Int, given: Int) -> Bool {
  (luma(color.red, color.green, color.blue) * given - 255_000 * passed).abs() <= 500 * given
}

spec fn keeps_order(color: Color, light: Light) -> Bool {
  is_in_order(color.red - color.green, light.red - light.green)
    and is_in_order(color.green - color.blue, light.green - light.blue)
    and is_in_order(color.blue - color.red, light.blue - light.red)
}

spec fn is_in_order(shown: Int, real: Int) -> Bool {
  (real > 0 or shown <= 0) and (real < 0 or shown >= 0)
}

// Each channel is the light's own, pushed away from gray and rounded to the nearest of 0 to 255.
spec fn is_picture_of(color: Color, light: Light, white: Int) -> Bool {
  gray = luma(light.red, light.green, light.blue)
  any push: Fraction {
    is_right_push(push, light, white)
      and rounds_to(color.red, 255 * pushed(light.red, gray, push), white * push.bottom)
      and rounds_to(color.green, 255 * pushed(light.green, gray, push), white * push.bottom)
      and rounds_to(color.blue, 255 * pushed(light.blue, gray, push), white * push.bottom)
  }
}

// The push is 2.4, or else as near to that as it can be with every channel from black to white.
spec fn is_right_push(push: Fraction, light: Light, white: Int) -> Bool {
  gray = luma(light.red, light.green, light.blue)
  top = pushed(max(light.red, max(light.green, light.blue)), gray, push)
  low = pushed(min(light.red, min(light.green, light.blue)), gray, push)
  10 * push.top <= 24 * push.bottom
    and 0 <= low
    and top <= white * push.bottom
    and (10 * push.top == 24 * push.bottom or low == 0 or top == white * push.bottom)
}

// A channel after the push, in thousandths, and multiplied by the push's bottom.
spec fn pushed(amount: Int, gray: Int, push: Fraction) -> Int {
  gray * push.bottom + (1000 * amount - gray) * push.top
}

spec fn rounds_to(whole: Int, top: Int, bottom: Int) -> Bool {
  (2 * whole - 1) * bottom <= 2 * top < (2 * whole + 1) * bottom
}

// Making a color vivid leaves its brightness alone, and stops short of what a screen can't show.
fn as_seen(light: Light, white: Amount) -> Color {
  require white > 0 and strength(light) <= white
  claim never panics
  claim terminates
  claim is_picture_of(result, light, white)
  claim shows_share(result, luma(light.red, light.green, light.blue), white)
  claim keeps_order(result, light)

  gray = strength(light)
  push = push_for(light, white)
  Color {
    red: channel(light.red, gray, white, push),
    green: channel(light.green, gray, white, push),
    blue: channel(light.blue, gray, white, push),
  }
}

fn push_for(light: Light, white: Amount) -> Fraction {
  require strength(light) <= white
  claim never panics
  claim terminates
  claim is_right_push(result, light, white)

  gray = strength(light)
  above = 1000 * max(light.red, max(light.green, light.blue)) - gray
  below = gray - 1000 * min(light.red, min(light.green, light.blue))
  under_white = vividness.at_most(white - gray, above)
  push = under_white.at_most(gray, below)
  proof at_most_is_transitive(push, under_white, vividness.top, vividness.bottom)
  proof at_most_is_transitive(push, under_white, white - gray, above)
  push
}

// The smaller of this and top / bottom, which sets no limit if bottom is 0.
fn Fraction.at_most(self, top: Amount, bottom: Amount) -> Fraction {
  if top * @bottom < @top * bottom { Fraction { top, bottom } } else { self }
}

fn channel(amount: Stir, gray: Amount, white: Amount, push: Fraction) -> Channel {
  require white > 0
  proved require 0 <= pushed(amount, gray, push) <= white * push.bottom
  claim never panics
  claim terminates
  claim rounds_to(result, 255 * pushed(amount, gray, push), white * push.bottom)

  top = gray * push.bottom + (1000 * amount - gray) * push.top
  bottom = white * push.bottom
  (510 * top + bottom) / (2 * bottom)
}

// A light's luma, in thousandths.
pub fn strength(light: Light) -> Amount { 299 * light.red + 587 * light.green + 114 * light.blue }

// The color of a lamp's own glow, at the most that a screen can give.
pub fn glow_color(lamp: Lamp) -> Color {
  light = light_through(lamp, clear_glass)
  strongest = max(light.red, max(light.green, light.blue))
  if strongest <= 0 { return Color {} }
  Color {
    red: light.red * 255 / strongest,
    green: light.green * 255 / strongest,
    blue: light.blue * 255 / strongest,
  }
}

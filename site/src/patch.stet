// A swatch of a patch on the floor, with the meter's reading written on it.
import colors
import ./color { Channel, Color }
import ./meter { Reading }

pub view Patch(color: Color, reading: Reading) {
  <b class="patch" class.pale={is_pale(color)} style.background-color="{for_style(color)}">
    "{reading}"
  </b>
}

// Whether the reading is written in black, and not in white. Luma won't do for this, since it takes
// vivid colors for dark ones. Black and white have the same contrast at a luminance of 0.179.
fn is_pale(color: Color) -> Bool {
  0.2126 * linear(color.red) + 0.7152 * linear(color.green) + 0.0722 * linear(color.blue) > 0.179
}

fn linear(channel: Channel) -> F64 { colors.srgb_to_linear(F64(channel) / 255.0) }

pub fn for_style(color: Color) -> colors.Color {
  colors.rgb(u8(color.red), u8(color.green), u8(color.blue))
}

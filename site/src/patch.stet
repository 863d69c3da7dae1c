// A swatch of a patch on the floor, with the meter's reading written on it.
import colors
import ./color { Color }
import ./meter { Reading }

pub view Patch(color: Color, reading: Reading) {
  <b class="patch" class.pale={is_pale(color)} style.background-color="{for_style(color)}">
    "{reading}"
  </b>
}

// Whether the reading is written in black, and not in white.
fn is_pale(color: Color) -> Bool { color.brightness() > 118 }

pub fn for_style(color: Color) -> colors.Color {
  colors.rgb(u8(color.red), u8(color.green), u8(color.blue))
}

// A swatch of a patch on the floor, with the meter's reading written on it.
import colors
import ./color { Color }
import ./meter { Reading }

pub view Patch(color: Color, reading: Reading) {
  <b
    class="patch"
    class.pale={color.brightness() > 118}
    style.background-color="{for_style(color)}"
  >
    "{reading}"
  </b>
}

pub fn for_style(color: Color) -> colors.Color {
  colors.rgb(u8(color.red), u8(color.green), u8(color.blue))
}

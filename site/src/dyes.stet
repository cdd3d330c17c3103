// Each magnet's name and color.
import colors { Color }
import shading { Rgb, srgb }
import ./fate { MagnetId, most_magnets }

pub data Dye { name: Str, hex: u32 }

pub fn Dye.css_color(self) -> Color {
  colors.rgb(u8.wrap(@hex >> 16), u8.wrap(@hex >> 8), u8.wrap(@hex))
}

expect "{dyes[0].css_color()}" == "#f2545b"

pub const dyes: [Dye; most_magnets] = [
  Dye { name: "Coral", hex: 0xf2545b },
  Dye { name: "Gold", hex: 0xffd166 },
  Dye { name: "Teal", hex: 0x16a9c2 },
  Dye { name: "Violet", hex: 0x7d5ce8 },
  Dye { name: "Mint", hex: 0xb5f2c2 },
  Dye { name: "Pink", hex: 0xff9fdc },
]

const shader_colors: [Rgb; most_magnets] = to_light(dyes)

fn to_light(all: [Dye; most_magnets]) -> [Rgb; most_magnets] {
  var lights = [srgb(0); most_magnets]
  for k, dye in all { lights[k] = srgb(dye.hex) }
  lights
}

pub fn color_of(magnet: MagnetId) -> Rgb { shader_colors[magnet] }

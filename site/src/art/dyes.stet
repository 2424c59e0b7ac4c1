import shading { Rgb, srgb }
import ../rules/paper { Dye }

const colors: List<Rgb> = Dye.all.map(dye => srgb(dye.hex))

pub fn color_of(dye: Dye) -> Rgb { colors[Int(dye)] }

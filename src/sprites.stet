// The people, as small grids of letters that face right. Each letter is a part of the body.
import ./keeper { Pose, Side }
import ./picture { Paint, Picture, paint }
import ./window { Point }

// The width of one letter, in meters.
const dot = 0.268

// The keeper has to match his reach, so he's drawn to scale. Others look better in whole pixels.
pub type Sizing = to_scale | whole_pixels

// The paints of a person's hat or hair, face, shirt and legs.
pub data Outfit { hair: u32, face: u32, shirt: u32, legs: u32 }

fn Outfit.paint_of(self, letter: u8) -> Paint? {
  match letter {
    'h' => paint(@hair, '@')
    'f' => paint(@face, '@')
    's' => paint(@shirt, 'M')
    'l' => paint(@legs, 'I')
    'g' => paint(0xfff04c, 'w')  // gloves
    'o' => paint(0xffffff, 'O')  // a ball
    else => none
  }
}

// A sprite's rows run from top to bottom, with a space between them.
pub table keeper_sprite(pose: Pose, is_mid_stride: Bool) -> Str {
  :ready or :recoiling | false => "..hhh.. ..ff... .ssss.. s.ss.s. g.ss.g. ..ll... .l..l.. .l..l.."
  :ready or :recoiling | true  => "..hhh.. ..ff... .ssss.g g.ss.s. ..ss... ..lll.. ll..l.. ....l.."
  :catching            | _     => "g.....g g.hhh.g s.ff..s .sssss. ..ss... ..ss... ..ll... .l..l.. .l..l.."
  :holding             | false => "..hhh.. ..ff... .ssss.. .goog.. .goog.. ..ll... .l..l.. .l..l.."
  :holding             | true  => "..hhh.. ..ff... .ssss.. .goog.. .goog.. ..lll.. ll..l.. ....l.."
  :punching            | _     => "...hhh... gg.ff..gg ggsssssgg ...ss.... ...ss.... ...ll.... ..l..l... .l....l.."
  :diving              | _     => "........gg .....hhsgg ....sffs.. ..lssss... lll.ss.... l......... .......... .........."
  :sprawled            | _     => "......hh.. llllssffsg"
}

pub type Gait = standing | jogging | kicking

pub table child_sprite(gait: Gait) -> Str {
  :standing => "..hh.. ..hh.. .ssss. .fssf. ..ll.. ..ff.. ..ff.."
  :jogging  => "..hh.. ..hh.. .ssss. .fssf. ..ll.. .f..f. .f..f."
  :kicking  => "..hh.. ..hh.f .ssss. f.ss.. ..llff ..f... ..f..."
}

// Stands the sprite on the point `feet`, with a dark edge to set it off from what's behind.
pub fn draw(
  edit canvas: Picture,
  sprite: Str,
  outfit: Outfit,
  feet: Point,
  facing: Side,
  sizing: Sizing = :to_scale,
) {
  rows = sprite.words().list()
  letters = rows[0].size
  unit = if sizing is :to_scale { dot } else { F64(canvas.pixels_in(dot)) / canvas.scale }
  width = canvas.pixels_in(F64(letters) * unit)
  height = canvas.pixels_in(F64(rows.size) * unit)
  (middle, bottom) = canvas.pixel_at(feet)

  var dabs = List<(Int, Int, Paint)>()
  for y in 0..height {
    row = rows[(2 * y + 1) * rows.size / (2 * height)]
    for x in 0..width {
      part = outfit.paint_of(row[(2 * x + 1) * letters / (2 * width)]) else continue
      dabs.push((middle + facing.sign * (x - width / 2), bottom - height + y, part))
    }
  }

  for (x, y, _) in dabs {
    for (right, down) in [(-1, 0), (1, 0), (0, -1)] {
      canvas.dab(x + right, y + down, paint(0, ' '), opacity: 0.45)
    }
  }

  for (x, y, part) in dabs { canvas.dab(x, y, part) }
}

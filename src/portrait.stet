// A picture of one beet. Its size sets the root's width, its flavor the root's color, and its
// earliness how many leaves it has. It shows nothing that the plant's card doesn't say.
import extra/tui { Color, Frame, Style }
import ./genes { Threat, max_score }
import ./plant { Plant }

// Each cell holds two square pixels, one above the other.
pub const columns = 23
pub const rows = 14

// In pixels, where the leaves meet the root.
const crown_x = 11
const crown_y = 14

// From the blandest to the sweetest, as numbers of the terminal's 256 colors.
const root_colors: [u8] = [187, 181, 175, 168, 162, 161, 125, 89]

data Looks { root_radius: F64, root_color: Color, leaf_count: Int, is_wilted: Bool, spots: Color? }

fn looks_of(plant: Plant, threat: Threat?) -> Looks {
  genome = plant.seed.genome
  harm = if plant.is_ailing { threat } else { none }
  Looks {
    root_radius: 2.0 + 4.6 * F64(genome.score(:size)) / F64(max_score),
    root_color: :numbered(root_colors[genome.score(:flavor) / 2]),
    leaf_count: 2 + genome.score(:earliness) / 4,
    is_wilted: genome.is_inbred() or harm == :drought,
    spots: match harm {
      some(:rust) => some(:numbered(166))
      some(:mildew) => some(:numbered(250))
      some(:drought) | none => none
    },
  }
}

// x is to the right of the crown, and y is below it.
fn root_pixel(looks: Looks, x: F64, y: F64) -> Color? {
  radius = looks.root_radius
  middle = radius * 0.7
  if x.hypot((y - middle) * 1.25) <= radius {
    is_glint = radius > 3.0 and (x + radius * 0.45).hypot(y - middle * 0.6) < 0.8
    return if is_glint { :numbered(225) } else { looks.root_color }
  }

  // Below the bulb, the root tapers to a tail.
  to_tip = middle + radius * 0.8 + 3.5 - y
  if y > middle and x.abs() < to_tip * to_tip / 14.0 and to_tip > 0.0 and x.abs() < radius * 0.6 {
    return looks.root_color
  }

  none
}

fn leaf_pixel(looks: Looks, x: Int, y: Int) -> Color? {
  (spread, length) = if looks.is_wilted { (2.3, 10.5) } else { (1.7, 13.5) }
  for leaf in 0..looks.leaf_count {
    angle = spread * (F64(leaf) - F64(looks.leaf_count - 1) / 2.0) / F64(looks.leaf_count)
    along = F64(x) * angle.sin() - F64(y) * angle.cos()
    across = (F64(x) * angle.cos() + F64(y) * angle.sin()).abs()
    if across < 0.5 and 0.0 <= along < length * 0.6 { return :numbered(131) }
    if ((along / length - 0.68) / 0.32).hypot(across / 2.3) > 1.0 { continue }
    if looks.spots is some(color) and (3 * x + 5 * y).floor_mod(7) == 0 { return color }
    shades: [u8] = if looks.is_wilted { [100, 142] } else { [28, 34] }
    return :numbered(shades[leaf % 2])
  }

  none
}

fn pixel(looks: Looks, column: Int, line: Int) -> Color? {
  (x, y) = (column - crown_x, line - crown_y)
  ground: Color? = if y == 2 { :numbered(94) } else { none }
  root_pixel(looks, F64(x), F64(y)) else leaf_pixel(looks, x, y) else ground
}

pub fn draw(edit page: Frame, left: Int, top: Int, plant: Plant, threat: Threat?) {
  looks = looks_of(plant, threat)
  for row in 0..rows {
    for column in 0..columns {
      (glyph, style) = match (pixel(looks, column, 2 * row), pixel(looks, column, 2 * row + 1)) {
        (none, none) => continue
        (some(upper), none) => ("▀", Style { color: upper })
        (none, some(lower)) => ("▄", Style { color: lower })
        (some(upper), some(lower)) if upper == lower => ("█", Style { color: upper })
        (some(upper), some(lower)) => ("▀", Style { color: upper, background: lower })
      }

      page.put(left + column, top + row, glyph, style)
    }
  }
}

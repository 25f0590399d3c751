// Where the gardener is on the crossing page. The crosses themselves belong to the season, so this
// is just what's dropped when the page closes.
import ./breeding { spared_positions }
import ./season { Season }

pub data Pairing {
  // The position of the spared plant that's shown.
  shown: Size,
}

pub fn Pairing.new(season: Season) -> Pairing {
  first = season.plants.find_where(plant => plant.fate is :spared) else panic("none was spared")
  Pairing { shown: first }
}

pub type Direction = left | right

// Shows the next spared plant that way, if there is one.
pub fn Pairing.move(edit self, season: Season, direction: Direction) {
  spared = spared_positions(season.plants)
  next = match direction {
    :left => spared.filter(at => at < @shown).last()
    :right => spared.filter(at => at > @shown).first()
  }

  @shown = next else return
}

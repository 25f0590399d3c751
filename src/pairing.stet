// Where the gardener is on the crossing page. The crosses themselves belong to the season, so this
// is just what's dropped when the page closes.
import ./breeding { Refusal, spared_positions }
import ./game { Game }
import ./plant { Parents }
import ./season { Season }

pub data Pairing {
  // The position of the spared plant that's shown.
  shown: Size,
  mother: Size? = none,
  // Why the cross of the mother with the plant that's shown was just refused.
  refusal: Refusal? = none,
}

pub fn Pairing.new(season: Season) -> Pairing {
  first = season.plants.find_where(plant => plant.fate is :spared) else panic("none was spared")
  Pairing { shown: first }
}

pub type Direction = left | right

// Shows the next spared plant that way, if there is one.
pub fn Pairing.move(edit self, season: Season, direction: Direction) {
  spared = spared_positions(season.plants)
  next = match direction {
    :left => spared.filter(at => at < @shown).last()
    :right => spared.filter(at => at > @shown).first()
  }

  @shown = next else return
  @refusal = none
}

// Picks the plant that's shown as the mother, lets her go, or crosses her with it.
pub fn Pairing.pick(edit self, edit game: Game) {
  // The only cross that it makes is of the mother that was picked and the plant that's shown.
  claim before Game.cross(_, pair) { old @mother == pair.mother and old @shown == pair.father }
  claim Game.cross.calls.size <= 1

  match @mother {
    none => @mother = @shown
    some(mother) if mother == @shown => @mother = none
    some(mother) => {
      @refusal = game.cross(Parents { mother, father: @shown })
      if @refusal is none { @mother = none }
    }
  }
}

// The mother stays picked, so a cross that was refused can take the place of the latest one.
pub fn Pairing.take_back(edit self, edit game: Game) {
  game.take_back_cross()
  @refusal = none
}

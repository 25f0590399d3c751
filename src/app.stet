// The state of the interface around a game.
import ./game { Game, PacketNumber }
import ./sight { Lens }

pub type Screen = garden | winter | verdict

pub data App { game: Game, screen: Screen = :garden, lens: Lens = Lens() }

pub fn App.new(packet_number: PacketNumber) -> App { App { game: Game.new(packet_number) } }

pub fn App.end_season(edit self) {
  @game.end_season()
  @lens = Lens()
  @screen = if @game.stage() is :failed(_) { :verdict } else { :winter }
}

pub fn App.end_winter(edit self) {
  @screen = if @game.stage() is :returned { :verdict } else { :garden }
}

// A number that's short enough to remember, or to pass to a friend.
pub fn any_packet() -> PacketNumber { Random.below(100_000) }

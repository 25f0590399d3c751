// The state of the interface around a game.
import ./game { Game, PacketNumber }

pub data App { game: Game }

pub fn App.new(packet_number: PacketNumber) -> App { App { game: Game.new(packet_number) } }

// A number that's short enough to remember, or to pass to a friend.
pub fn any_packet() -> PacketNumber { Random.below(100_000) }

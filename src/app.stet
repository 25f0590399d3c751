// The state of the interface around a game.
import ./breeding { packet_size }
import ./game { Failure, Game, PacketNumber }
import ./history { Place }
import ./pairing { Pairing }
import ./season { Choice }
import ./sight { Lens }

pub type Screen = garden | crossing(Pairing) | winter | verdict

pub type ChartPage = family | variants

// What to grow in place of a finished game.
pub type Restart = new_packet | same_packet

// Something that the player has to confirm, since it would end the game, or drop a finished one.
pub type Question = really_choose(Choice, Failure) | really_restart(Restart) | really_quit

pub data App {
  game: Game,
  screen: Screen = :garden,
  // The chart covers the screen, and the rules cover both. What's covered comes back as it was.
  chart: ChartPage? = none,
  is_reading_rules: Bool = false,
  question: Question? = none,
  lens: Lens = Lens(),
  // The plant whose family the chart traces.
  chosen: Place = Place { generation: 0, at: 0 },
}

pub fn App.new(packet_number: PacketNumber) -> App { App { game: Game.new(packet_number) } }

// Eats or spares the plant that's up, but asks first if that's the choice that would lose the game.
pub fn App.choose(edit self, choice: Choice) {
  // An open question stays about the plant that it was asked about.
  proved require @question is none

  // Either the plant gets the fate that was chosen, or the game waits for a yes to that choice.
  claim if (old @game).stage() is :choosing(at) {
    @game.current().plants[at].fate == (if choice is :eat { :eaten } else { :spared })
      or (@game.seasons == old @game.seasons
        and @question is some(:really_choose(asked, _))
        and asked == choice)
  }

  claim Game.decide.calls.size == 1

  var after = copy @game
  after.decide(choice)  // allow(slow-guard): it looks at one row, once for each key
  if @game.certain_failure() is none and after.certain_failure() is some(failure) {
    @question = :really_choose(choice, failure)
  } else {
    @game = after
  }
}

// Makes the choice that the player was asked about, and closes the question.
pub fn App.confirm_choice(edit self) {
  proved require @question is some(:really_choose(_, _))

  // So one yes can't decide on a second plant.
  claim @question is none

  claim if old @question is some(:really_choose(choice, _))
      and (old @game).stage() is :choosing(at) {
    @game.current().plants[at].fate == (if choice is :eat { :eaten } else { :spared })
  }

  claim Game.decide.calls.size == 1

  some(:really_choose(choice, _)) = @question.take() else panic("no choice was asked about")
  @game.decide(choice)  // allow(slow-guard): it looks at one row, once for each key
}

// Starts the game that the player was asked about.
pub fn App.confirm_restart(edit self) {
  proved require @question is some(:really_restart(_))

  some(:really_restart(restart)) = @question else panic("no restart was asked about")
  self = App.new(match restart {
    :new_packet => any_packet()
    :same_packet => @game.packet_number
  })
}

pub fn App.end_season(edit self) {
  proved require @question is none

  // The lens knows a plant by its position, so it mustn't carry a look over to the next row.
  claim @lens.is_unused()

  @game.end_season()  // allow(slow-guard): it looks at one row, once a season
  @lens = Lens()
  @screen = if @game.stage() is :failed(_) { :verdict } else { :winter }
}

pub fn App.end_winter(edit self) {
  @screen = if @game.stage() is :returned { :verdict } else { :garden }
}

pub fn App.has_progress_to_lose(self) -> Bool {
  match @game.stage() {
    :choosing(at) => at > 0 or @game.generation() > 0
    :harvested => true
    // The last winter's report comes before the verdict.
    :returned | :failed(_) => @screen is :winter
  }
}

// The game, down to its random numbers, the looks that were spent and the player's place in it.
pub spec fn is_same_play(one: App, other: App) -> Bool {
  identical(one.game, other.game) and identical(one.lens, other.lens) and one.screen == other.screen
}

// The cursor starts on the plant that the screen shows, if it shows one.
pub fn App.open_family_chart(edit self) {
  claim is_same_play(self, old self)

  at = match (@screen, @game.stage()) {
    (:crossing(pairing), _) => pairing.shown
    (_, :choosing(up)) => up
    else => 0
  }

  @chart = :family
  @chosen = Place { generation: @game.generation(), at }
}

// The cursor stops at the chart's edges.
pub fn App.move_on_chart(edit self, down: Int, right: Int) {
  @chosen = Place {
    generation: (@chosen.generation + down).clamp(0, @game.generation()),
    at: (@chosen.at + right).clamp(0, packet_size - 1),
  }
}

// A number that's short enough to remember, or to pass to a friend.
pub fn any_packet() -> PacketNumber { Random.below(100_000) }

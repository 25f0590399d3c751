// Random keys on the crossing page, against a plain model written from README.md and NOTES.md.
import random { Rng }
import extra/tui { Frame }
import ./card { card_column, gene_column }
import ./gardeners { pantry_first }
import ./genes { Gene, Trait }
import ./model
import ./pages { marked, read_rows, squeezed }
import ./players { Player, escape, left, right }
import ./words { plant_name }

data Expected {
  spared: List<Size>,
  // This counts along the spared plants. The rest are positions in the row.
  flower: Size = 0,
  mother: Size? = none,
  crosses: List<(Size, Size)> = [],
  looked_at: List<Size> = [],
  refusal: Text = "",
}

fn Expected.shown(self) -> Size { @spared[@flower] }

fn Expected.press(edit self, key: Str) {
  if key == left and @flower > 0 {
    (@flower, @refusal) = (@flower - 1, "")
  } else if key == right and @flower < @spared.size - 1 {
    (@flower, @refusal) = (@flower + 1, "")
  } else if key == "u" and @crosses.pop() is not none {
    @refusal = ""
  } else if key == "l" and @looked_at.size < 3 {
    @looked_at.push_unique(@shown())
  } else if key == "\rh" {
    (@flower, @mother, @refusal) = (0, none, "")
  } else if key == " " {
    @press_space()
  }
}

fn Expected.press_space(edit self) {
  mother = @mother.take() else {
    @mother = @shown()
    return
  }

  if mother == @shown() { return }
  wanted = @crosses + [(mother, @shown())]
  seeds = 16 - 2 * wanted.size
  plants = @spared.size - Set.of(wanted.flat_map(pair => [pair.0, pair.1])).size
  if wanted.size == 5 {
    (@mother, @refusal) = (mother, "Refused: you may make only 4 crosses a season.")
  } else if seeds < plants {
    @mother = mother
    @refusal = "Refused: that would leave the bees {seeds} seeds for {plants} plants that are in no"
      + " hand cross."
  } else {
    @crosses = wanted
  }
}

fn Expected.check_card(self, page: Frame, game: Game) {
  (number, row) = (game.seasons.size, game.current().plants)
  plant = row[@shown()]
  expect read_rows(page)[0]
    == "Season {number} of 8: crossing by hand Flower {@flower + 1} of {@spared.size}"
  expect read_rows(page)[1].contains("Lens: {3 - @looked_at.size} look")

  rows = read_rows(page, card_column)
  expect rows[3]
    == model.introduction(row, number - 1, @shown())
      + if plant.seed.is_hand_crossed { ", hand-crossed" } else { "" }
  expect rows[4] == "{model.health(plant)}."
  for wanted in Trait.all {
    expect rows[6 + 3 * Int(wanted)].starts_with("{wanted.title} {model.points(plant, wanted)} ")
  }

  genes = Gene.all.map(gene => model.gene_line(gene, game.current(), @shown(), @looked_at))
  expect read_rows(page, gene_column)[6..15] == genes
  expect rows[15] == if marked(page, "?") == "" { "" } else { model.unseen_line }
  expect rows[16]
    == if genes.any(line => line.contains("!")) { "! No other spared plant has this." } else { "" }
}

fn Expected.pairing_news(self, game: Game) -> Text {
  mother = @mother else return "No mother is picked."
  picked = "The mother is {plant_name(game.seasons.size - 1, mother)}."
  if mother == @shown() { return picked }

  couple = [mother, @shown()].map(at => game.current().plants[at])
  shared = Set.of(model.parents(couple[0])).intersection(Set.of(model.parents(couple[1]))).size
  kin: [Str] = ["", "These two are half siblings.", "These two are siblings."]
  means = Trait.all.map(wanted => {
    total = model.total(couple, wanted)
    "{total / 2}.{5 * (total % 2)}"
  })

  "{picked} {kin[shared]} Expect flavor {means[0]}, size {means[1]} and earliness {means[2]}."
}

fn Expected.check(self, page: Frame, game: Game) {
  @check_card(page, game)
  names = List.filled_by(16, at => plant_name(game.seasons.size - 1, at))
  listed = @crosses.map(pair => "{names[pair.0]} with {names[pair.1]}").join(" ")
  expect squeezed(read_rows(page, 0, card_column)[18..23].join(" "))
    == squeezed("Crosses: {@crosses.size} of 4 {listed}")

  bees = "{16 - 2 * @crosses.size} seeds are left to the bees."
  expect squeezed(read_rows(page, card_column)[18..23].join(" "))
    == squeezed("{bees} {@pairing_news(game)} {@refusal}")

  // The list of keys isn't cut off.
  expect read_rows(page)[23].ends_with("? rules q quit")
}

// Opens the page, presses keys at random, and closes it.
fn try_things(edit player: Player, edit rng: Rng) -> Expected {
  row = player.app.game.current().plants
  var expected = Expected {
    spared: List.filled_by(16, at => Size(at)).filter(at => row[at].fate is :spared),
  }

  expected.check(player.frame_after("h"), player.app.game)
  keys: [Str] = [" ", " ", right, right, left, "u", "l", "e", "s", "\rh"]
  for _ in 0..20 {
    // Single keys seldom add up to five crosses, so half of the moves try for a whole one.
    move: List<Str> = if rng.below(2) == 0 {
      [" ", if rng.below(3) == 0 { left } else { right }, " "]
    } else {
      [keys[rng.below(keys.size)]]
    }

    for key in move {
      expected.press(key)
      expected.check(player.frame_after(key), player.app.game)
    }
  }

  _ = player.press(escape)
  expected
}

test "the crossing page follows its keys in every season, and only the final crosses count" (
  number: u16,
) {
  set_time_limit(120s)

  // The second game has the same choices and final crosses, but nobody looks or takes anything
  // back.
  var player = Player(number), direct = Game.new(number), rng = random.new(number)
  while direct.stage() is :choosing(_) | :harvested {
    while direct.stage() is :choosing(at) {
      choice = if direct.seasons.size == 1 and number % 2 == 0 {
        :spare
      } else {
        pantry_first(direct, at)
      }

      direct.decide(choice)
      player.app.game.decide(choice)
    }

    var lost = copy direct
    lost.end_season()
    if lost.stage() is :failed(_) {
      expect player.press("") == player.press("h")
      return
    }

    for (mother, father) in try_things(edit player, edit rng).crosses {
      expect direct.cross(Parents { mother, father }) is none
    }

    direct.end_season()
    _ = player.press("\r\r")
    expect player.app.game.seasons == direct.seasons
  }
}

// The family chart: a row for each generation, with one plant's family traced through them, and
// beside it what each generation gained and lost. During a game, it leaves out what the gardener
// can't know yet.
import extra/tui { Frame, Style }
import ./game { Game, season_count, season_number }
import ./genes { Gene, Trait, Variant }
import ./history { Link, Place, family_links, lost_between }
import ./paint { bad, blossom, caution, good, muted, plain, run, strong }
import ./plant { Fate }
import ./season { Season }
import ./sight {
  Lens, is_revealed_in_plant_spec, is_revealed_in_row_spec, is_revealed_on_chart, is_yet_to_come_up,
}
import ./verdict { total_score, variety }
import ./words { average, parentage, plant_name }

const tree_column = 11
const notes_column = 45
const notes_width = 34

// Where the columns of numbers end.
const variety_end = 79

table trait_end(wanted: Trait) -> Int {
  :flavor    => 51
  :size      => 58
  :earliness => 70
}

table symbol(fate: Fate, is_over: Bool) -> (Str, Str, Style) {
  :spared  | _     => ("✿", "spared", blossom)
  :eaten   | _     => ("o", "eaten", caution)
  :died    | _     => ("x", "died", bad)
  :waiting | false => ("•", "growing", good)
  :waiting | true  => ("•", "returned", good)
}

// The chosen plant has this variant, and its own season's weather or this season's lens has
// revealed it.
spec fn may_show(variant: Variant, game: Game, chosen: Place, lens: Lens) -> Bool {
  game.seasons.get(chosen.generation) is some(season)
    and season.plants.get(chosen.at) is some(plant)
    and plant.seed.genome.carries(variant)
    and if chosen.generation == game.seasons.size - 1 {
      is_revealed_in_plant_spec(variant.gene, season.threat, chosen.at, lens)
    } else {
      is_revealed_in_row_spec(variant.gene, season.threat)
    }
}

pub fn draw(edit page: Frame, game: Game, chosen: Place, lens: Lens) {
  // During a game, the chart never names a variant that's still hidden.
  claim before Variant.title(variant) {
    game.is_over()
      or is_revealed_in_row_spec(variant.gene, none)
      or may_show(variant, game, chosen, lens)
  }

  draw_heading(edit page, game)
  draw_generations(edit page, game, chosen)
  draw_losses(edit page, game)
  paint.rule(edit page, 19)
  draw_chosen(edit page, game, chosen, lens)
  draw_legend(edit page, game)
}

fn draw_heading(edit page: Frame, game: Game) {
  paint.heading(edit page, "The family chart", "Packet {game.packet_number}")
  for wanted in Trait.all {
    paint.put_right(edit page, trait_end(wanted), 1, wanted.title, paint.trait_style(wanted))
  }

  paint.put_right(edit page, variety_end, 1, "Variety", plain)
}

// The rows in between are for the lines from parents to children, and for what was lost.
fn row_of(generation: Size) -> Int { 2 + 2 * generation }

fn draw_generations(edit page: Frame, game: Game, chosen: Place) {
  links = known_links(game, chosen)
  for generation, season in game.seasons {
    row = row_of(generation)
    page.put(1, row, generation_title(generation, season), plain)
    draw_plants(edit page, row, game, generation, chosen, links)
    draw_numbers(edit page, row, season)
    draw_links(edit page, row - 1, links.filter(link => link.child.generation == generation))
  }
}

// What each generation lacks of the one before it. If the strain ended, the rest was lost too.
fn draw_losses(edit page: Frame, game: Game) {
  for generation in 1..game.seasons.size {
    lost = lost_between(game.seasons[generation - 1], game.seasons[generation])
    page.put(notes_column, row_of(generation) - 1, loss_note(lost, game.is_over()), bad)
  }

  if game.has_strain_ended() {
    ending = "The strain ended here, and {variety(game.current())} variants went with it."
    page.put(tree_column, row_of(game.generation()) + 1, ending, bad)
  }
}

fn draw_legend(edit page: Frame, game: Game) {
  var fates: List<Fate> = [:died, :spared, :eaten]

  // This one is last, so that the others stay in place when nothing is growing or was returned.
  if not game.has_strain_ended() { fates.push(:waiting) }
  legend = fates.map(fate => {
    (glyph, meaning, _) = symbol(fate, game.is_over())
    "{glyph} {meaning}"
  })

  page.put(1, 22, "{legend.join("  ")}    The arrow keys choose a plant.", muted)
}

// A line would give away the parents of a plant that hasn't come up.
fn known_links(game: Game, chosen: Place) -> List<Link> {
  if is_yet_to_come_up(game, chosen) { return [] }
  family_links(game.seasons, chosen).filter(link => not is_yet_to_come_up(game, link.child))
}

fn generation_title(generation: Size, season: Season) -> Text {
  if generation == season_count { return "Returned" }
  "{season_number(generation)} {if season.threat is some(threat) { threat.name } else { "fair" }}"
}

fn draw_plants(
  edit page: Frame,
  row: Int,
  game: Game,
  generation: Size,
  chosen: Place,
  links: [Link],
) {
  for at, plant in game.seasons[generation].plants {
    place = Place { generation, at }
    (glyph, _, lit) = symbol(plant.fate, game.is_over())
    is_family = links.any(link => link.parent == place or link.child == place)
    style = if place == chosen {
      Style { ..lit, reverse: true }
    } else if is_family {
      lit
    } else {
      muted
    }

    page.put(tree_column + 2 * at, row, glyph, style)
  }
}

fn draw_numbers(edit page: Frame, row: Int, season: Season) {
  for wanted in Trait.all {
    text = average(total_score(season, wanted))
    paint.put_right(edit page, trait_end(wanted), row, text, paint.trait_style(wanted))
  }

  paint.put_right(edit page, variety_end, row, "{variety(season)}", plain)
}

table junction(up: Bool, down: Bool, left: Bool, right: Bool) -> Str {
  false | false | _     | _     => "─"
  _     | _     | false | false => "│"
  true  | true  | true  | true  => "┼"
  true  | true  | true  | false => "┤"
  true  | true  | false | true  => "├"
  true  | false | true  | true  => "┴"
  true  | false | true  | false => "┘"
  true  | false | false | true  => "└"
  false | true  | true  | true  => "┬"
  false | true  | true  | false => "┐"
  false | true  | false | true  => "┌"
}

// There's one row between two generations, so all of their links share a line.
fn draw_links(edit page: Frame, row: Int, links: [Link]) {
  above = links.map(link => 2 * link.parent.at)
  below = links.map(link => 2 * link.child.at)
  first = (above + below).min() else return
  last = (above + below).max() else return
  for at in first..=last {
    glyph = junction(above.has(at), below.has(at), at > first, at < last)
    page.put(tree_column + at, row, glyph, good)
  }
}

// Names as many as fit, starting with the ones that a gardener would miss most. Hidden variants
// are only counted until the game is over, as on the winter report.
fn loss_note(lost: [Variant], is_over: Bool) -> Text {
  if lost.is_empty() { return "" }
  known = lost.filter(variant => is_over or not variant.gene.is_hidden())
  names = known.sorted_by(variant => -variant.rank).map(variant => "{variant.title()}")
  for shown in reverse 1..=names.size {
    rest = if shown < lost.size { " and {lost.size - shown} more" } else { "" }
    note = "lost {names[..shown].join(", ")}{rest}"
    if note.size <= notes_width { return note }
  }

  // One name always fits, so there was none to give.
  "lost {lost.size.with_noun("hidden variant", "hidden variants")}"
}

fn draw_chosen(edit page: Frame, game: Game, chosen: Place, lens: Lens) {
  if is_yet_to_come_up(game, chosen) {
    return page.put(1, 20, "This plant hasn't come up yet.", plain)
  }

  plant = game.seasons[chosen.generation].plants[chosen.at]

  // This is set into the rule above the details, since neither of their lines always has room for
  // it.
  if plant.seed.is_hand_crossed { page.put(1, 19, "hand-crossed ", blossom) }

  genome = plant.seed.genome
  scores = Trait.all.map(wanted => "{wanted.name} {genome.score(wanted)}").join(", ")
  page.put_row(1, 20, [
    run(plant_name(chosen.generation, chosen.at), strong),
    run(", {parentage(chosen.generation, plant)}: {scores}"),
  ])

  hidden = Gene.all.filter(gene => gene.is_hidden()).map(gene => {
    if not is_revealed_on_chart(gene, game, chosen, lens) { return "? {gene.name}" }
    [first, second] = genome.pair(gene)
    "{first.title()}/{second.title()} {gene.name}"
  })

  page.put(1, 21, "Hidden genes: {hidden.join(", ")}", plain)
}

// The family chart: a row for each generation, with one plant's family traced through them, and
// beside it what each generation gained and lost.
import extra/tui { Frame, Style }
import ./game { Game, season_count }
import ./genes { Gene, Trait, Variant }
import ./history { Link, Place, family_links, lost_between }
import ./paint { bad, blossom, caution, good, muted, plain, run, strong }
import ./plant { Fate }
import ./season { Season }
import ./verdict { total_score, variety }
import ./words { average, parentage, plant_name }

const tree_column = 11
const notes_column = 45
const notes_width = 34

// Where the columns of numbers end: one for each trait, and then the variety.
const number_ends = [51, 58, 70, 79]

table symbol(fate: Fate) -> (Str, Str, Style) {
  :spared  => ("✿", "spared", blossom)
  :eaten   => ("o", "eaten", caution)
  :died    => ("x", "died", bad)
  :waiting => ("•", "returned", good)
}

pub fn draw(edit page: Frame, game: Game, chosen: Place) {
  paint.heading(edit page, "The family chart", "Packet {game.packet_number}")
  for wanted in Trait.all {
    paint.put_right(edit page, number_ends[Int(wanted)], 1, wanted.title, paint.trait_style(wanted))
  }

  paint.put_right(edit page, number_ends[3], 1, "Variety", plain)
  links = family_links(game.seasons, chosen)
  for generation, season in game.seasons {
    row = 2 + 2 * generation
    page.put(1, row, generation_title(generation, season), plain)
    draw_plants(edit page, row, generation, season, chosen, links)
    draw_numbers(edit page, row, season)
    if generation == 0 { continue }
    draw_links(edit page, row - 1, links.filter(link => link.child.generation == generation))
    losses = loss_note(lost_between(game.seasons[generation - 1], season))
    page.put(notes_column, row - 1, losses, bad)
  }

  paint.rule(edit page, 19)
  draw_chosen(edit page, game, chosen)
  legend = Fate.all.map(fate => "{symbol(fate).0} {symbol(fate).1}").reversed().join("  ")
  page.put(1, 22, "{legend}    The arrow keys choose a plant.", muted)
}

fn generation_title(generation: Size, season: Season) -> Text {
  if generation == season_count { return "Returned" }
  "{generation + 1} {if season.threat is some(threat) { threat.name } else { "fair" }}"
}

fn draw_plants(
  edit page: Frame,
  row: Int,
  generation: Size,
  season: Season,
  chosen: Place,
  links: [Link],
) {
  for at, plant in season.plants {
    place = Place { generation, at }
    (glyph, _, lit) = symbol(plant.fate)
    is_family = links.any(link => link.parent == place or link.child == place)
    style = if place == chosen {
      Style { ..lit, reverse: true }
    } else if is_family {
      lit
    } else {
      muted
    }

    page.put(tree_column + 2 * at, row, glyph, style)
  }
}

fn draw_numbers(edit page: Frame, row: Int, season: Season) {
  for wanted in Trait.all {
    text = average(total_score(season, wanted))
    paint.put_right(edit page, number_ends[Int(wanted)], row, text, paint.trait_style(wanted))
  }

  paint.put_right(edit page, number_ends[3], row, "{variety(season)}", plain)
}

table junction(up: Bool, down: Bool, left: Bool, right: Bool) -> Str {
  false | false | _     | _     => "─"
  _     | _     | false | false => "│"
  true  | true  | true  | true  => "┼"
  true  | true  | true  | false => "┤"
  true  | true  | false | true  => "├"
  true  | false | true  | true  => "┴"
  true  | false | true  | false => "┘"
  true  | false | false | true  => "└"
  false | true  | true  | true  => "┬"
  false | true  | true  | false => "┐"
  false | true  | false | true  => "┌"
}

// There's one row between two generations, so all of their links share a line.
fn draw_links(edit page: Frame, row: Int, links: [Link]) {
  above = links.map(link => 2 * link.parent.at)
  below = links.map(link => 2 * link.child.at)
  first = (above + below).min() else return
  last = (above + below).max() else return
  for at in first..=last {
    glyph = junction(above.has(at), below.has(at), at > first, at < last)
    page.put(tree_column + at, row, glyph, good)
  }
}

// Names as many as fit, starting with the ones that a gardener would miss most.
fn loss_note(lost: [Variant]) -> Text {
  names = lost.sorted_by(variant => -variant.rank).map(variant => "{variant.title()}")
  for shown in reverse 1..=names.size {
    rest = if shown < names.size { " and {names.size - shown} more" } else { "" }
    note = "lost {names[..shown].join(", ")}{rest}"
    if note.size <= notes_width { return note }
  }

  ""
}

fn draw_chosen(edit page: Frame, game: Game, chosen: Place) {
  plant = game.seasons[chosen.generation].plants[chosen.at]

  // This is set into the rule above the details, since neither of their lines always has room for
  // it.
  if plant.seed.is_hand_crossed { page.put(1, 19, "hand-crossed ", blossom) }

  genome = plant.seed.genome
  scores = Trait.all.map(wanted => "{wanted.name} {genome.score(wanted)}").join(", ")
  page.put_row(1, 20, [
    run(plant_name(chosen.generation, chosen.at), strong),
    run(", {parentage(chosen.generation, plant)}: {scores}"),
  ])

  hidden = Gene.all.filter(gene => gene.is_hidden()).map(gene => {
    [first, second] = genome.pair(gene)
    "{first.title()}/{second.title()} {gene.name}"
  })

  page.put(1, 21, "Hidden genes: {hidden.join(", ")}", plain)
}

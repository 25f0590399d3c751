// How the loan ended, with each of the library's terms beside what the packet had.
import extra/tui { Frame, Style }
import ./game { Failure, Game, season_number }
import ./genes { Threat, Trait, all_variants }
import ./paint { bad, blossom, good, muted, plain, run, strong }
import ./season { Season }
import ./verdict {
  Verdict, heirloom_gain, judge, min_shielded, min_variety, prized_gain, shielded_seeds, total_gain,
  total_score, variety,
}
import ./words { average, change_in_average }

// Where the label begins, and where the borrowed and the last value end.
const label_column = 3
const borrowed_end = 41
const last_end = 52
const note_column = 56

data Letter { stamp: Str, style: Style, text: Text }

table verdict_letter(verdict: Verdict) -> Letter {
  :refused  => Letter {
    stamp: "REFUSED",
    style: bad,
    text: "Too much has been bred out of this strain. It may do well in a kind year, but we can't"
      + " lend it to anyone who will depend on it.",
  }
  :accepted => Letter {
    stamp: "ACCEPTED",
    style: good,
    text: "This is a healthy strain, and it goes back on the shelf with our thanks. Next time, see"
      + " whether you can bring back a finer beet as well.",
  }
  :prized   => Letter {
    stamp: "PRIZED",
    style: good,
    text: "This is a healthy strain, and a far better beet than the one that we lent you. There's"
      + " already a waiting list.",
  }
  :heirloom => Letter {
    stamp: "HEIRLOOM",
    style: blossom,
    text: "This is the finest beet that we've seen, and it has kept its variety too. People will be"
      + " growing it in a hundred years, under your name.",
  }
}

table failure_letter(failure: Failure) -> Letter {
  :too_few_parents => Letter {
    stamp: "LOST",
    style: bad,
    text: "It takes two flowering beets to set seed, and your garden didn't have them. The strain"
      + " ends here, and there's nothing to return.",
  }
  :seed_eaten      => Letter {
    stamp: "EATEN",
    style: bad,
    text: "In its second hungry winter, your household ground the seed for porridge. Nobody blames"
      + " them, but there's nothing to return.",
  }
}

pub fn draw(edit page: Frame, game: Game) {
  // The letter's verdict is on the packet that came of the eighth season, and on no other.
  claim before judge(lent, returned) {
    game.seasons.size == 8 + 1 and lent == game.seasons[0] and returned == game.seasons[8]
  }

  claim before verdict_letter(verdict) { last judge returned given and verdict == given }

  (borrowed, last) = (game.seasons[0], game.current())
  paint.heading(edit page, "A letter from the seed library", "Packet {game.packet_number}")
  paint.rule(edit page, 1)

  is_returned = game.stage() is :returned
  draw_letter(edit page, match game.stage() {
    :failed(failure) => failure_letter(failure)
    :returned => verdict_letter(judge(borrowed, last))
    :choosing(_) | :harvested => panic("the game isn't over")
  })

  last_title = if is_returned { "Returned" } else { "Season {season_number(game.generation())}" }
  paint.put_right(edit page, borrowed_end, 8, "Borrowed", muted)
  paint.put_right(edit page, last_end, 8, last_title, muted)
  draw_health(edit page, borrowed, last, is_returned)
  draw_quality(edit page, borrowed, last)
}

fn draw_letter(edit page: Frame, letter: Letter) {
  style = Style { ..letter.style, bold: true }
  page.put(label_column, 3, "╔══════════════╗", style)
  page.put(label_column, 4, "║              ║", style)
  page.put(label_column, 5, "╚══════════════╝", style)
  page.put(label_column + 8 - letter.stamp.size / 2, 4, letter.stamp, style)
  paint.paragraph(edit page, 22, 3, 55, [run(letter.text)])
}

fn draw_line(edit page: Frame, row: Int, label: Str, borrowed: Str, last: Str) {
  page.put(label_column + 2, row, label, plain)
  paint.put_right(edit page, borrowed_end, row, borrowed, plain)
  paint.put_right(edit page, last_end, row, last, strong)
}

fn draw_health(edit page: Frame, borrowed: Season, last: Season, is_judged: Bool) {
  page.put(label_column, 9, "Health", strong)
  draw_line(edit page, 10, "Gene variants", "{all_variants.size}", "{variety(last)}")
  if is_judged { draw_term(edit page, 10, variety(last), min_variety) }
  for threat in Threat.all {
    row = 11 + Int(threat)
    (before, after) = (shielded_seeds(borrowed, threat), shielded_seeds(last, threat))
    draw_line(edit page, row, "Seeds with a {threat.name} shield", "{before}", "{after}")
    if is_judged { draw_term(edit page, row, after, min_shielded) }
  }
}

fn draw_term(edit page: Frame, row: Int, found: Int, needed: Int) {
  (sign, style) = if found >= needed { ("✓", good) } else { ("✗", bad) }
  page.put(note_column, row, "{sign} needs {needed}", style)
}

fn draw_quality(edit page: Frame, borrowed: Season, last: Season) {
  page.put(label_column, 15, "The average plant", strong)
  for wanted in Trait.all {
    row = 16 + Int(wanted)
    (before, after) = (total_score(borrowed, wanted), total_score(last, wanted))
    draw_line(edit page, row, wanted.title, average(before), average(after))
    page.put(
      note_column,
      row,
      change_in_average(after - before),
      paint.change_style(after - before),
    )
  }

  gain = total_gain(borrowed, last)
  page.put(label_column + 2, 19, "In all", plain)
  page.put(note_column, 19, change_in_average(gain), Style {
    ..paint.change_style(gain),
    bold: true,
  })

  honors = "A healthy strain is prized at +{prized_gain}, and an heirloom at +{heirloom_gain}."
  page.put(label_column, 21, honors, muted)
}

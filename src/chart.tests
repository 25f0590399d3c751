// The family chart as a player uses it, during a game and after it, through the real view.
// family_screen.tests and variants_screen.tests compare what each of its pages draws with the
// model.
import random { Rng }
import ./app { ChartPage }
import ./gardeners { pantry_first }
import ./genes { all_variants }
import ./pages { read_rows }
import ./players { Player, down, escape, left, right, up, with_dot_up, with_the_four }

// Season 2 of packet 91, from the four, with Bea up.
fn with_bea_up() -> Player {
  var player = with_the_four()
  _ = player.press("\r\r")
  player
}

fn Player.rows_after(edit self, keys: Str) -> List<Text> { read_rows(@frame_after(keys)) }

test "f opens the chart on the plant that's up, with the seasons so far" {
  var player = with_bea_up()
  rows = player.rows_after("f")
  expect rows[2] == "1 fair ✿ ✿ o o ✿ ✿ {"o ".repeat(10)}6.5 6.5 6.5 36"
  expect rows[3] == "├─────────┘ lost Airy, Idle"
  expect rows[4] == "2 fair {"• ".repeat(16)}6.3 6.6 8.8 34"
  expect rows[5..19].all(row => row.is_empty())
  expect rows[20] == "Bea, child of Amos and Ada: flavor 7, size 7, earliness 12"
  expect rows[22].contains("• growing") and not rows[22].contains("returned")
}

test "a plant gets its details and its lines once it has come up" {
  var player = with_bea_up()
  garden = player.press("")
  unseen = player.rows_after("f" + right)
  expect unseen[3] == "lost Airy, Idle"
  expect unseen[20..22] == ["This plant hasn't come up yet.", ""]
  expect player.press(escape) == garden

  rows = player.rows_after("sf")
  expect rows[4].starts_with("2 fair ✿ {"• ".repeat(15)}")
  expect rows[20] == "Basil, child of Ada and Amos: flavor 4, size 8, earliness 11"

  from_ada = player.rows_after(up + left)
  expect from_ada[20].starts_with("Ada, ") and from_ada[3] == "├─┐ lost Airy, Idle"
}

test "Enter goes to the page of variants, and then back to the game" {
  var player = with_bea_up()
  garden = player.press("")
  page = player.frame_after("f\r")
  expect read_rows(page, 63)[16..18] == ["Swift +3", "▂▅ 59%"]
  expect read_rows(page, 63)[8..10] == ["Giant +3", "▂▃ 28%"]
  expect read_rows(page, 29, 46)[10..12] == ["Airy +1", "▂· lost"]
  expect read_rows(page, 12, 29)[16..18] == ["Idle", "▂· lost"]
  expect player.press("\r") == garden
  expect garden.contains(each("Bea, child", "12 of 24 needed", "lens (3 left)"))
}

fn shares_in(row: Str) -> Text { row.words().filter(word => word.ends_with("%")).join(" ") }

test "each share is rounded by itself, with a half going up, during a game and after it" {
  var player = with_bea_up()
  during = player.rows_after("f\r")
  _ = player.press("\r")
  _ = player.lose()
  after = player.rows_after("\r\r")
  for rows in [during, after] {
    expect shares_in(rows[3]) == "47% 16% 22% 16%" and shares_in(rows[15]) == "13% 47% 9% 31%"
  }

  final = player.frame_after("")
  expect read_rows(final, 46, 63)[6..8] == ["Waxy ◆", "▂▁ 13%"]
  expect read_rows(final, 29, 46)[12..14] == ["Matted", "▂▁ 3%"]
}

test "Escape or f closes either page of the chart, and it then opens afresh" {
  var player = with_bea_up()
  garden = player.press("")
  chart = player.press("f")
  expect player.press(up + right + each("", "\r") + each(escape, "f")) == garden
  expect player.press("f") == chart
}

test "the chart ignores the game's keys, and waits behind the rules and the question" {
  var player = with_bea_up()
  page = player.press(each("f", "f\r"))
  for key in ["e", "s", "l", "h", "n", "r"] { expect player.press(key) == page }
  expect player.press("q").contains("Are you sure?") and player.press(each("n", escape)) == page
  expect player.press("?").contains("dinner or a parent")
  expect player.press(each("\r", escape)) == page

  var untouched = with_bea_up()
  expect player.press("f") == untouched.press("")
}

test "q on the chart quits after a yes, or at once if there's nothing to lose" {
  var busy = with_bea_up(), fresh = Player(91)
  _ = busy.press("fqy")
  _ = fresh.press("fq")
  expect busy.session.has_quit() and fresh.session.has_quit()
}

test "the crossing page waits behind the chart, with its mother and its crosses" {
  var player = with_the_four()
  _ = player.press("h")
  _ = player.cross(0, 5)
  _ = player.pick(1)
  crossing = player.press(right)
  rows = player.rows_after("f")
  expect rows[20].starts_with("Alma, ") and rows[3..19].all(row => row.is_empty())
  expect player.press(left + " uf") == crossing
  expect crossing.contains(each("Alma, from", "The mother is Abe.", "1 of 4", "Ada with Amos"))
}

test "at the flowers, the chart opens on the first plant, and doesn't gather the seed" {
  var player = with_the_four()
  flowers = player.press("")
  rows = player.rows_after("f")
  expect rows[20].starts_with("Ada, ") and rows[2].count("✿") == 4 and rows[2].count("o") == 12
  expect player.press("\r\r") == flowers and player.app.game.seasons.size == 1

  winter = player.press("\r")
  expect winter.contains("The winter after season 1") and player.press("f") == winter
}

test "the chart shows what the lens showed, until the season ends" {
  var player = Player(91)
  unknown = "Hidden genes: ? leaves, ? roots, ? crown"
  expect player.rows_after("sseesf")[21] == unknown
  expect player.rows_after("flf")[21]
    == "Hidden genes: Tender/Bitter leaves, Deep/Shallow roots, Wiry/Soft crown"
  expect player.rows_after(left)[21] == unknown

  rows = player.rows_after("fs" + "e".repeat(10) + "\r\r" + "ssssslf" + up)
  expect rows[20].starts_with("Amos, ") and rows[21] == unknown
}

test "a look at a plant doesn't reveal the one above it on the chart" {
  var player = with_dot_up()
  dot = player.rows_after("lssss" + "e".repeat(12) + "hf")
  expect dot[20].starts_with("Dot, ")
  expect dot[21] == "Hidden genes: Waxy/Bitter leaves, Forked/Forked roots, Wiry/Lush crown"
  clara = player.rows_after(up)
  expect clara[20].starts_with("Clara, ")
    and clara[21] == "Hidden genes: ? leaves, ? roots, ? crown"
}

test "the arrows move over the family chart, and stop at its edges" {
  var player = Player(1)
  _ = player.finish(keeping: 8)
  expect player.press("\r").contains("Ivy, child of H")
  expect player.press(down + right.repeat(20)).contains("Ira, child of H")
  expect player.press(up.repeat(20) + left).contains("Ava, from the library's packet")
  expect player.press(down + left.repeat(20)).contains("Bea, child of A")
}

test "the page of variants marks every variant that was lost, and leads back to the letter" {
  var player = Player(1)
  _ = player.finish(keeping: 3)
  screen = player.press("\r\r")
  expect all_variants.all(variant => screen.contains(variant.title()))
  expect screen.count("· lost")
    == all_variants.count(variant => not player.app.game.current().has(variant))
  expect player.press("\r").contains("A letter from the seed library")
}

test "after a game, the arrows work only on the chart's first page, and it opens afresh" {
  var player = with_bea_up()
  letter = player.lose()
  expect player.rows_after("\r" + right + up)[20].starts_with("Abe, ")
  variants = player.press("\r")
  chosen = player.app.chosen
  expect player.press(each(up, down, left, right)) == variants and player.app.chosen == chosen
  expect player.press("\r") == letter
  expect player.rows_after("\r")[20].starts_with("Bea, ")
}

test "f and Escape do nothing after the game" {
  var player = Player(91)
  _ = player.lose()
  page = player.press(each("", "\r", "\r\r"))
  expect page.contains("n new packet") and player.press(each("f", escape)) == page
}

test "the garden and the crossing page name the chart's key, and no list of keys is cut off" {
  var player = Player(91)
  expect player.rows_after("")[23]
    == "e eat it s spare it to flower l lens (3 left) f chart ? rules q quit"
  expect player.rows_after("s".repeat(16))[23]
    == "enter gather the seed h cross by hand f chart ? rules q quit"
  expect player.rows_after("h")[1]
    == "Left and Right move along the flowers. f opens the chart. Lens: 3 looks left"
  expect player.rows_after("f")[23] == "enter every variant f close ? rules q quit"
  expect player.rows_after("\r")[23] == "enter the game f close ? rules q quit"
}

// Opens the chart, presses keys at random on one page or both, and closes it.
fn Player.browse(edit self, edit rng: Rng) {
  keys: [Str] = [up, down, left, right, "e", "s", "l", "h", "n", "r", " ", "u", "y", "?f\r"]
  pages: List<(Str, ChartPage)> = [("f", :family), ("\r", :variants)]
  for (opener, page) in pages.first_items(1 + rng.below(2)) {
    _ = @press(opener + List.filled_by(3, _ => keys[rng.below(keys.size)]).join(""))
    expect @app.chart == page
  }

  _ = @press(if rng.below(2) == 0 { "f" } else { escape })
}

test "a game is the same, however often the chart is opened" (number: u16) {
  set_time_limit(120s)
  var curious = Player(number), direct = Player(number), rng = random.new(number)
  crossing_keys: [Str] = [" ", " ", right, right, left, "l", "\r"]
  while direct.app.screen is not :verdict {
    if direct.app.screen is not :winter and direct.app.question is none and rng.below(8) == 0 {
      curious.browse(edit rng)
    }

    key = match direct.app.screen {
      :garden if direct.app.game.stage() is :harvested and rng.below(2) == 0 => "h"
      :crossing(_) => crossing_keys[rng.below(crossing_keys.size)]
      else => direct.next_key(pantry_first)
    }

    expect curious.press(key) == direct.press(key)
  }

  expect curious.app.game.seasons == direct.app.game.seasons
  for _ in 0..3 { expect curious.press("\r") == direct.press("\r") }
}

// Packet 1 with the eighth row's first plant up, after sparing the first two of each earlier row.
fn in_last_season() -> Player {
  var player = Player(1)
  _ = player.press(("ss" + "e".repeat(14) + "\r\r").repeat(7))
  player
}

const ended_legend = "x died ✿ spared o eaten The arrow keys choose a plant."

test "after LOST, both pages of the chart say that the strain ended" {
  var player = Player(91)
  expect player.lose().contains("LOST")
  chart = player.rows_after("\r")
  expect chart[2] == "1 fair {"o ".repeat(16)}6.5 6.5 6.5 36"
  expect chart[3] == "The strain ended here, and 36 variants went with it."
  expect chart[22] == ended_legend

  variants = player.rows_after("\r")
  expect variants[22] == "The strain ended in season 1, and none of these variants went on."
  expect variants.sum(row => row.count("▂ 25%")) == 36
}

test "after EATEN, the chart says that the strain ended, but not until the seed is gathered" {
  var player = Player(91)
  _ = player.press("s".repeat(16) + "\r\r" + "sy".repeat(16))
  for key in ["f", "\r"] { expect not player.press(key).contains("ended") }
  expect player.app.chart == :variants and player.press("\r\r").contains("EATEN")

  chart = player.rows_after("\r")
  expect chart[4].starts_with("2 fair ") and chart[22] == ended_legend
  expect chart[5] == "The strain ended here, and 36 variants went with it."
  expect player.rows_after("\r")[22]
    == "The strain ended in season 2, and none of these variants went on."
}

test "a strain that ends in the last season leaves room for the plant's details" {
  var player = in_last_season()
  _ = player.lose()
  chart = player.rows_after("\r")
  expect chart[16].starts_with("8 ") and chart[22] == ended_legend
  expect chart[17..20]
    == ["The strain ended here, and 11 variants went with it.", "", "─".repeat(78)]
  expect chart[20].starts_with("Hazel, child of G") and chart[20].contains(", earliness ")
  expect chart[21].starts_with("Hidden genes: ") and chart[21].ends_with(" crown")
}

test "a packet that's refused has still gone back, so its strain didn't end" {
  var player = in_last_season()
  expect player.press("ss" + "e".repeat(14) + "\r\r").contains("REFUSED")
  chart = player.press("\r")
  expect chart.contains("• returned") and not chart.contains("ended")
  expect not player.press("\r").contains("ended")
}

import ./card { gene_column }
import ./pages { marked, read_rows, squeezed }
import ./players { Player, escape, left, right, up, with_the_four }

// Positions in the first row of packet 91.
const ada = 0
const abe = 1
const agnes = 2
const alf = 3
const alma = 4
const amos = 5

fn hidden_genes(page: Frame) -> List<Text> {
  rows = read_rows(page, gene_column)
  [rows[8], rows[11], rows[14]]
}

fn Player.crosses_listed(edit self) -> List<Text> {
  read_rows(@frame_after(""), 0, card_column)[19..23].filter(line => not line.is_empty())
}

fn Player.bees_mothers(self) -> List<Size> {
  seeds = @app.game.current().plants.map(plant => plant.seed)
  seeds.filter(seed => not seed.is_hand_crossed).filter_map(seed => seed.parents?.mother).sorted()
}

const unknown: List<Text> = [
  "Leaves ? may shield from rust",
  "Roots ? may shield from drought",
  "Crown ? may shield from mildew",
]

test "the crossing page opens on the first spared plant, and the arrows stop at the ends" {
  var player = with_the_four()
  first = player.press("h")
  expect first.contains("Ada, from the library's packet") and player.press(left) == first
  for name in ["Abe", "Alma", "Amos", "Amos"] {
    expect player.press(right).contains("{name}, from")
  }

  expect player.press(left).contains("Alma, from")
  expect player.press(each("\r", escape)).contains("the bees are busy")
  expect player.press("h") == first
}

test "the crossing page marks the variants that no other spared plant carries" {
  var player = with_the_four()
  expect marked(player.frame_after("h"), "!") == "Giant Giant"  // Ada has two copies.
  expect marked(player.frame_after(right), "!") == "Steady"
  expect marked(player.frame_after(right), "!") == "Spiced Sleepy"
  expect marked(player.frame_after(right), "!") == "Mild Honey"
}

test "l spends a leftover look on the plant that's shown" {
  var player = with_the_four()
  expect hidden_genes(player.frame_after("h" + right.repeat(3))) == unknown
  page = player.frame_after("l")
  expect hidden_genes(page)
    == ["Leaves ?Tender +1 ?Bitter ◆◆", "Roots ?Deep ◆◆ ?Shallow +1", "Crown ?Wiry ◆◆ ?Soft"]
  expect page.text().contains("2 looks left") and player.press("l") == page.text()

  page_of_ada = player.frame_after(left.repeat(3))
  expect hidden_genes(page_of_ada) == unknown and page_of_ada.text().contains("lens (2 left)")
}

test "what the lens showed in the garden still shows, and its looks stay spent" {
  var player = Player(91)
  expect not player.press("lslsleess" + "e".repeat(10) + "h").contains("may shield")
  expect not player.press(right).contains("may shield")
  page = player.frame_after(right.repeat(2))
  expect hidden_genes(page) == unknown and player.press("l") == page.text()
}

test "h does nothing while a plant is up, or if gathering the seed would lose the game" {
  var player = Player(91)
  before = player.press(
    each("", "s".repeat(15), "s" + "ey".repeat(15), "s".repeat(16) + "\r\r" + "sy".repeat(16))
  )
  expect player.app.screen is :garden and player.app.question is none
  expect player.press("h") == before and not before.contains("by hand")
}

test "a first hungry winter doesn't keep the crossing page shut" {
  var player = Player(91)
  expect player.press("s".repeat(16)).contains("h cross by hand")
  expect player.press("h").contains("Flower 1 of 16")
}

test "Space picks the mother, and then lets her go or makes the cross" {
  var player = with_the_four()
  opened = player.press("h")
  expect opened.contains("16 seeds are left to the bees.")
  expect player.press(" ").contains("The mother is Ada.") and player.press(" ") == opened

  crossed = player.cross(ada, amos)
  expect crossed.contains("14 seeds are left to the bees.") and crossed.contains("No mother")
  _ = player.cross(alma, ada)
  expect player.crosses_listed() == ["Ada with Amos", "Alma with Ada"]
  _ = player.press("u")
  expect player.crosses_listed() == ["Ada with Amos"]
  expect player.press("uu") == opened
}

test "the crossing page's list of keys offers just what can be done next" {
  var player = with_the_four()
  steps: List<(Str, Str)> = [
    ("h", "space pick mother l lens (3 left)"),
    (" ", "space let her go l lens (3 left)"),
    (right, "space pick father l lens (3 left)"),
    (" ", "space pick mother u take back l lens (3 left)"),
    ("l", "space pick mother u take back"),
  ]

  for (key, offered) in steps {
    expect read_rows(player.frame_after(key))[23] == "{offered} enter done ? rules q quit"
  }
}

test "a cross that's taken back leaves the packet as it would have been" {
  var player = with_the_four(), direct = with_the_four()
  _ = player.press("h")
  _ = player.cross(ada, amos)
  winter = player.frame_after("lu\r\r")
  expect winter.text() == direct.press("\r")
  expect read_rows(winter, 50, 56)[10..13] == ["6.3", "6.6", "8.8"]
  expect winter.text().contains("34 of 36") and winter.text().contains("good: Airy and Idle.")
  expect player.press("\r").contains("Bea, child of Amos and Ada")
  expect player.app.game.seasons == direct.app.game.seasons and player.bees_mothers().size == 16
}

test "a pair can be crossed four times, and a fifth cross is refused" {
  var player = with_the_four()
  _ = player.press("h")
  for _ in 0..4 { expect not player.cross(ada, abe).contains("Refused") }
  refused = player.cross(alma, amos)
  expect refused.contains("only 4 crosses a season") and refused.contains("The mother is Alma.")
  expect player.crosses_listed() == List.filled(4, "Ada with Abe")

  _ = player.press("\r\r\r")
  by_hand = player.app.game.current().plants.filter(plant => plant.seed.is_hand_crossed)
  expect by_hand.size == 8
  expect by_hand.all(
    plant => plant.seed.parents is some(pair) and (pair.mother, pair.father) == (ada, abe)
  )
  expect player.bees_mothers() == [ada, ada, abe, abe, alma, alma, amos, amos]
  expect player.press("s".repeat(16) + "h").contains("Crosses: 0 of 4")
  expect player.crosses_listed().is_empty()
}

test "a cross is refused if some plant would be left without a seed" {
  var player = Player(91)
  _ = player.press("s".repeat(16) + "h")
  _ = player.cross(ada, abe)
  refused = squeezed(player.cross(ada, agnes))
  expect refused.contains("12 seeds for 13 plants") and refused.contains("The mother is Ada.")
  expect not player.pick(ada).contains("Refused")
  _ = player.cross(agnes, alf)
  expect player.crosses_listed() == ["Ada with Abe", "Agnes with Alf"]
  _ = player.press("\r\r")
  expect player.bees_mothers() == List.filled_by(12, at => Size(4 + at))
}

test "a cross that was refused can take the place of one that's taken back" {
  var player = Player(91)
  _ = player.press("s".repeat(16) + "h")
  _ = player.cross(ada, abe)
  expect player.cross(ada, agnes).contains("Refused") and not player.press("u").contains("Refused")
  _ = player.press(" ")
  expect player.crosses_listed() == ["Ada with Agnes"]
}

test "leaving the crossing page keeps the crosses, and drops a half-made one" {
  var player = with_the_four()
  _ = player.press("h")
  _ = player.cross(ada, amos)
  expect player.pick(abe).contains("The mother is Abe.")
  expect player.press(each(escape, "\r")).contains("the bees are busy")
  reopened = player.press("h")
  expect reopened.contains("No mother") and player.crosses_listed() == ["Ada with Amos"]
  expect player.press(each("e", "s")) == reopened
}

test "the crossing page waits behind the rules, and behind the question about quitting" {
  var player = with_the_four()
  half_made = player.press("h " + right)
  expect player.press(each("?", "q")) != half_made and not player.session.has_quit()
  _ = player.press(" ul")
  expect player.press(escape) == half_made
}

test "a game that's retried has none of the last one's crosses" {
  var player = with_the_four(), fresh = Player(91)
  _ = player.press("h " + right + " \r\r\r")
  _ = player.lose()
  _ = player.press("ry")
  expect player.app.game.seasons == fresh.app.game.seasons and player.press("") == fresh.press("")
}

test "with a mother picked, any other plant shows what to expect of their seed" {
  var player = with_the_four()
  expect not player.press("h").contains("Expect") and not player.press(" ").contains("Expect")
  expect player.press(right).contains("Expect flavor 4.0, size 7.5 and earliness 9.5.")
  expect player.press(right.repeat(2)).contains("Expect flavor 6.0, size 8.0 and earliness 9.0.")
}

// Moves along the spared plants, from the first, until the page shows this text.
fn Player.look_for(edit self, text: Str) -> Text {
  var screen = @press(left.repeat(15))
  for _ in 0..15 {
    if not screen.contains(text) { screen = @press(right) }
  }

  expect screen.contains(text)
  screen
}

test "the crossing page says whether two plants are siblings, or half siblings" {
  var player = with_the_four()
  expect player.press("\r\r" + "s".repeat(16) + "h ").contains("Bea, child of Amos and Ada")
  expect player.look_for("Basil, child of Ada and Amos").contains("are siblings")
  expect player.look_for("Bess, child of Alma and Ada").contains("are half siblings")
  expect not player.look_for("Bonnie, child of Abe and Alma").contains("siblings")
  expect not player.look_for("Bea, child").contains("siblings")
}

test "no two plants from the library's packet are called siblings" {
  var player = Player(91)
  _ = player.press("s".repeat(16) + "h")
  _ = player.pick(each(0..16))
  _ = player.press(left.repeat(15))
  for _ in 0..16 {
    expect not player.press("").contains("siblings") and player.press(right).contains("mother is")
  }
}

test "a cross is named in winter, and its seeds in the garden, on the crossing page and the chart" {
  var player = with_the_four()
  _ = player.press("h")
  _ = player.cross(ada, amos)
  expect player.press("\r\r").contains("Ada with Amos")

  _ = player.press("\r")
  on_cards = player.find_hand_crossed("s")
  expect on_cards.size == 2
  _ = player.press("h")
  expect player.find_hand_crossed(right) == on_cards

  _ = player.press("\r\r\r")
  _ = player.lose()
  _ = player.press("\r" + up)
  expect player.app.chart == :family and player.find_hand_crossed(right) == on_cards
}

// Steps along a row of 16 with this key, and returns the positions that are called hand-crossed.
fn Player.find_hand_crossed(edit self, key: Str) -> List<Int> {
  var found = List<Int>()
  for at in 0..16 {
    screen = @press("")
    if screen.contains("hand-crossed") {
      expect screen.contains("child of Ada and Amos")
      found.push(at)
    }

    _ = @press(key)
  }

  found
}

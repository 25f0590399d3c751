import ./card { gene_column }
import ./pages { read_rows }
import ./players { Player, escape, left, right, with_the_four }

fn marked(page: Frame) -> Text {
  words = read_rows(page, gene_column)[6..15].join(" ")
  words.words().filter_map(word => word.strip_prefix("!")).join(" ")
}

fn hidden_genes(page: Frame) -> List<Text> {
  rows = read_rows(page, gene_column)
  [rows[8], rows[11], rows[14]]
}

const unknown: List<Text> = [
  "Leaves ? may shield from rust",
  "Roots ? may shield from drought",
  "Crown ? may shield from mildew",
]

test "the page opens on the first spared plant, and the arrows stop at the ends" {
  var player = with_the_four()
  first = player.press("h")
  expect first.contains("Ada, from the library's packet") and player.press(left) == first
  for name in ["Abe", "Alma", "Amos", "Amos"] {
    expect player.press(right).contains("{name}, from")
  }

  expect player.press(left).contains("Alma, from")
  expect player.press(each("\r", escape)).contains("the bees are busy")
  expect player.press("h") == first
}

test "it marks the variants that no other spared plant carries" {
  var player = with_the_four()
  expect marked(player.frame_after("h")) == "Giant Giant"  // Ada has two copies.
  expect marked(player.frame_after(right)) == "Steady"
  expect marked(player.frame_after(right)) == "Spiced Sleepy"
  expect marked(player.frame_after(right)) == "Mild Honey"
}

test "l spends a leftover look on the plant that's shown" {
  var player = with_the_four()
  expect hidden_genes(player.frame_after("h" + right.repeat(3))) == unknown
  page = player.frame_after("l")
  expect hidden_genes(page)
    == ["Leaves Tender +1 Bitter ◆◆", "Roots Deep ◆◆ Shallow +1", "Crown Wiry ◆◆ Soft"]
  expect player.press("l") == page.text()

  page_of_ada = player.frame_after(left.repeat(3))
  expect hidden_genes(page_of_ada) == unknown and page_of_ada.text().contains("lens (2 left)")
}

test "what the lens showed in the garden still shows, and its looks stay spent" {
  var player = Player(91)
  expect not player.press("lslsleess" + "e".repeat(10) + "h").contains("may shield")
  expect not player.press(right).contains("may shield")
  amos = player.frame_after(right.repeat(2))
  expect hidden_genes(amos) == unknown and player.press("l") == amos.text()
}

test "h does nothing while a plant is up, or if gathering the seed would lose the game" {
  var player = Player(91)
  before = player.press(
    each("", "s".repeat(15), "s" + "ey".repeat(15), "s".repeat(16) + "\r\r" + "sy".repeat(16))
  )
  expect player.app.screen is :garden and player.app.question is none
  expect player.press("h") == before and not before.contains("by hand")
}

test "a first hungry winter doesn't keep the page shut" {
  var player = Player(91)
  expect player.press("s".repeat(16)).contains("h cross by hand")
  expect player.press("h").contains("Flower 1 of 16")
}

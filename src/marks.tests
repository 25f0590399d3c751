import extra/tui { Frame }
import ./card { card_column, gene_column }
import ./gardeners { small_row }
import ./model { unseen_line }
import ./pages { marked, read_rows, styles_of }
import ./players { Player, left, right, with_dot_up, with_the_four }
import ./season { Choice }

const honey = Variant { gene: :sugar, rank: 3 }
const deep = Variant { gene: :roots, rank: 3 }

test "a variant is marked until a plant that has it is spared" {
  var season = small_row(none)
  expect mark_of(honey, season, 0, Lens()) == :not_yet_spared
  first_choice = each(Choice.all)
  season.decide(first_choice)
  season.decide(:spare)
  expect mark_of(honey, season, 2, Lens())
    == if first_choice is :eat { :last_carrier } else { :safe }
}

test "a mark doesn't give away who else has a hidden variant" {
  var lens = Lens()
  lens.examine(0)
  expect mark_of(deep, small_row(none), 0, lens) == :unseen_elsewhere
  expect mark_of(deep, small_row(:drought), 0, lens) == :not_yet_spared
}

// The two lines that explain the marks.
fn explanations(page: Frame) -> List<Text> { read_rows(page, card_column)[15..17] }

test "a variant under the lens has a ? until the lens shows it on a spared plant" {
  var player = Player(91)
  ada = player.frame_after("l")
  expect marked(ada, "?") == "Tender Waxy Forked Deep Lush Wiry"
  expect marked(ada, "•") == "Bland Bland Nutty Muddy Giant Giant Firm Firm Slow Eager Swift Brisk"
  expect explanations(ada) == [unseen_line, "• None of your spared plants has this yet."]

  amos = player.frame_after("sseesl")
  genes = read_rows(amos, gene_column)
  expect [genes[8], genes[11], genes[14]]
    == ["Leaves Tender +1 ?Bitter ◆◆", "Roots Deep ◆◆ ?Shallow +1", "Crown Wiry ◆◆ ?Soft"]
}

test "a look at a plant that was then eaten makes nothing safe, and nor does an unseen spared one" {
  var player = Player(91)
  amos = player.frame_after(each("ssleesl", "sseesl"))
  expect marked(amos, "?") == "Tender Bitter Deep Shallow Wiry Soft"
}

test "on the crossing page, a look takes the ? from each variant that it shows again" {
  var player = Player(91)
  ada = player.frame_after("lsseesls" + "e".repeat(10) + "h")
  expect marked(ada, "?") == "Waxy Forked Lush" and marked(ada, "!") == "Giant Giant"
  expect explanations(ada) == [unseen_line, "! No other spared plant has this."]

  abe = player.frame_after(right)
  expect marked(abe, "?") == "" and explanations(abe)[0] == ""
  expect marked(player.frame_after("l"), "?") == "Smooth Matted"
  expect marked(player.frame_after(left), "?") == "Waxy Lush"
  expect marked(player.frame_after(right.repeat(3)), "?") == "Shallow"
}

test "the gene that the weather reveals keeps its own marks under the lens" {
  var player = with_dot_up()
  dot = player.frame_after("l")
  expect dot.text().contains("Season 4 of 8: rust blight") and dot.text().contains("Dot, child")
  expect read_rows(dot, gene_column)[8] == "Leaves •Waxy ◆ •Bitter ◆◆"
  expect marked(dot, "?") == "Forked Forked Wiry Lush"
}

test "on the crossing page, the gene that the weather reveals is unmarked if it's on another plant" {
  var player = with_dot_up()
  dot = player.frame_after("lssss" + "e".repeat(12) + "h")
  expect read_rows(dot, gene_column)[8] == "Leaves Waxy ◆ Bitter ◆◆"
  expect marked(dot, "?") == "Forked Forked Wiry Lush"
  expect explanations(dot) == [unseen_line, ""]
}

test "the last plant with a variant comes with a warning" {
  var player = Player(1)
  expect player.press("").contains("None of your spared plants has this yet.")
  expect player.press("e".repeat(12)).contains("! Eat it and you lose")
}

test "in the garden, a ! is red, and its line takes the place of the one for •" {
  var player = Player(91)
  astrid = player.frame_after("e".repeat(12) + "l")
  expect astrid.text().contains("Astrid, from") and marked(astrid, "!") == "Swift"
  expect marked(astrid, "•").words().count() == 11 and marked(astrid, "?").words().count() == 6
  expect styles_of(astrid, "!Swift") == [Style { color: :red, bold: true }]
  expect styles_of(astrid, each("•", "? You")) == [Style { color: :yellow }]
  for name in marked(astrid, "?").words() {
    expect styles_of(astrid, "?{name}") == [Style { color: :yellow }]
  }

  warning = "! Eat it and you lose Swift for good."
  expect explanations(astrid) == [unseen_line, warning]
  expect styles_of(astrid, warning) == [Style { color: :red }]
}

test "on the crossing page, a ! is yellow, and a gene that's unknown is dim" {
  var player = with_the_four()
  ada = player.frame_after("h")
  expect marked(ada, "!") == "Giant Giant"
  expect styles_of(ada, "!Giant") == [Style { color: :yellow, bold: true }]
  expect styles_of(ada, "! No other spared plant has this.") == [Style { color: :yellow }]
  expect styles_of(ada, "? may shield from rust") == [Style { dim: true }]
}

test "a question that leaves a ? in sight leaves its line too" {
  var player = Player(91)
  page = player.frame_after("e".repeat(14) + "l" + each("e", "q"))
  expect page.text().contains("Are you sure?") and explanations(page)[0] == unseen_line
}

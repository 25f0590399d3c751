// Draws a page with no terminal, and reads it back, for the screens' tests.
import extra/tui { Frame, Style }
import ./card { gene_column }
import ./paint { page_columns, page_rows }

pub fn drawn(draw: fn(edit Frame)) -> Frame {
  var page = Frame.new((page_columns, page_rows))
  draw(edit page)
  page
}

// The text with one space between its words, and none around them.
pub fn squeezed(text: Str) -> Text { text.words().list().join(" ") }

// Each row's words, in these columns.
pub fn read_rows(page: Frame, from: Size = 0, to: Size = page_columns) -> List<Text> {
  var rows = page.text().lines().map(line => {
    var part = ""
    for column, glyph in line.char_list() {
      if from <= column < to { part.push_char(glyph) }
    }

    squeezed(part)
  })

  rows.grow_to(page_rows, "")
  rows
}

// The variants on a plant's card that have this sign just before them, once for each copy.
pub fn marked(page: Frame, sign: Str) -> Text {
  genes = read_rows(page, gene_column)[6..15].join(" ")
  squeezed(genes.words().filter_map(word => word.strip_prefix(sign)).join(" "))
}

pub data Cell { glyph: Char, style: Style }

// Each row's cells, as far as its last one that isn't blank.
pub fn read_cells(page: Frame) -> List<List<Cell>> {
  page.runs().map(row => {
    row.flat_map(run => run.text.char_list().map(glyph => Cell { glyph, style: run.style }))
  })
}

// The styles that this text is written in, wherever it is on the page, with each listed once.
pub fn styles_of(page: Frame, text: Str) -> List<Style> {
  wanted = text.char_list()
  var styles = List<Style>()
  for row in read_cells(page) {
    for start in 0..row.size {
      cells = row[start..].first_items(wanted.size)
      if cells.map(cell => cell.glyph) != wanted { continue }
      for cell in cells { styles.push_unique(cell.style) }
    }
  }

  styles
}

table shading(is_dim: Bool, is_reversed: Bool) -> Str {
  false | false => " "
  true  | false => "~"
  false | true  => "^"
  true  | true  => "#"
}

// The page's rows, each after its number. A row with dim or reversed cells has a line under it that
// shows which they are.
pub fn pictured(page: Frame) -> Text {
  var picture = ""
  for number, row in read_cells(page) {
    picture.add("{number.zero_pad(2)}|{row.map(cell => "{cell.glyph}").join("")}\n")
    shades = row.map(cell => shading(cell.style.dim, cell.style.reverse)).join("")
    if not shades.is_blank() { picture.add("  |{shades.trim_end()}\n") }
  }

  picture
}

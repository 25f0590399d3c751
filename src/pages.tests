// Draws a page with no terminal, and reads it back, for the screens' tests.
import extra/tui { Frame, Style }
import ./paint { page_columns, page_rows }

pub fn drawn(draw: fn(edit Frame)) -> Frame {
  var page = Frame.new((page_columns, page_rows))
  draw(edit page)
  page
}

// The text with one space between its words, and none around them.
pub fn squeezed(text: Str) -> Text { text.words().list().join(" ") }

// Each row's words, in these columns.
pub fn read_rows(page: Frame, from: Size = 0, to: Size = page_columns) -> List<Text> {
  var rows = page.text().lines().map(line => {
    var part = ""
    for column, glyph in line.char_list() {
      if from <= column < to { part.push_char(glyph) }
    }

    squeezed(part)
  })

  rows.grow_to(page_rows, "")
  rows
}

pub data Cell { glyph: Char, style: Style }

// Each row's cells, as far as its last one that isn't blank.
pub fn read_cells(page: Frame) -> List<List<Cell>> {
  page.runs().map(row => {
    row.flat_map(run => run.text.char_list().map(glyph => Cell { glyph, style: run.style }))
  })
}

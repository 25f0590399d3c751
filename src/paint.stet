// The styles and drawing helpers that the screens share. Each screen is drawn on one fixed page.
import extra/tui { Frame, Run, Style }
import ./genes { Trait }

pub const page_columns = 80

// The list of keys takes one more row, which makes 24.
pub const page_rows = 23

pub const plain = Style {}
pub const strong = Style { bold: true }
pub const muted = Style { dim: true }
pub const good = Style { color: :green }
pub const caution = Style { color: :yellow }
pub const bad = Style { color: :red }
pub const blossom = Style { color: :yellow, bold: true }
pub const soil = Style { color: :numbered(94) }

pub table trait_style(wanted: Trait) -> Style {
  :flavor    => Style { color: :magenta }
  :size      => Style { color: :cyan }
  :earliness => Style { color: :green }
}

pub fn change_style(change: Int) -> Style {
  if change > 0 { good } else if change < 0 { bad } else { muted }
}

pub fn run(text: Str, style: Style = plain) -> Run { Run { text, style } }

// Writes text that ends just before `end_column`.
pub fn put_right(edit page: Frame, end_column: Int, row: Int, text: Str, style: Style) {
  page.put(end_column - text.char_count(), row, text, style)
}

pub fn paragraph(edit page: Frame, column: Int, top: Int, width: Size, runs: [Run]) {
  for row, line in tui.wrap(runs, width) { page.put_row(column, top + row, line) }
}

pub fn heading(edit page: Frame, title: Str, aside: Str) {
  page.put(1, 0, title, strong)
  put_right(edit page, page_columns - 1, 0, aside, plain)
}

pub fn rule(edit page: Frame, row: Int) { page.put(1, row, "─".repeat(page_columns - 2), muted) }

// A bar of `cells` cells, which is full if `filled` is that many or more.
pub fn bar(filled: Int, cells: Int, style: Style) -> List<Run> {
  shown = min(filled, cells)
  [run("■".repeat(shown), style), run("·".repeat(cells - shown), muted)]
}

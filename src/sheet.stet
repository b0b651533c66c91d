// Draws the message.
import extra/tui { Frame, Style }
import ./draft { Place, body }
import ./editor { Editor, Page }
import ./layout { Cell, Layout }

// `top` is the place at the top left, which moves as little as it must to show the cursor.
pub fn draw(edit frame: Frame, editor: Editor, edit top: Place) {
  layout = editor.layout(Page { columns: frame.columns, rows: frame.rows })
  cursor = layout.cell_at(editor.selection.cursor)
  top_row = first_row(layout, layout.cell_at(top).row, cursor.row, frame.rows)
  top = layout.place_near(top_row, 0)

  span = editor.selection.span()
  (first, last) = (span.first_place(), span.last_place())
  current_blank = editor.draft.blank_around(first)
  for cell in layout.cells[layout.find(top)..] {
    if cell.row >= top_row + frame.rows { break }
    style = Style {
      ..cell_style(editor, cell, cell.blank == current_blank),
      reverse: first <= cell.place < last,
    }

    frame.put(cell.column, cell.row - top_row, cell.shown(), style)
  }

  frame.cursor = (cursor.column, cursor.row - top_row)
}

fn first_row(layout: Layout, previous: Size, cursor_row: Size, height: Size) -> Size {
  without_gap = min(previous, max(layout.row_count() - height, 0))
  min(max(without_gap, cursor_row - height + 1), cursor_row)
}

// All the copies of the current blank light up, to show what typing will change.
fn cell_style(editor: Editor, cell: Cell, is_current: Bool) -> Style {
  if cell.blank == body { return Style {} }
  if is_current {
    return Style { color: :cyan, bold: true, italic: cell.role is :empty }
  }

  blank = editor.draft.blanks[cell.blank]
  if blank.pieces.is_empty() and blank.prompt.is_required {
    return Style { color: :yellow, italic: cell.role is :empty }
  }

  Style { dim: cell.role is not :text }
}

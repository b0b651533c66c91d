// Draws the message.
import unicode
import extra/tui { Frame, Style }
import ./draft { Place, body }
import ./editor { Editor, Page }
import ./layout { Cell, Layout }

// `top` is the place at the top left, which moves as little as it must to show the cursor.
pub fn draw(edit frame: Frame, editor: Editor, edit top: Place) {
  layout = editor.layout(Page { columns: frame.columns, rows: frame.rows })
  cursor = layout.cell_at(editor.selection.cursor)
  top_row = first_row(layout, layout.cell_at(top).row, cursor.row, frame.rows)
  top = layout.place_near(top_row, 0)

  span = editor.span()
  (first, last) = (span.first_place(), span.last_place())
  current_blank = editor.draft.blank_around(first)
  for cell in layout.cells[layout.find(top)..] {
    if cell.row >= top_row + frame.rows { break }
    style = Style {
      ..cell_style(editor, cell, cell.blank == current_blank),
      reverse: first <= cell.place < last,
    }

    frame.put(cell.column, cell.row - top_row, cell.shown(), style)
  }

  frame.cursor = (cursor.column, cursor.row - top_row)
  draw_choices(edit frame, editor, layout.cell_at(first).column, cursor.row - top_row)
}

// Lists the choices below the cursor's row, or above it if they fit better there.
fn draw_choices(edit frame: Frame, editor: Editor, column: Size, cursor_row: Int) {
  labels = editor.choices().map(choice => if choice.is_empty() { "(nothing)" } else { copy choice })
  width = labels.map(label => unicode.display_width(label)).max() else return

  rows_below = frame.rows - cursor_row - 1
  is_below = rows_below >= min(labels.size, cursor_row)
  count = min(labels.size, if is_below { rows_below } else { cursor_row })
  first_choice = max((editor.chosen() else 0) - count + 1, 0)
  left = max(min(column - 2, frame.columns - width - 3), 0)
  top = if is_below { cursor_row + 1 } else { cursor_row - count }
  for row in 0..count {
    is_chosen = editor.chosen() == first_choice + row
    label = unicode.pad_end(labels[first_choice + row], width)
    style = Style { color: :white, background: :blue, bold: is_chosen }
    frame.put(left, top + row, "{if is_chosen { "▸" } else { " " }} {label} ", style)
  }
}

fn first_row(layout: Layout, previous: Size, cursor_row: Size, height: Size) -> Size {
  without_gap = min(previous, max(layout.row_count() - height, 0))
  min(max(without_gap, cursor_row - height + 1), cursor_row)
}

// All the copies of the current blank light up, to show what typing will change.
fn cell_style(editor: Editor, cell: Cell, is_current: Bool) -> Style {
  if cell.blank == body { return Style { dim: cell.role is :section_mark } }
  if is_current {
    return Style { color: :cyan, bold: true, italic: cell.role is :empty }
  }

  blank = editor.draft.blanks[cell.blank]
  if blank.pieces.is_empty() and blank.prompt.is_required {
    return Style { color: :yellow, italic: cell.role is :empty }
  }

  Style { dim: cell.role is not :text }
}

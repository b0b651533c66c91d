// Lays the draft out in rows of cells, for drawing it and for moving the cursor through it.
import unicode
import extra/tui
import ./characters { has_word_char }
import ./draft { BlankId, Draft, Piece, Place, body }

const tab_width = 4

// Each copy of a blank is drawn between two marks, so that every place has a cell of its own. An
// `empty` cell stands for both a blank's missing text and its closing mark. A section has two
// marks as well.
pub type Role = text | opening | closing | empty | section_mark | end_of_message

pub data Cell {
  role: Role,
  text: Text,      // One grapheme, in the case that it's shown in, or else the mark.
  place: Place,    // The place just before this cell.
  blank: BlankId,  // The innermost blank that it belongs to.
  row: Size = 0,
  column: Size = 0,
}

pub fn Cell.is_line_break(self) -> Bool { @text.ends_with("\n") }

pub fn Cell.shown(self) -> Text {
  if @is_line_break() or @role is :end_of_message { return " " }
  if @text == "\t" { " ".repeat(tab_width) } else { @text }
}

// The cells are in the order of their places.
pub type Layout { pub readonly cells: List<Cell> } where cells.size > 0

// Lays out only the line that `center` is on and `reach` lines to each side, so this takes no
// longer for having more lines beyond those. A key still does, since term_ui copies the whole
// message for each: an arrow takes about 14 ms in 1 MB, and under 1 ms in 100 lines.
pub fn Layout.new(draft: Draft, center: Place, reach: Size, columns: Size) -> Layout {
  pieces = draft.blanks[body].pieces
  var start = line_start(draft, center[0]), end = line_end(draft, center[0])
  for _ in 0..reach {
    if start > 0 { start = line_start(draft, start - 1) }
    end = line_end(draft, end)
  }

  var cells = List<Cell>()
  add_cells(edit cells, draft, body, [], start, end)
  if end == pieces.size {
    cells.push(Cell { role: :end_of_message, text: "", place: [end], blank: body })
  }

  wrap(edit cells, columns)
  Layout { cells }
}

fn is_line_break(draft: Draft, piece: Piece) -> Bool {
  piece.content == :char('\n') and draft.shows(piece)
}

fn line_start(draft: Draft, index: Size) -> Size {
  before = draft.blanks[body].pieces[..index]
  if before.find_last_where(piece => is_line_break(draft, piece)) is some(at) { at + 1 } else { 0 }
}

// Returns the position after the line's break.
fn line_end(draft: Draft, index: Size) -> Size {
  rest = draft.blanks[body].pieces[index..]
  at = rest.find_where(piece => is_line_break(draft, piece)) else return index + rest.size
  index + at + 1
}

// Adds the cells for the pieces from `start` to `end` of a blank, whose copy is at `path`.
fn add_cells(
  edit cells: List<Cell>,
  draft: Draft,
  id: BlankId,
  path: [Size],
  start: Size,
  end: Size,
) {
  pieces = draft.blanks[id].pieces
  var at = start
  while at < end {
    // Only a section's mark can come after hidden pieces, and its place is before those.
    hidden_size = pieces[at..end].find_where(piece => draft.shows(piece)) else return
    content = pieces[at + hidden_size].content
    if content is :opening | :closing {
      text = if content is :opening { "«" } else { "»" }
      cells.push(Cell { role: :section_mark, text, place: path + [at], blank: id })
      at += hidden_size + 1
    } else if content is :blank(inner, letter_case) {
      first = cells.size
      add_copy(edit cells, draft, inner, path + [at])

      var texts = List<Text>()
      for cell in cells[first..] {
        if cell.role is :text { texts.push(cell.text) }
      }

      var converted = letter_case.apply_each(texts).reversed()
      for edit cell in cells[first..] {
        if cell.role is :text {
          cell.text = converted.pop() else panic("each text was converted")
        }
      }

      at += 1
    } else {
      run_size = pieces[at..end].find_where(piece => piece.content is not :char(_)) else (end - at)
      for grapheme in unicode.graphemes(draft.text_of(pieces[at..at + run_size])) {
        cells.push(Cell { role: :text, text: grapheme, place: path + [at], blank: id })
        at += grapheme.char_count()
      }
    }
  }
}

fn add_copy(edit cells: List<Cell>, draft: Draft, id: BlankId, path: [Size]) {
  blank = draft.blanks[id]
  cells.push(Cell { role: :opening, text: "‹", place: path, blank: id })
  add_cells(edit cells, draft, id, path, 0, blank.pieces.size)

  place = path + [blank.pieces.size]
  if blank.pieces.is_empty() {
    hint = if blank.prompt.is_required { "…" } else { "?" }
    cells.push(Cell { role: :empty, text: "{blank.prompt.name}{hint}›", place, blank: id })
  } else {
    cells.push(Cell { role: :closing, text: "›", place, blank: id })
  }
}

// Gives each cell its row and column. A row breaks after a space if it can. The last column is
// kept for that space, or for the cursor at the end of a line.
fn wrap(edit cells: [Cell], columns: Size) {
  var row = 0, column = 0, row_start = 0, word_start = 0, at = 0
  while at < cells.size {
    shown = cells[at].shown()
    width = tui.display_width(shown)
    is_space = shown.is_blank()
    room = if is_space { columns } else { columns - 1 }
    if column + width > room and at > row_start {
      if not is_space and word_start > row_start { at = word_start }
      (row, column, row_start) = (row + 1, 0, at)
      continue
    }

    (cells[at].row, cells[at].column) = (row, column)
    column += width
    if cells[at].is_line_break() { (row, column, row_start) = (row + 1, 0, at + 1) }
    at += 1
    if is_space { word_start = at }
  }
}

pub fn Layout.row_count(self) -> Size { @cells[@cells.size - 1].row + 1 }

// Returns the position of the cell that a place is at or in, or of the nearest that was laid out.
pub fn Layout.find(self, place: Place) -> Size {
  max(@cells.partition_point(cell => cell.place <= place) - 1, 0)
}

pub fn Layout.cell_at(self, place: Place) -> read Cell { @cells[@find(place)] }

// Returns the place in a row that's nearest to a column. Rows off either end count as that end's.
pub fn Layout.place_near(self, row: Int, column: Size) -> Place {
  nearest_row = row.clamp(0, @row_count() - 1)
  end = @cells.partition_point(cell => (cell.row, cell.column) <= (nearest_row, column))
  @cells[end - 1].place
}

pub fn Layout.place_before(self, place: Place) -> Place {
  @cells[max(@cells.partition_point(cell => cell.place < place) - 1, 0)].place
}

pub fn Layout.place_after(self, place: Place) -> Place {
  @cells[min(@find(place) + 1, @cells.size - 1)].place
}

pub fn Layout.word_start_before(self, place: Place) -> Place {
  word_end = @cells[..@find(place)].find_last_where(shows_word_char) else 0
  gap = @cells[..word_end].find_last_where(cell => not shows_word_char(cell))
    else return @cells[0].place
  @cells[gap + 1].place
}

pub fn Layout.word_end_after(self, place: Place) -> Place {
  rest = @cells[@find(place)..]
  word_start = rest.find_where(shows_word_char) else (rest.size - 1)
  size = rest[word_start..].find_where(cell => not shows_word_char(cell)) else 0
  rest[word_start + size].place
}

fn shows_word_char(cell: Cell) -> Bool { cell.role is :text and has_word_char(cell.text) }

// Typing, deleting, moving and undoing.
import ./draft { Blank, Draft, Piece, Place, Splice, body, pieces_of }
import ./layout { Layout }
import ./selection { Selection, Span }

pub type Motion =
  | left
  | right
  | word_left
  | word_right
  | up
  | down
  | page_up
  | page_down
  | row_start
  | row_end
  | top
  | bottom

// The size of the area that shows the message.
pub data Page { columns: Size, rows: Size }

// An edit that undo or redo can make, with the selections that go with it.
type Step { splice: Splice, before: Selection, after: Selection }

// What the last key did. After a move up or down, it has the column to stay in.
type LastAction = typed | erased | changed_row(Size) | other

pub type Editor {
  pub readonly draft: Draft,
  pub readonly selection: Selection = Selection.at([0]),
  pub readonly edit_count: Int = 0,
  undo_steps: List<Step> = [],
  redo_steps: List<Step> = [],
  last_action: LastAction = :other,
}

pub fn Editor.new(text: Str) -> Editor { Editor { draft: Draft.new(text) } }

pub fn Editor.layout(self, page: Page) -> Layout {
  Layout.new(@draft, @selection.cursor, page.rows, page.columns)
}

// Returns the innermost blank that holds the whole selection, which may be the body.
pub fn Editor.current_blank(self) -> read Blank {
  @draft.blanks[@draft.blank_around(@selection.span().first_place())]
}

pub fn Editor.selected_pieces(self) -> [Piece] {
  span = @selection.span()
  @current_blank().pieces[span.start..span.end]
}

pub fn Editor.select(edit self, take selection: Selection) {
  @selection = selection
  @last_action = :other
}

pub fn Editor.select_all(edit self) {
  @select(Span { path: [], start: 0, end: @draft.blanks[body].pieces.size }.selected())
}

pub fn Editor.move(edit self, motion: Motion, is_selecting: Bool, page: Page) {
  layout = @layout(page)
  cursor = @selection.cursor
  here = layout.cell_at(cursor)
  column = if @last_action is :changed_row(kept) { kept } else { here.column }
  leaves_selection = not is_selecting and not @selection.is_empty()
  target: Place = match motion {
    :left if leaves_selection => @selection.span().first_place()
    :right if leaves_selection => @selection.span().last_place()
    :left => layout.place_before(cursor)
    :right => layout.place_after(cursor)
    :word_left => layout.word_start_before(cursor)
    :word_right => layout.word_end_after(cursor)
    :up => layout.place_near(here.row - 1, column)
    :down => layout.place_near(here.row + 1, column)
    :page_up => layout.place_near(here.row - page.rows, column)
    :page_down => layout.place_near(here.row + page.rows, column)
    :row_start => layout.place_near(here.row, 0)
    :row_end => layout.place_near(here.row, page.columns)
    :top => [0]
    :bottom => [@draft.blanks[body].pieces.size]
  }

  @select(Selection {
    anchor: if is_selecting { @selection.anchor } else { target },
    cursor: target,
  })

  if motion is :up | :down | :page_up | :page_down { @last_action = :changed_row(column) }
}

// Puts the text in place of the selection, as one step for undo.
pub fn Editor.insert(edit self, text: Str) {
  if text.is_empty() and @selection.is_empty() { return }
  @replace(@selection.span(), pieces_of(text))
}

// Undo takes back a word at a time, with the space that follows it.
pub fn Editor.type_char(edit self, char: Char) {
  span = @selection.span()
  continues_word = @last_action is :typed
    and @current_blank().pieces[span.start - 1].content is :char(previous)
    and not previous.is_space()
  @insert("{char}")
  if continues_word {
    _ = @undo_steps.pop()
    edit word = @undo_steps.last() else panic("typing made a step")
    word.splice.end += 1
    word.before = @selection
  }

  @last_action = :typed
}

// Deletes the selection, or else the grapheme on one side of the cursor. From inside a blank it
// stops at the edge. From outside it selects the blank first, since that may hold a lot.
pub fn Editor.erase(edit self, is_forward: Bool, page: Page) {
  var span = @selection.span()
  if @selection.is_empty() {
    layout = @layout(page)
    cursor = @selection.cursor
    neighbor = if is_forward { layout.place_after(cursor) } else { layout.place_before(cursor) }
    if neighbor == cursor or neighbor.size < cursor.size { return }
    span = Selection { anchor: neighbor, cursor }.span()
    if neighbor.size > cursor.size { return @select(span.selected()) }
  }

  @replace(span, [])
  @last_action = :erased
}

// Makes an edit that can be undone, and leaves the cursor after the new pieces.
fn Editor.replace(edit self, span: Span, take pieces: List<Piece>) {
  after = Selection.at(span.path + [span.start + pieces.size])
  blank = @draft.blank_around(span.first_place())
  splice = Splice { blank, start: span.start, end: span.end, pieces }
  undo = @perform(Step { splice, before: @selection, after })
  @undo_steps.push(undo)
  @redo_steps.clear()
}

pub fn Editor.undo(edit self) {
  step = @undo_steps.pop() else return
  redo = @perform(step)
  @redo_steps.push(redo)
}

pub fn Editor.redo(edit self) {
  step = @redo_steps.pop() else return
  undo = @perform(step)
  @undo_steps.push(undo)
}

// Returns the step that reverses this one.
fn Editor.perform(edit self, take step: Step) -> Step {
  Step { splice, before, after } = take step
  reverse_splice = @draft.apply(splice)
  @select(after)
  @edit_count += 1
  Step { splice: reverse_splice, before: after, after: before }
}

// Moving the cursor, and selecting with it.
part of editor

pub type Motion =
  | left
  | right
  | word_left
  | word_right
  | up
  | down
  | page_up
  | page_down
  | row_start
  | row_end
  | top
  | bottom

pub fn Editor.move(edit self, motion: Motion, is_selecting: Bool, page: Page) {
  layout = @layout(page)
  cursor = @selection.cursor
  here = layout.cell_at(cursor)
  column = if @last_action is :changed_row(kept) { kept } else { here.column }
  leaves_selection = not is_selecting and not @selection.is_empty()
  target: Place = match motion {
    :left if leaves_selection => @span().first_place()
    :right if leaves_selection => @span().last_place()
    :left => layout.place_before(cursor)
    :right => layout.place_after(cursor)
    :word_left => layout.word_start_before(cursor)
    :word_right => layout.word_end_after(cursor)
    :up => layout.place_near(here.row - 1, column)
    :down => layout.place_near(here.row + 1, column)
    :page_up => layout.place_near(here.row - page.rows, column)
    :page_down => layout.place_near(here.row + page.rows, column)
    :row_start => layout.place_near(here.row, 0)
    :row_end => layout.place_near(here.row, page.columns)
    :top => [0]
    :bottom => [@draft.blanks[body].pieces.size]
  }

  if not is_selecting { @selection.anchor = target }
  @selection.cursor = target
  changes_row = motion is :up | :down | :page_up | :page_down
  @last_action = if changes_row { :changed_row(column) } else { :other }
}

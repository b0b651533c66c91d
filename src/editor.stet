// The message with its selection, and the only ways to change it: `replace`, `undo` and `redo`. The
// commands that are built on those are in the parts.
part motions, typing, expanding, choices, clipboard, proofs/clipboard

import ./characters { is_word_char, text_from }
import ./draft {
  Blank, BlankId, Draft, Home, Piece, Place, Splice, blank_along, body, copy_at, is_spliced,
  message, pieces_of,
}
import ./excerpt
import ./history { History, Step, contents, is_back, same_message }
import ./layout { Layout }
import ./library { Library, Snippet }
import ./selection { Selection, Span }
import ./stops
import ./template { Template }
import ./text_keys { TextKey }
import ./trigger

// The size of the area that shows the message.
pub data Page { columns: Size, rows: Size }

// What the last key did. A word is fresh if it has just been typed or corrected, and `fresh_gaps`
// counts the gaps, back from the cursor's own, at which such a word would end.
type LastAction =
  | typed(fresh_gaps: Size)
  | erased(fresh_gaps: Size)
  | changed_row(column: Size)  // The cursor tries to stay in this column.
  | other

fn LastAction.fresh_gaps(self) -> Size {
  match self {
    :typed(count) | :erased(count) => count
    :changed_row(_) | :other => 0
  }
}

pub type Editor {
  pub readonly draft: Draft,
  pub readonly selection: Selection = Selection.at([0]),
  pub readonly edit_count: Int = 0,
  history: History = History.new(),
  last_action: LastAction = :other,
  clipboard: Clipboard = Clipboard {},
}
  claim @history.belongs_to(@draft)

  // No edit loses an earlier draft.
  claim every method except [undo, redo] { (old @history.past).is_prefix_of(@history.past) }

  // Any change can be undone by itself, to the draft as it was. But typing may join the step
  // before.
  claim every method except [undo, redo, type_char, type_chars, type_ahead, end_word] {
    if @history.past.size > old @history.past.size {
      is_back(contents(old @draft), @history.past[old @history.past.size])
    } else {
      @draft == old @draft
    }
  }

  // Every change is counted, which is how the program knows to ask before it quits.
  claim every method {
    @edit_count > old @edit_count or (@edit_count == old @edit_count and @draft == old @draft)
  }

pub fn Editor.new(text: Str) -> Editor { Editor { draft: Draft.new(text) } }

pub fn Editor.layout(self, page: Page) -> Layout {
  Layout.new(@draft, @selection.cursor, page.rows, page.columns)
}

pub fn Editor.span(self) -> Span { @selection.span(@draft) }

// Returns the innermost blank that holds the whole selection, which may be the body.
pub fn Editor.current_blank(self) -> read Blank {
  @draft.blanks[@draft.blank_around(@span().first_place())]
}

pub fn Editor.selected_pieces(self) -> [Piece] {
  span = @span()
  @current_blank().pieces[span.start..span.end]
}

fn Editor.home_of(self, span: Span) -> Home { @draft.home_of(span.first_place()) }

pub fn Editor.selected_text(self) -> Text { @draft.text_of(@selected_pieces()) }

pub fn Editor.select(edit self, take selection: Selection) {
  (@selection, @last_action) = (selection, :other)
}

pub fn Editor.select_all(edit self) { @select(Span.of_blank(@draft, body, []).selected()) }

// Makes an edit that can be undone. By default the cursor ends up after the new pieces.
fn Editor.replace(
  edit self,
  span: Span,
  take pieces: List<Piece>,
  selected: Span? = none,
  action: LastAction = :other,
) {
  claim @history.past == old @history.past + [contents(old @draft)] and @history.future.is_empty()
  claim blank_along(old @draft, body, span.path) is some(id)
    and is_spliced(
      (old @draft).blanks,
      Splice { blank: id, start: span.start, end: span.end, pieces: old pieces },
      @draft.blanks,
    )

  end = span.start + pieces.size
  blank = @draft.blank_around(span.first_place())
  splice = Splice { blank, start: span.start, end: span.end, pieces }

  spec earlier = contents(@draft)

  // allow(slow-guard): the check only loops over the pieces that are being inserted.
  undo = @draft.apply(splice)
  after = (selected else Span { path: span.path, start: end, end }).in_sight(@draft).selected()
  step = Step { edit_number: @edit_count, splice: undo, before: @selection, after }
  @history.record(step, proof_only(earlier))
  @finish_edit(after, action)
}

pub fn Editor.undo(edit self) {
  claim if (old @history.past).last() is some(earlier) {
    is_back(earlier, contents(@draft))
      and @history.past + [earlier] == old @history.past
      and @history.future == old @history.future + [contents(old @draft)]
  } else {
    @draft == old @draft
      and @history.past == old @history.past
      and @history.future == old @history.future
  }

  claim every was: Draft {
    if (old @history.past).last() == contents(was) { message(@draft) == message(was) }
  } by {
    if is_back(contents(was), contents(@draft)) { same_message(was, @draft) }
  }

  if @history.undo(edit @draft) is some(selection) { @finish_edit(selection) }
}

pub fn Editor.redo(edit self) {
  claim if (old @history.future).last() is some(later) {
    is_back(later, contents(@draft))
      and @history.future + [later] == old @history.future
      and @history.past == old @history.past + [contents(old @draft)]
  } else {
    @draft == old @draft
      and @history.past == old @history.past
      and @history.future == old @history.future
  }

  claim every was: Draft {
    if (old @history.future).last() == contents(was) { message(@draft) == message(was) }
  } by {
    if is_back(contents(was), contents(@draft)) { same_message(was, @draft) }
  }

  if @history.redo(edit @draft) is some(selection) { @finish_edit(selection) }
}

fn Editor.finish_edit(edit self, take selection: Selection, action: LastAction = :other) {
  (@selection, @last_action) = (selection, action)
  @edit_count += 1
}

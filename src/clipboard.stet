// Cutting, copying and pasting.
part of editor

// `template` is for a paste with no links. If it was cut, a paste may be a move instead.
type Clipboard { template: Template = Template.new(), cut: Cut? = none }

// The pieces are shared, since the program's state is copied for each key.
type Cut {
  edit_number: Int,
  blank: BlankId,                 // The blank that the pieces left.
  gap: Span,                      // Where they were, in the copy that they were cut from.
  pieces: Frozen<List<Piece>>,    // As they were typed.
  as_shown: Frozen<List<Piece>>,  // In that copy's case.
  selection: Selection,           // Where the cut left the cursor.
}

pub fn Editor.copy_selection(edit self) {
  @clipboard = Clipboard { template: excerpt.template_of(@draft, @span()) }
}

pub fn Editor.cut(edit self) {
  claim @is_just_cut_from(old @draft)

  spec before = @draft
  @copy_selection()
  span = @span()
  blank = @home_of(span).blank
  pieces = Frozen.of(copy @selected_pieces())
  as_shown = if blank == body { pieces } else { Frozen.of(excerpt.shown_pieces(@draft, span)) }
  edit_number = @edit_count
  @replace(span, [])
  proof same_path(before, @draft, body, span.path)
  gap = Span { ..span, end: span.start }
  @clipboard.cut = Cut { edit_number, blank, gap, pieces, as_shown, selection: @selection }
}

pub fn Editor.paste(edit self) {
  // Pasting a cut straight back leaves every blank and section as it was, with its text and links.
  claim every before: Draft {
    if (old self).is_just_cut_from(before) {
      @draft.blanks == before.blanks
        and @draft.wordings == before.wordings
        and message(@draft) == message(before)
    }
  } by {
    if is_back(contents(before), contents(@draft)) { same_message(before, @draft) }
  }

  span = @span()
  home = @home_of(span)
  if @clipboard.cut is some(cut) and @history.has(cut.edit_number) {
    if @way_back(cut) is some(gap) { return @replace(gap, cut.pieces) }
    if cut.pieces_to_move(home) is some(pieces) {
      moved = @draft.add_moved(pieces, home)
      return @replace(span, moved)
    }
  }

  if @clipboard.template.parts.is_empty() { return }
  pieces = @draft.add_passage(@clipboard.template, home)
  @replace(span, pieces)
}

// Returns the gap that the cut left, if a paste would go straight back there. If the cut hid every
// copy of its blank, the cursor can't be in that gap, so it's enough to be where the cut sent it.
fn Editor.way_back(self, cut: Cut) -> Span? {
  if not @history.ends_with(cut.edit_number) { return none }
  span = @span()
  if @home_of(span).blank == cut.blank {
    if (span.start, span.end) == (cut.gap.start, cut.gap.end) { span } else { none }
  } else {
    if @selection == cut.selection { cut.gap } else { none }
  }
}

// A cut can move within its own blank, or to outside them all.
fn Cut.pieces_to_move(self, home: Home) -> List<Piece>? {
  if home.blank == @blank { return leaving_passages(@pieces) }
  if home.blank == body { leaving_passages(@as_shown) } else { none }
}

// Text leaves its passage unless one of that passage's blanks goes with it. Otherwise moving a word
// would take along the passage's end, where Tab stops.
fn leaving_passages(pieces: [Piece]) -> List<Piece> {
  kept = Set.of(pieces.filter(piece => piece.content is :blank(_, _)).map(piece => piece.passage))
  pieces.map(piece => if kept.has(piece.passage) {
    piece
  } else {
    Piece { ..piece, passage: none }
  })
}

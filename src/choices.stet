// The list of a blank's choices.
part of editor

// Returns the current blank's choices while all of it is selected. An empty one that the cursor is
// only passing through on its way up or down offers none, or it would trap those keys.
pub fn Editor.choices(self) -> [Text] {
  blank = @current_blank()
  is_whole = @selected_pieces().size == blank.pieces.size
  is_passing = @last_action is :changed_row(_)
  if is_whole and not is_passing and blank.prompt.values.size > 1 {
    blank.prompt.values
  } else {
    []
  }
}

// Returns which choice the current blank holds, or none if the user has typed something else.
pub fn Editor.chosen(self) -> Size? {
  text = @selected_text()
  @choices().find_where(choice => choice == text)
}

// Takes the next choice or the previous one, going round at either end.
pub fn Editor.choose(edit self, is_next: Bool) {
  require @choices().size > 0

  choices = @choices()
  position = if is_next { (@chosen() else -1) + 1 } else { (@chosen() else 0) - 1 }
  pieces = pieces_of(choices[position.floor_mod(choices.size)])
  span = @span()
  @replace(span, pieces, Span { ..span, end: pieces.size })
}

// Typing and erasing, which decide whether the word at the cursor is fresh enough to expand.
part of editor

// Puts the text in place of the selection, as one step for undo.
pub fn Editor.insert(edit self, text: Str) {
  if text.is_empty() and @selection.is_empty() { return }
  @replace(@span(), @pieces_for(text))
}

// Returns the pieces for some text that's to take the selection's place.
fn Editor.pieces_for(self, text: Str) -> List<Piece> { pieces_of(text, @home_of(@span()).wording) }

pub fn Editor.type_char(edit self, char: Char) {
  claim @history.past == old @history.past + [contents(old @draft)]
    or (@history.past == old @history.past and (old @last_action) is :typed(_))

  @type_chars([char])
}

// Types the first of these keys in one edit, since each edit takes time with the length of
// the message, and returns how many. It stops short of any that might do more than add itself.
pub fn Editor.type_ahead(edit self, keys: [TextKey], library: Library) -> Size {
  // In a section, any key might hide the copy that the cursor is in.
  if @last_action is not :typed(_) or @draft.is_in_section(@span().path) { return 0 }

  var chars = List<Char>(), word_start: Size? = if is_word_break(@char_before()) { 0 } else { none }
  for key in keys {
    char = key.typed else break
    if char.is_space() {
      start = word_start else break
      if trigger.may_expand(library, chars[start..]) { break }
      word_start = chars.size + 1
    }

    chars.push(char)
  }

  if not chars.is_empty() { @type_chars(chars) }
  chars.size
}

// Undo takes back a word at a time, with the space that follows it.
fn Editor.type_chars(edit self, chars: [Char]) {
  claim if chars.size == 1 {
    @history.past == old @history.past + [contents(old @draft)]
      or (@history.past == old @history.past and (old @last_action) is :typed(_))
  }

  (span, before) = (@span(), @char_before())
  continues_word = @last_action is :typed(_) and before is not none and not is_word_break(before)
  fresh_gaps = @last_action.fresh_gaps_after_typing(before, chars)
  @replace(span, @pieces_for(text_from(chars)), action: :typed(fresh_gaps))
  if continues_word { @history.join_last_steps(@draft) }
  for at in 1..chars.size {
    if chars[at - 1].is_space() { @history.split_last_step(span.path, span.start + at, @draft) }
  }
}

// `before` is the character in front of these. Beginning a word leaves only that one fresh.
fn LastAction.fresh_gaps_after_typing(self, before: Char?, chars: [Char]) -> Size {
  var count = @fresh_gaps(), previous = before
  for char in chars {
    count = if is_word_break(previous) and not char.is_space() { 1 } else { count + 1 }
    previous = char
  }

  count
}

// Returns the character before the selection, unless an edge is there.
fn Editor.char_before(self) -> Char? {
  some(:char(char)) = @current_blank().pieces[..@span().start].last()?.content else return none
  char
}

fn is_word_break(char: Char?) -> Bool { char is some(known) and known.is_space() }

// Deletes the selection, or else the grapheme on one side of the cursor. From inside a blank or a
// section it stops at the edge. From outside it selects that first, since it may hold a lot.
pub fn Editor.erase(edit self, is_forward: Bool, page: Page) {
  var span = @span()
  if @selection.is_empty() {
    layout = @layout(page)
    cursor = @selection.cursor
    neighbor = if is_forward { layout.place_after(cursor) } else { layout.place_before(cursor) }
    span = Selection { anchor: neighbor, cursor }.span(@draft)
    if neighbor == cursor or not span.has_end_at(cursor) { return }
    if not span.has_end_at(neighbor) { return @select(span.selected()) }
  }

  @replace(span, [], action: :erased(@fresh_gaps_after_erasing(span, is_forward)))
}

// Erasing corrects the word before it only if it begins with a letter or a digit. A Delete that
// follows other erasing doesn't, since its letter may have been beyond a space that's now gone.
fn Editor.fresh_gaps_after_erasing(self, span: Span, is_forward: Bool) -> Size {
  if is_forward and @last_action is :typed(count) | :erased(count) { return count }
  erased = @draft.chars_of(@current_blank().pieces[span.start..span.end])
  is_correction = erased.first() is some(first) and is_word_char(first)
  max(@last_action.fresh_gaps() - (span.end - span.start), if is_correction { 1 } else { 0 })
}

// Typing, deleting, moving, cutting, pasting and undoing.
part clipboard, proofs/clipboard

import ./characters { is_word_char, text_from }
import ./draft {
  Blank, BlankId, Draft, Home, Piece, Place, Splice, blank_along, body, copy_at, is_spliced,
  message, pieces_of,
}
import ./excerpt
import ./history { History, Step, contents, is_back, same_message }
import ./layout { Layout }
import ./library { Library, Snippet }
import ./selection { Selection, Span }
import ./stops
import ./template { Template }
import ./trigger

pub type Motion =
  | left
  | right
  | word_left
  | word_right
  | up
  | down
  | page_up
  | page_down
  | row_start
  | row_end
  | top
  | bottom

// The size of the area that shows the message.
pub data Page { columns: Size, rows: Size }

// What the last key did. A word is fresh if it has just been typed or corrected, and `fresh_gaps`
// counts the gaps, back from the cursor's own, at which such a word would end.
type LastAction =
  | typed(fresh_gaps: Size)
  | erased(fresh_gaps: Size)
  | changed_row(column: Size)  // The cursor tries to stay in this column.
  | other

fn LastAction.fresh_gaps(self) -> Size {
  match self {
    :typed(count) | :erased(count) => count
    :changed_row(_) | :other => 0
  }
}

pub type Editor {
  pub readonly draft: Draft,
  pub readonly selection: Selection = Selection.at([0]),
  pub readonly edit_count: Int = 0,
  history: History = History.new(),
  last_action: LastAction = :other,
  clipboard: Clipboard = Clipboard {},
}
  claim @history.belongs_to(@draft)

  // No edit loses an earlier draft.
  claim every method except [undo, redo] { (old @history.past).is_prefix_of(@history.past) }

  // Any change can be undone by itself, to the draft as it was. But typing may join the step
  // before.
  claim every method except [undo, redo, type_char, type_chars, type_ahead, end_word] {
    if @history.past.size > old @history.past.size {
      is_back(contents(old @draft), @history.past[old @history.past.size])
    } else {
      @draft == old @draft
    }
  }

  // Every change is counted, which is how the program knows to ask before it quits.
  claim every method {
    @edit_count > old @edit_count or (@edit_count == old @edit_count and @draft == old @draft)
  }

pub fn Editor.new(text: Str) -> Editor { Editor { draft: Draft.new(text) } }

pub fn Editor.layout(self, page: Page) -> Layout {
  Layout.new(@draft, @selection.cursor, page.rows, page.columns)
}

pub fn Editor.span(self) -> Span { @selection.span(@draft) }

// Returns the innermost blank that holds the whole selection, which may be the body.
pub fn Editor.current_blank(self) -> read Blank {
  @draft.blanks[@draft.blank_around(@span().first_place())]
}

pub fn Editor.selected_pieces(self) -> [Piece] {
  span = @span()
  @current_blank().pieces[span.start..span.end]
}

fn Editor.home_of(self, span: Span) -> Home { @draft.home_of(span.first_place()) }

// Returns the pieces for some text that's to take the selection's place.
fn Editor.pieces_for(self, text: Str) -> List<Piece> { pieces_of(text, @home_of(@span()).wording) }

pub fn Editor.selected_text(self) -> Text { @draft.text_of(@selected_pieces()) }

pub fn Editor.select(edit self, take selection: Selection) {
  (@selection, @last_action) = (selection, :other)
}

pub fn Editor.select_all(edit self) { @select(Span.of_blank(@draft, body, []).selected()) }

pub fn Editor.move(edit self, motion: Motion, is_selecting: Bool, page: Page) {
  layout = @layout(page)
  cursor = @selection.cursor
  here = layout.cell_at(cursor)
  column = if @last_action is :changed_row(kept) { kept } else { here.column }
  leaves_selection = not is_selecting and not @selection.is_empty()
  target: Place = match motion {
    :left if leaves_selection => @span().first_place()
    :right if leaves_selection => @span().last_place()
    :left => layout.place_before(cursor)
    :right => layout.place_after(cursor)
    :word_left => layout.word_start_before(cursor)
    :word_right => layout.word_end_after(cursor)
    :up => layout.place_near(here.row - 1, column)
    :down => layout.place_near(here.row + 1, column)
    :page_up => layout.place_near(here.row - page.rows, column)
    :page_down => layout.place_near(here.row + page.rows, column)
    :row_start => layout.place_near(here.row, 0)
    :row_end => layout.place_near(here.row, page.columns)
    :top => [0]
    :bottom => [@draft.blanks[body].pieces.size]
  }

  if not is_selecting { @selection.anchor = target }
  @selection.cursor = target
  changes_row = motion is :up | :down | :page_up | :page_down
  @last_action = if changes_row { :changed_row(column) } else { :other }
}

// Puts the text in place of the selection, as one step for undo.
pub fn Editor.insert(edit self, text: Str) {
  if text.is_empty() and @selection.is_empty() { return }
  @replace(@span(), @pieces_for(text))
}

pub fn Editor.type_char(edit self, char: Char) {
  claim @history.past == old @history.past + [contents(old @draft)]
    or (@history.past == old @history.past and (old @last_action) is :typed(_))

  @type_chars([char])
}

// Types the first of these characters in one edit, since each edit takes time with the length of
// the message, and returns how many. It stops short of any that might do more than add itself.
pub fn Editor.type_ahead(edit self, chars: [Char], library: Library) -> Size {
  // In a section, any key might hide the copy that the cursor is in.
  if @last_action is not :typed(_) or @draft.is_in_section(@span().path) { return 0 }

  var count = 0, word_start: Size? = if is_word_break(@char_before()) { 0 } else { none }
  for char in chars {
    if char.is_space() {
      start = word_start else break
      if char == '\t' or trigger.may_expand(library, chars[start..count]) { break }
      word_start = count + 1
    }

    count += 1
  }

  if count > 0 { @type_chars(chars[..count]) }
  count
}

// Undo takes back a word at a time, with the space that follows it.
fn Editor.type_chars(edit self, chars: [Char]) {
  claim if chars.size == 1 {
    @history.past == old @history.past + [contents(old @draft)]
      or (@history.past == old @history.past and (old @last_action) is :typed(_))
  }

  (span, before) = (@span(), @char_before())
  continues_word = @last_action is :typed(_) and before is not none and not is_word_break(before)
  fresh_gaps = @fresh_gaps_after_typing(chars)
  @replace(span, @pieces_for(text_from(chars)), action: :typed(fresh_gaps))
  if continues_word { @history.join_last_steps(@draft) }
  for at in 1..chars.size {
    if chars[at - 1].is_space() { @history.split_last_step(span.path, span.start + at, @draft) }
  }
}

// Beginning a word leaves only that one fresh.
fn Editor.fresh_gaps_after_typing(self, chars: [Char]) -> Size {
  var count = @last_action.fresh_gaps(), previous = @char_before()
  for char in chars {
    count = if is_word_break(previous) and not char.is_space() { 1 } else { count + 1 }
    previous = char
  }

  count
}

// Returns the character before the selection, unless an edge is there.
fn Editor.char_before(self) -> Char? {
  some(:char(char)) = @current_blank().pieces[..@span().start].last()?.content else return none
  char
}

fn is_word_break(char: Char?) -> Bool { char is some(known) and known.is_space() }

// Returns the snippet whose trigger has just been typed or corrected. A trigger that was pasted,
// was a blank's default or came back by undo is an ordinary word.
pub fn Editor.triggered(self, library: Library) -> read Snippet? {
  from library

  if @last_action.fresh_gaps() == 0 { return none }
  trigger.snippet_at(library, @draft, @selection.cursor)
}

// Types a space or a line break, and expands the trigger that it ends, if there is one. Those are
// two steps, so that an undo leaves the plain word and lets the user type on.
pub fn Editor.end_word(edit self, char: Char, library: Library) {
  claim if @history.past.size == old @history.past.size {
    (old @last_action) is :typed(_) and (old self).triggered(library) is none
  }

  snippet = @triggered(library) else return @type_char(char)

  // The word is found first, since typing may hide its copy and take the cursor elsewhere.
  word = @span_before(snippet.trigger.char_count())
  @type_char(char)

  // With no blank to go to, the user is still in the middle of a sentence.
  var template = copy snippet.template
  if template.prompts().is_empty() { template.add_text("{char}") }
  @expand(Span { ..word, end: word.end + 1 }, template)
}

// Expands the trigger that has just been typed, or else goes to the next stop.
pub fn Editor.tab(edit self, library: Library) {
  if @triggered(library) is some(snippet) {
    @expand(@span_before(snippet.trigger.char_count()), snippet.template)
  } else if stops.next(@draft, @selection.cursor) is some(stop) {
    @select(stop.selected())
  }
}

pub fn Editor.tab_back(edit self) {
  if stops.previous(@draft, @selection.cursor) is some(stop) { @select(stop.selected()) }
}

// Returns the current blank's choices while all of it is selected. An empty one that the cursor is
// only passing through on its way up or down offers none, or it would trap those keys.
pub fn Editor.choices(self) -> [Text] {
  blank = @current_blank()
  is_whole = @selected_pieces().size == blank.pieces.size
  is_passing = @last_action is :changed_row(_)
  if is_whole and not is_passing and blank.prompt.values.size > 1 {
    blank.prompt.values
  } else {
    []
  }
}

// Returns which choice the current blank holds, or none if the user has typed something else.
pub fn Editor.chosen(self) -> Size? {
  text = @selected_text()
  @choices().find_where(choice => choice == text)
}

// Takes the next choice or the previous one, going round at either end.
pub fn Editor.choose(edit self, is_next: Bool) {
  require @choices().size > 0

  choices = @choices()
  position = if is_next { (@chosen() else -1) + 1 } else { (@chosen() else 0) - 1 }
  pieces = pieces_of(choices[position.floor_mod(choices.size)])
  span = @span()
  @replace(span, pieces, Span { ..span, end: pieces.size })
}

pub fn Editor.insert_snippet(edit self, snippet: Snippet) { @expand(@span(), snippet.template) }

fn Editor.span_before(self, size: Size) -> Span {
  span = @span()
  Span { ..span, start: span.start - size }
}

// Puts a passage in place of the span, and selects its first blank.
fn Editor.expand(edit self, span: Span, template: Template) {
  pieces = @draft.add_passage(template, @home_of(span))
  at = pieces.find_where(piece => piece.content is :blank(_, _) and @draft.shows(piece))
    else return @replace(span, pieces)
  :blank(id, _) = pieces[at].content else panic("it was found as a blank")
  @replace(span, pieces, Span.of_blank(@draft, id, span.path + [span.start + at]))
}

// Deletes the selection, or else the grapheme on one side of the cursor. From inside a blank or a
// section it stops at the edge. From outside it selects that first, since it may hold a lot.
pub fn Editor.erase(edit self, is_forward: Bool, page: Page) {
  var span = @span()
  if @selection.is_empty() {
    layout = @layout(page)
    cursor = @selection.cursor
    neighbor = if is_forward { layout.place_after(cursor) } else { layout.place_before(cursor) }
    span = Selection { anchor: neighbor, cursor }.span(@draft)
    if neighbor == cursor or not span.has_end_at(cursor) { return }
    if not span.has_end_at(neighbor) { return @select(span.selected()) }
  }

  @replace(span, [], action: :erased(@fresh_gaps_after_erasing(span, is_forward)))
}

// Erasing corrects the word before it only if it begins with a letter or a digit. A Delete that
// follows other erasing doesn't, since its letter may have been beyond a space that's now gone.
fn Editor.fresh_gaps_after_erasing(self, span: Span, is_forward: Bool) -> Size {
  if is_forward and @last_action is :typed(count) | :erased(count) { return count }
  erased = @draft.chars_of(@current_blank().pieces[span.start..span.end])
  is_correction = erased.first() is some(first) and is_word_char(first)
  max(@last_action.fresh_gaps() - (span.end - span.start), if is_correction { 1 } else { 0 })
}

// Makes an edit that can be undone. By default the cursor ends up after the new pieces.
fn Editor.replace(
  edit self,
  span: Span,
  take pieces: List<Piece>,
  selected: Span? = none,
  action: LastAction = :other,
) {
  claim @history.past == old @history.past + [contents(old @draft)] and @history.future.is_empty()
  claim blank_along(old @draft, body, span.path) is some(id)
    and is_spliced(
      (old @draft).blanks,
      Splice { blank: id, start: span.start, end: span.end, pieces: old pieces },
      @draft.blanks,
    )

  end = span.start + pieces.size
  blank = @draft.blank_around(span.first_place())
  splice = Splice { blank, start: span.start, end: span.end, pieces }

  spec earlier = contents(@draft)

  // allow(slow-guard): the check only loops over the pieces that are being inserted.
  undo = @draft.apply(splice)
  after = (selected else Span { path: span.path, start: end, end }).in_sight(@draft).selected()
  step = Step { edit_number: @edit_count, splice: undo, before: @selection, after }
  @history.record(step, proof_only(earlier))
  @finish_edit(after, action)
}

pub fn Editor.undo(edit self) {
  claim if (old @history.past).last() is some(earlier) {
    is_back(earlier, contents(@draft))
      and @history.past + [earlier] == old @history.past
      and @history.future == old @history.future + [contents(old @draft)]
  } else {
    @draft == old @draft
      and @history.past == old @history.past
      and @history.future == old @history.future
  }

  claim every was: Draft {
    if (old @history.past).last() == contents(was) { message(@draft) == message(was) }
  } by {
    if is_back(contents(was), contents(@draft)) { same_message(was, @draft) }
  }

  if @history.undo(edit @draft) is some(selection) { @finish_edit(selection) }
}

pub fn Editor.redo(edit self) {
  claim if (old @history.future).last() is some(later) {
    is_back(later, contents(@draft))
      and @history.future + [later] == old @history.future
      and @history.past == old @history.past + [contents(old @draft)]
  } else {
    @draft == old @draft
      and @history.past == old @history.past
      and @history.future == old @history.future
  }

  claim every was: Draft {
    if (old @history.future).last() == contents(was) { message(@draft) == message(was) }
  } by {
    if is_back(contents(was), contents(@draft)) { same_message(was, @draft) }
  }

  if @history.redo(edit @draft) is some(selection) { @finish_edit(selection) }
}

fn Editor.finish_edit(edit self, take selection: Selection, action: LastAction = :other) {
  (@selection, @last_action) = (selection, action)
  @edit_count += 1
}

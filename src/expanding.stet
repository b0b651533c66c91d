// Putting a snippet in place of its trigger or the selection, and going through its blanks.
part of editor

// Returns the snippet whose trigger has just been typed or corrected. A trigger that was pasted,
// was a blank's default or came back by undo is an ordinary word.
pub fn Editor.triggered(self, library: Library) -> read Snippet? {
  from library

  if @last_action.fresh_gaps() == 0 { return none }
  trigger.snippet_at(library, @draft, @selection.cursor)
}

// Types a space or a line break, and expands the trigger that it ends, if there is one. Those are
// two steps, so that an undo leaves the plain word and lets the user type on.
pub fn Editor.end_word(edit self, char: Char, library: Library) {
  claim if @history.past.size == old @history.past.size {
    (old @last_action) is :typed(_) and (old self).triggered(library) is none
  }

  snippet = @triggered(library) else return @type_char(char)

  // The word is found first, since typing may hide its copy and take the cursor elsewhere.
  word = @span_before(snippet.trigger.char_count())
  @type_char(char)

  // With no blank to go to, the user is still in the middle of a sentence.
  var template = copy snippet.template
  if template.prompts().is_empty() { template.add_text("{char}") }
  @expand(Span { ..word, end: word.end + 1 }, template)
}

// Expands the trigger that has just been typed, or else goes to the next stop.
pub fn Editor.tab(edit self, library: Library) {
  if @triggered(library) is some(snippet) {
    @expand(@span_before(snippet.trigger.char_count()), snippet.template)
  } else if stops.next(@draft, @selection.cursor) is some(stop) {
    @select(stop.selected())
  }
}

pub fn Editor.tab_back(edit self) {
  if stops.previous(@draft, @selection.cursor) is some(stop) { @select(stop.selected()) }
}

pub fn Editor.insert_snippet(edit self, snippet: Snippet) { @expand(@span(), snippet.template) }

fn Editor.span_before(self, size: Size) -> Span {
  span = @span()
  Span { ..span, start: span.start - size }
}

// Puts a passage in place of the span, and selects its first blank.
fn Editor.expand(edit self, span: Span, template: Template) {
  pieces = @draft.add_passage(template, @home_of(span))
  at = pieces.find_where(piece => piece.content is :blank(_, _) and @draft.shows(piece))
    else return @replace(span, pieces)
  :blank(id, _) = pieces[at].content else panic("it was found as a blank")
  @replace(span, pieces, Span.of_blank(@draft, id, span.path + [span.start + at]))
}

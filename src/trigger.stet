// Finds the trigger that ends at the cursor.
import ./draft { Draft, Piece, Place, body }
import ./letter_case { is_word_char, text_from }
import ./library { Library, Snippet }

pub fn snippet_at(library: Library, draft: Draft, cursor: Place) -> read Snippet? {
  from library

  (before, after) = chars_around(draft, cursor)

  // The whole trigger has to be in the same blank as the cursor.
  pieces = draft.blanks[draft.blank_around(cursor)].pieces[..cursor[cursor.size - 1]]
  gap = pieces.find_last_where(piece => is_space(piece) or piece.content is :blank(_, _)) else -1
  start = try trigger_start(before, after, pieces.size - gap - 1, library)
  library.snippets.get(text_from(before[start..]))
}

// Returns what a reader sees on each side of a place, at least as far as the nearest spaces. A word
// doesn't end at the edge of a blank.
fn chars_around(draft: Draft, place: Place) -> (List<Char>, List<Char>) {
  var before = "", after = "", id = body
  for depth, index in place {
    pieces = draft.blanks[id].pieces
    is_innermost = depth == place.size - 1
    left = pieces[..index]
    right = if is_innermost { pieces[index..] } else { pieces[index + 1..] }
    right_size = if right.find_where(is_space) is some(at) { at + 1 } else { right.size }
    before.add(draft.text_of(left[(left.find_last_where(is_space) else 0)..]))
    after = draft.text_of(right[..right_size]) + after
    if not is_innermost { id = draft.blank_at(id, index) }
  }

  (before.char_list(), after.char_list())
}

fn is_space(piece: Piece) -> Bool { piece.content is :char(char) and char.is_space() }

// Returns where the longest trigger that ends `before` starts. Only punctuation may come between a
// trigger and the spaces around it, so "(sig)" has one, and "re-sig" and "sig's" don't.
fn trigger_start(before: [Char], after: [Char], max_size: Size, library: Library) -> Size? {
  claim if result is some(start) { start < before.size }

  // Every other letter or digit has a space between it and the trigger.
  claim if result is some(start) {
    every at in 0..start {
      if is_word_char(before[at]) {
        any gap in at..start { before[gap].is_space() }
      }
    }
  }

  claim if result is not none {
    every at in 0..after.size {
      if is_word_char(after[at]) {
        any gap in 0..=at { after[gap].is_space() }
      }
    }
  }

  word_end = after.find_where(char => char.is_space()) else after.size
  if after[..word_end].any(char => is_word_char(char)) { return none }

  word_start = if before.find_last_where(char => char.is_space()) is some(at) { at + 1 } else { 0 }
  for start in word_start..before.size {
    if before.size - start <= max_size and library.snippets.has(text_from(before[start..])) {
      return start
    }

    if is_word_char(before[start]) { return none }
  }

  none
}

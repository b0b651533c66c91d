// Finds the trigger that ends at the cursor.
part proofs/trigger

import ./characters { encoded, is_word_char, text_from }
import ./draft { BlankId, Draft, Piece, Place, body, is_showing, shown }
import ./library { Library, Snippet }

// All that's shown on each side of a place, across the edges of blanks. `own` is the pieces before
// it in its own blank.
spec data Sides { before: List<Char>, after: List<Char>, own: List<Piece> }

// The copies that the place is inside are read as they were typed.
spec fn sides_of(draft: Draft, outer: Int, place: [Size]) -> Sides {
  decreases place.size

  nothing = Sides { before: [], after: [], own: [] }
  pieces = draft.blanks.get(outer)?.pieces else return nothing
  index = place.first() else return nothing
  if index > pieces.size { return nothing }

  before = shown(draft.blanks, draft.showing, outer, pieces[..index])
  if place.size == 1 {
    return Sides {
      before,
      after: shown(draft.blanks, draft.showing, outer, pieces[index..]),
      own: pieces[..index],
    }
  }

  some(:blank(id, _)) = pieces.get(index)?.content else return nothing
  inner = sides_of(draft, id, place[1..])
  after = shown(draft.blanks, draft.showing, outer, pieces[index + 1..])
  Sides { before: before + inner.before, after: inner.after + after, own: inner.own }
}

// Every other letter or digit has a space between it and the last `size` characters before the
// place.
spec fn stands_alone(before: [Char], size: Int, after: [Char]) -> Bool {
  require 0 <= size <= before.size

  (every at in 0..before.size - size {
    if is_word_char(before[at]) {
      any gap in at..before.size - size { before[gap].is_space() }
    }
  })
    and every at in 0..after.size {
      if is_word_char(after[at]) {
        any gap in 0..=at { after[gap].is_space() }
      }
    }
}

spec fn has_trigger(library: Library, chars: [Char]) -> Bool {
  opaque
  any trigger, _ in library.snippets { trigger == encoded(chars) }
}

spec fn shows_word_part(draft: Draft, piece: Piece) -> Bool {
  piece.content is :char(char) and not char.is_space() and is_showing(draft.showing, piece.wording)
}

// The last `size` characters are a trigger that's all in the place's own blank and wording, and
// stands alone.
spec fn ends_trigger(library: Library, draft: Draft, sides: Sides, size: Int) -> Bool {
  0 < size <= sides.before.size
    and size <= sides.own.size
    and (every piece in sides.own[sides.own.size - size..] { shows_word_part(draft, piece) })
    and has_trigger(library, sides.before[sides.before.size - size..])
    and stands_alone(sides.before, size, sides.after)
}

// Only punctuation may come between a trigger and the spaces around it, so "(sig)" has one, and
// "re-sig" and "sig's" don't.
pub fn snippet_at(library: Library, draft: Draft, cursor: Place) -> read Snippet? {
  from library

  // It finds the longest trigger that stands alone, and no other.
  spec sides = sides_of(draft, body, cursor)
  claim if result is some(snippet) {
    any size in 1..=sides.before.size {
      ends_trigger(library, draft, sides, size)
        and snippet.trigger == encoded(sides.before[sides.before.size - size..])
        and every longer in size + 1..=sides.before.size {
          not ends_trigger(library, draft, sides, longer)
        }
    }
  } else {
    every size in 1..=sides.before.size { not ends_trigger(library, draft, sides, size) }
  }

  nearby = chars_around(draft, body, cursor)
  found = trigger_size(nearby, library)

  // What's past the nearest spaces makes no difference.
  prove every size in 1..=sides.before.size {
    ends_trigger(library, draft, sides, size) == is_trigger(library, nearby, size)
  }

  size = try found
  snippet_for(library, nearby.before[nearby.before.size - size..])
}

// Whether a word that's typed after a space would expand, if nothing were to follow it.
pub fn may_expand(library: Library, word: [Char]) -> Bool {
  require word.all(char => not char.is_space())

  trigger_size(Nearby { before: word, after: [], own_size: word.size }, library) is not none
}

fn snippet_for(library: Library, chars: [Char]) -> read Snippet? {
  from library
  claim (result is not none) == has_trigger(library, chars)
  claim if result is some(snippet) { snippet.trigger == encoded(chars) }

  library.snippets.get(text_from(chars))
}

// What a reader sees on each side of a place, at least as far as the nearest spaces. The last
// `own_size` characters before it are in its own blank, with no space among them.
data Nearby { before: List<Char>, after: List<Char>, own_size: Size }

// A word doesn't end at the edge of a blank or a section.
fn chars_around(draft: Draft, outer: BlankId, place: [Size]) -> Nearby {
  claim is_near(draft, result, sides_of(draft, outer, place))

  index = place[0]
  if place.size == 1 {
    left = draft.blanks[outer].pieces[..index]
    own_size =
      index - 1 - (left.find_last_where(piece => not shows_non_space(draft, piece)) else -1)
    proof word_is_shown(draft, outer, left, own_size)
    return Nearby {
      before: chars_before(draft, outer, index),
      after: chars_after(draft, outer, index),
      own_size,
    }
  }

  var nearby = chars_around(draft, draft.blank_at(outer, index), place[1..])
  if not (nearby.before.first() is some(first) and first.is_space()) {
    nearby.before = chars_before(draft, outer, index) + nearby.before
  }

  if not (nearby.after.last() is some(last) and last.is_space()) {
    nearby.after.append(chars_after(draft, outer, index + 1))
  }

  nearby
}

fn chars_before(draft: Draft, id: BlankId, index: Size) -> List<Char> {
  claim is_end_of(result, shown(draft.blanks, draft.showing, id, draft.blanks[id].pieces[..index]))

  left = draft.blanks[id].pieces[..index]
  start = left.find_last_where(piece => shows_space(draft, piece)) else 0
  proof {
    shown_in_parts(draft, id, left, start)
    if start < left.size { shown_in_parts(draft, id, left[start..], 1) }
  }

  draft.chars_of(left[start..])
}

fn chars_after(draft: Draft, id: BlankId, index: Size) -> List<Char> {
  claim is_start_of(
    result,
    shown(draft.blanks, draft.showing, id, draft.blanks[id].pieces[index..]),
  )

  right = draft.blanks[id].pieces[index..]
  end = if right.find_where(piece => shows_space(draft, piece)) is some(at) {
    at + 1
  } else {
    right.size
  }

  draft.chars_of(right[..end])
}

fn shows_space(draft: Draft, piece: Piece) -> Bool {
  piece.content is :char(char) and char.is_space() and draft.shows(piece)
}

fn shows_non_space(draft: Draft, piece: Piece) -> Bool {
  piece.content is :char(char) and not char.is_space() and draft.shows(piece)
}

// Returns the size of the longest trigger that ends at the place.
fn trigger_size(nearby: Nearby, library: Library) -> Size? {
  proved require has_own_word(nearby)
  claim if result is some(size) { is_trigger(library, nearby, size) }
  claim every longer in (result else 0) + 1..=nearby.before.size {
    not is_trigger(library, nearby, longer)
  }

  Nearby { before, after, own_size } = nearby
  word_end = after.find_where(char => char.is_space()) else after.size
  if after[..word_end].any(char => is_word_char(char)) { return none }

  word_start = if before.find_last_where(char => char.is_space()) is some(at) { at + 1 } else { 0 }
  for start in word_start..before.size {
    size = before.size - start
    if size <= own_size and snippet_for(library, before[start..]) is not none { return size }
    if is_word_char(before[start]) { return none }
  }

  none
}

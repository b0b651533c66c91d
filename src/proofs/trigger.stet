// Why the characters up to the nearest spaces are enough to find a trigger.
part of trigger

spec fn is_end_of(part: [Char], whole: [Char]) -> Bool {
  part.size <= whole.size
    and part == whole[whole.size - part.size..]
    and (part.size == whole.size or (part.size > 0 and part[0].is_space()))
}

spec fn is_start_of(part: [Char], whole: [Char]) -> Bool {
  part.size <= whole.size
    and part == whole[..part.size]
    and (part.size == whole.size or (part.size > 0 and part[part.size - 1].is_space()))
}

spec fn is_near(draft: Draft, nearby: Nearby, sides: Sides) -> Bool {
  is_end_of(nearby.before, sides.before)
    and is_start_of(nearby.after, sides.after)
    and nearby.own_size
      == sides.own.size
        - 1
        - (sides.own.find_last_where(piece => not shows_word_part(draft, piece)) else -1)
    and has_own_word(nearby)
}

spec fn has_own_word(nearby: Nearby) -> Bool {
  nearby.own_size <= nearby.before.size
    and every at in nearby.before.size - nearby.own_size..nearby.before.size {
      not nearby.before[at].is_space()
    }
}

spec fn is_trigger(library: Library, nearby: Nearby, size: Int) -> Bool {
  0 < size <= nearby.before.size
    and size <= nearby.own_size
    and has_trigger(library, nearby.before[nearby.before.size - size..])
    and stands_alone(nearby.before, size, nearby.after)
}

proof fn shown_in_parts(draft: Draft, outer: Int, pieces: [Piece], at: Int) {
  require 0 <= at <= pieces.size
  claim shown(draft.blanks, draft.showing, outer, pieces)
    == shown(draft.blanks, draft.showing, outer, pieces[..at])
      + shown(draft.blanks, draft.showing, outer, pieces[at..])

  if at < pieces.size { shown_in_parts(draft, outer, pieces[..pieces.size - 1], at) }
}

proof fn word_is_shown(draft: Draft, outer: Int, pieces: [Piece], size: Int) {
  require 0 <= size <= pieces.size,
    every at in pieces.size - size..pieces.size { shows_word_part(draft, pieces[at]) }

  spec chars = shown(draft.blanks, draft.showing, outer, pieces)
  claim size <= chars.size
    and every at in chars.size - size..chars.size { not chars[at].is_space() }

  if size > 0 {
    word_is_shown(draft, outer, pieces[..pieces.size - 1], size - 1)
  }
}

// The terms in which the claims about Tab are stated.
part of stops

spec fn is_first_copy(draft: Draft, outer: Int, index: Int) -> Bool {
  shown_copy_at(draft, outer, index) is some(id)
    and every earlier in 0..index { shown_copy_at(draft, outer, earlier) != id }
}

spec fn has_blanks(draft: Draft, id: Int) -> Bool {
  draft.blanks.get(id) is some(blank) and any piece in blank.pieces {
    piece.content is :blank(_, _) and is_showing(draft.showing, piece.wording)
  }
}

// The path leads through first copies, to a blank with no others in it.
spec fn is_stop(draft: Draft, outer: Int, path: [Int]) -> Bool {
  decreases path.size

  index = path.first() else return false
  id = copy_at(draft, outer, index) else return false
  is_first_copy(draft, outer, index)
    and if path.size == 1 { not has_blanks(draft, id) } else { is_stop(draft, id, path[1..]) }
}

// The blank that the path leads to has an earlier stop.
spec fn is_repeat(draft: Draft, path: [Int]) -> Bool {
  any earlier: List<Size> {
    is_stop(draft, body, earlier)
      and earlier < path
      and blank_along(draft, body, earlier) == blank_along(draft, body, path)
  }
}

// Tab may go from a place to this stop. It only goes to a repeat from another.
spec fn is_visited(draft: Draft, here: [Int], path: [Int]) -> Bool {
  is_stop(draft, body, path)
    and (not is_repeat(draft, path) or (here.size > 0 and is_repeat(draft, here[..here.size - 1])))
}

// The path to the same blank through first copies.
spec fn first_path(draft: Draft, outer: Int, path: [Int]) -> [Int] {
  decreases path.size
  claim result.size == path.size
  claim every at, index in result { index == path[at] or 0 <= index < 1 << 48 }

  index = path.first() else return []
  id = copy_at(draft, outer, index) else return path
  [
    draft.blanks[outer].pieces.find_where(
      piece => piece.content is :blank(shown, _)
        and shown == id
        and is_showing(draft.showing, piece.wording)
    ) else index,
  ] + first_path(draft, id, path[1..])
}

// The span is all that's in some copy of a stop.
spec fn selects_stop(draft: Draft, here: [Int], span: Span) -> Bool {
  is_visited(draft, here, first_path(draft, body, span.path))
    and span.start == 0
    and blank_along(draft, body, span.path) is some(id)
    and draft.blanks.get(id) is some(blank)
    and span.end == blank.pieces.size
}

spec fn passage_of(draft: Draft, piece: Piece) -> PassageId? {
  if is_showing(draft.showing, piece.wording) { piece.passage } else { none }
}

// A passage ends here, and none runs across this gap in the body.
spec fn is_passage_end(draft: Draft, end: Int) -> Bool {
  pieces = draft.blanks[body].pieces
  0 < end <= pieces.size
    and passage_of(draft, pieces[end - 1]) is not none
    and every before in 0..end {
      every after in end..pieces.size {
        passage_of(draft, pieces[before]) is none
          or passage_of(draft, pieces[before]) != passage_of(draft, pieces[after])
      }
    }
}

spec fn is_end_stop(draft: Draft, span: Span) -> Bool {
  span.path.is_empty() and span.start == span.end and is_passage_end(draft, span.end)
}

// The same place in the first copy of each blank that it's inside.
spec fn first_place(draft: Draft, place: [Int]) -> [Int] {
  claim result.size == place.size

  last = place.last() else return []
  first_path(draft, body, place[..place.size - 1]) + [last]
}

// It selects all of a later stop, or goes to the end of a passage.
spec fn moves_on(draft: Draft, here: [Int], found: Span?) -> Bool {
  span = found else return true
  first_path(draft, body, span.path) + [span.start] > here
    and (selects_stop(draft, here, span) or is_end_stop(draft, span))
}

spec fn passes_no_stop(draft: Draft, here: [Int], found: Span?) -> Bool {
  every path: List<Size> {
    if is_visited(draft, here, path) and path + [0] > here {
      found is some(span) and first_path(draft, body, span.path) + [span.start] <= path + [0]
    }
  }
}

// No stop inside the copy at `holder` comes after the place.
spec fn has_no_stop_left(draft: Draft, place: [Int], holder: [Int]) -> Bool {
  every path: List<Size> {
    if is_visited(draft, place, path) and holder.is_prefix_of(path) { path + [0] <= place }
  }
}

// The copy at `holder` is a stop or has one inside, as each first copy does unless those are
// repeats.
spec fn holds_stop(draft: Draft, here: [Int], holder: [Int]) -> Bool {
  any path: List<Size> { is_visited(draft, here, path) and holder.is_prefix_of(path) }
}

// The cursor has finished all that's inside its blank at `depth`, such as an inner snippet, and the
// next blank beside that one is at `index`. In the body, that has to be in a passage which began no
// later than the cursor's blank, since Tab otherwise stops at the end of a passage first.
spec fn is_next_outer_blank(draft: Draft, cursor: [Int], depth: Int, index: Int) -> Bool {
  opaque
  here = first_place(draft, cursor)
  0 <= depth < cursor.size - 1
    and has_no_stop_left(draft, here, here[..depth + 1])
    and here[depth] < index
    and holds_stop(draft, here, here[..depth] + [index])
    and has_no_stop_between(draft, here, depth, index)
    and (depth > 0 or is_in_same_passage(draft, here[0], index))
}

spec fn has_no_stop_between(draft: Draft, here: [Int], depth: Int, index: Int) -> Bool {
  0 <= depth < here.size and every between in here[depth] + 1..index {
    not holds_stop(draft, here, here[..depth] + [between])
  }
}

// The body's piece at `index` is in a passage that began no later than `start`.
spec fn is_in_same_passage(draft: Draft, start: Int, index: Int) -> Bool {
  pieces = draft.blanks[body].pieces
  pieces.get(index) is some(piece)
    and passage_of(draft, piece) is some(passage)
    and any at in 0..index { at <= start and passage_of(draft, pieces[at]) == passage }
}

// The span selects a stop in the blank at `index`, beside the cursor's own at `depth`.
spec fn is_in_outer_blank(draft: Draft, here: [Int], depth: Int, index: Int, found: Span?) -> Bool {
  0 <= depth <= here.size
    and found is some(span)
    and selects_stop(draft, here, span)
    and (here[..depth] + [index]).is_prefix_of(first_path(draft, body, span.path))
}

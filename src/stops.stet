// Where Tab and Shift-Tab go.
//
// The stops are the first copy of each blank, in reading order, and the end of each passage that
// isn't inside another. A blank in which a snippet has opened gives way to that snippet's blanks.
// So the stop after an inner snippet's last blank is the outer one's next, with no stack of open
// snippets for an edit or an undo to get out of step with.
part proofs/stops

import ./draft { BlankId, Draft, Piece, Place, body }
import ./selection { Span, shared_depth }

// The blank that a piece of another is a copy of.
spec fn copy_at(draft: Draft, outer: Int, index: Int) -> Int? {
  claim if result is some(id) { 0 <= outer < id < draft.blanks.size }

  piece = try (try draft.blanks.get(outer)).pieces.get(index)
  :blank(id, _) = piece.content else return none
  id
}

spec fn is_first_copy(draft: Draft, outer: Int, index: Int) -> Bool {
  copy_at(draft, outer, index) is some(id)
    and every earlier in 0..index { copy_at(draft, outer, earlier) != id }
}

spec fn has_blanks(draft: Draft, id: Int) -> Bool {
  draft.blanks.get(id) is some(blank)
    and any piece in blank.pieces { piece.content is :blank(_, _) }
}

// The path leads through first copies, to a blank with no others in it.
spec fn is_stop(draft: Draft, outer: Int, path: [Int]) -> Bool {
  decreases path.size

  index = path.first() else return false
  id = copy_at(draft, outer, index) else return false
  is_first_copy(draft, outer, index)
    and if path.size == 1 { not has_blanks(draft, id) } else { is_stop(draft, id, path[1..]) }
}

// The blank that a path leads to.
spec fn blank_along(draft: Draft, outer: Int, path: [Int]) -> Int? {
  decreases path.size

  index = path.first() else return outer
  blank_along(draft, try copy_at(draft, outer, index), path[1..])
}

// The path to the same blank through first copies.
spec fn first_path(draft: Draft, outer: Int, path: [Int]) -> [Int] {
  decreases path.size
  claim result.size == path.size
  claim every at, index in result { index == path[at] or 0 <= index < 1 << 48 }

  index = path.first() else return []
  id = copy_at(draft, outer, index) else return path
  [
    draft.blanks[outer].pieces.find_where(
      piece => piece.content is :blank(shown, _) and shown == id
    ) else index,
  ] + first_path(draft, id, path[1..])
}

// The span is all that's in some copy of a stop.
spec fn selects_stop(draft: Draft, span: Span) -> Bool {
  is_stop(draft, body, first_path(draft, body, span.path))
    and span.start == 0
    and blank_along(draft, body, span.path) is some(id)
    and draft.blanks.get(id) is some(blank)
    and span.end == blank.pieces.size
}

// A passage ends here, and none runs across this gap in the body.
spec fn is_passage_end(pieces: [Piece], end: Int) -> Bool {
  0 < end <= pieces.size and pieces[end - 1].passage is not none and every before in 0..end {
    every after in end..pieces.size {
      pieces[before].passage is none or pieces[before].passage != pieces[after].passage
    }
  }
}

spec fn first_place(draft: Draft, place: [Int]) -> [Int] {
  claim result.size == place.size

  last = place.last() else return []
  first_path(draft, body, place[..place.size - 1]) + [last]
}

// It selects all of a later stop, or goes to the end of a passage.
spec fn moves_on(draft: Draft, here: [Int], found: Span?) -> Bool {
  span = found else return true
  first_path(draft, body, span.path) + [span.start] > here
    and (selects_stop(draft, span) or is_end_stop(draft, span))
}

spec fn passes_no_stop(draft: Draft, here: [Int], found: Span?) -> Bool {
  every path: List<Size> {
    if is_stop(draft, body, path) and path + [0] > here {
      found is some(span) and first_path(draft, body, span.path) + [span.start] <= path + [0]
    }
  }
}

// No stop inside the copy at `holder` comes after the place.
spec fn has_no_stop_left(draft: Draft, place: [Int], holder: [Int]) -> Bool {
  every path: List<Size> {
    if is_stop(draft, body, path) and holder.is_prefix_of(path) { path + [0] <= place }
  }
}

// The cursor has finished all that's inside its blank at `depth`, such as an inner snippet, and the
// next blank beside that one is at `index`. In the body, that has to be in a passage which began no
// later than the cursor's blank, since Tab otherwise stops at the end of a passage first.
spec fn is_next_outer_blank(draft: Draft, cursor: [Int], depth: Int, index: Int) -> Bool {
  opaque
  here = first_place(draft, cursor)
  pieces = draft.blanks[body].pieces
  0 <= depth < cursor.size - 1
    and has_no_stop_left(draft, here, here[..depth + 1])
    and blank_along(draft, body, cursor[..depth]) is some(outer)
    and here[depth] < index
    and is_first_copy(draft, outer, index)
    and (every between in here[depth] + 1..index { not is_first_copy(draft, outer, between) })
    and (depth > 0
      or (pieces[index].passage is some(passage)
        and any at in 0..index { at <= here[0] and pieces[at].passage == passage }))
}

// The span selects a stop in the blank at `index`, beside the cursor's own at `depth`.
spec fn is_in_outer_blank(draft: Draft, here: [Int], depth: Int, index: Int, found: Span?) -> Bool {
  0 <= depth <= here.size
    and found is some(span)
    and selects_stop(draft, span)
    and (here[..depth] + [index]).is_prefix_of(first_path(draft, body, span.path))
}

pub fn next(draft: Draft, cursor: Place) -> Span? {
  spec start = first_place(draft, cursor)
  claim moves_on(draft, start, result) and passes_no_stop(draft, start, result)

  // Finishing an inner snippet goes to the next blank of the outer one.
  claim every depth: Size {
    every index: Size {
      if is_next_outer_blank(draft, cursor, depth, index) {
        is_in_outer_blank(draft, start, depth, index, result)
      }
    }
  } by {
    returns_to_outer_blank(draft, cursor, depth, index, result)
  }

  here = in_first_copies(draft, cursor)
  stop = try stop_after(draft, here)
  span = near_cursor(stop, here, cursor)
  prove first_path(draft, body, span.path) == stop.path
      and blank_along(draft, body, span.path) == blank_along(draft, body, stop.path) by {
    if stop.path.size > 0 {
      same_blank(
        draft,
        body,
        cursor[..cursor.size - 1],
        stop.path,
        shared_depth(here, stop.first_place()),
      )
    }
  }

  span
}

fn stop_after(draft: Draft, here: Place) -> Span? {
  claim if result is some(stop) {
    stop.path + [stop.start] > here
      and (is_whole_stop(draft, body, stop, 0) or is_end_stop(draft, stop))
  }

  claim every path: List<Size> {
    if is_stop(draft, body, path) and path + [0] > here {
      result is some(stop) and stop.path + [stop.start] <= path + [0]
    }
  }

  stops =
    (blank_stops(draft, body, []) + passage_ends(draft)).filter(stop => stop.first_place() > here)
  stops.min_by(stop => stop.first_place())
}

pub fn previous(draft: Draft, cursor: Place) -> Span? {
  here = in_first_copies(draft, cursor)
  near_cursor(
    try blank_stops(draft, body, []).last_where(stop => stop.last_place() < here),
    here,
    cursor,
  )
}

fn blank_stops(draft: Draft, outer: BlankId, path: [Size]) -> List<Span> {
  claim result.is_empty() == not has_blanks(draft, outer)
  claim every stop in result {
    path.is_prefix_of(stop.path) and is_whole_stop(draft, outer, stop, path.size)
  }

  claim every rest: List<Size> {
    if is_stop(draft, outer, rest) {
      any stop in result { stop.path == path + rest }
    }
  }

  var stops = List<Span>(), seen = Set<BlankId>()
  for index, piece in draft.blanks[outer].pieces {
    invariant every earlier in 0..index {
      if copy_at(draft, outer, earlier) is some(id) { seen.has(id) and stops.size > 0 }
    }

    invariant every id in seen {
      any earlier in 0..index { copy_at(draft, outer, earlier) == id }
    }

    invariant every stop in stops {
      path.is_prefix_of(stop.path) and is_whole_stop(draft, outer, stop, path.size)
    }

    invariant every rest: List<Size> {
      if is_stop(draft, outer, rest) and rest[0] < index {
        any stop in stops { stop.path == path + rest }
      }
    }

    :blank(id, _) = piece.content else continue
    if seen.has(id) { continue }
    seen.add(id)

    inner_stops = blank_stops(draft, id, path + [index])
    if inner_stops.is_empty() { stops.push(Span.of_blank(draft, id, path + [index])) }
    stops.append(inner_stops)
  }

  stops
}

fn passage_ends(draft: Draft) -> List<Span> {
  claim every stop in result { is_end_stop(draft, stop) }

  pieces = draft.blanks[body].pieces
  var ends = Map<BlankId, Size>()
  for index, piece in pieces {
    invariant every at in 0..index {
      if pieces[at].passage is some(passage) { ends.get(passage) is some(end) and at < end }
    }

    if piece.passage is some(passage) { ends[passage] = index + 1 }
  }

  // `reach` is the end of all the passages that have begun.
  var stops = List<Span>(), reach = 0
  for index, piece in pieces {
    invariant every at in 0..index {
      if pieces[at].passage is some(passage) { ends.get(passage) is some(end) and end <= reach }
    }

    passage = piece.passage else continue
    reach = max(reach, ends.get(passage) else panic("each passage has an end"))
    if reach == index + 1 { stops.push(Span { path: [], start: reach, end: reach }) }
  }

  stops
}

// Returns the same place in the first copy of each blank that it's inside.
fn in_first_copies(draft: Draft, place: Place) -> Place {
  spec path = place[..place.size - 1]
  claim place.size > 0 and result == first_path(draft, body, path) + [place[place.size - 1]]
  claim blank_along(draft, body, path) is not none

  var first = List<Size>(), outer = body
  for depth, index in place[..place.size - 1] {
    invariant first_path(draft, body, path) == first + first_path(draft, outer, path[depth..])
    invariant blank_along(draft, body, path) == blank_along(draft, outer, path[depth..])

    id = draft.blank_at(outer, index)
    first.push(
      draft.blanks[outer].pieces.find_where(piece => is_copy(piece, id)) else panic("it has a copy")
    )
    outer = id
  }

  first + place.last_items(1)
}

fn is_copy(piece: Piece, id: BlankId) -> Bool { piece.content is :blank(shown, _) and shown == id }

// Keeps the user in the copy that they're working in, for as long as the stops are inside it.
fn near_cursor(stop: Span, here: Place, cursor: Place) -> Span {
  depth = shared_depth(here, stop.first_place())
  Span { ..stop, path: cursor[..depth] + stop.path[depth..] }
}

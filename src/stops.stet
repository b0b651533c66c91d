// Where Tab and Shift-Tab go.
//
// The stops are the first copy of each blank, in reading order, and the end of each passage that
// isn't inside another. A blank in which a snippet has opened gives way to that snippet's blanks.
// So the stop after an inner snippet's last blank is the outer one's next, with no stack of open
// snippets for an edit or an undo to get out of step with. Hidden pieces count for nothing.
//
// A blank can have copies both inside another and outside it, and so have several stops. All but
// the earliest are repeats, which Tab passes unless the user has gone to work in one.
part stop_rules, proofs/stops

import ./draft {
  BlankId, Draft, PassageId, Piece, Place, blank_along, body, copy_at, is_showing, shown_copy_at,
}
import ./selection { Span, shared_depth }

pub fn next(draft: Draft, cursor: Place) -> Span? {
  spec start = first_place(draft, cursor)
  claim moves_on(draft, start, result) and passes_no_stop(draft, start, result)

  // Finishing an inner snippet goes to the next blank of the outer one.
  claim every depth: Size {
    every index: Size {
      if is_next_outer_blank(draft, cursor, depth, index) {
        is_in_outer_blank(draft, start, depth, index, result)
      }
    }
  } by {
    returns_to_outer_blank(draft, cursor, depth, index, result)
  }

  here = in_first_copies(draft, cursor)
  stop = try stop_after(draft, here)
  span = near_cursor(stop, here, cursor)
  prove first_path(draft, body, span.path) == stop.path
      and blank_along(draft, body, span.path) == blank_along(draft, body, stop.path) by {
    if stop.path.size > 0 {
      same_blank(
        draft,
        body,
        cursor[..cursor.size - 1],
        stop.path,
        shared_depth(here, stop.first_place()),
      )
    }
  }

  span
}

fn stop_after(draft: Draft, here: Place) -> Span? {
  claim if result is some(stop) {
    stop.path + [stop.start] > here
      and ((is_whole_stop(draft, body, stop, 0) and is_visited(draft, here, stop.path))
        or is_end_stop(draft, stop))
  }

  claim every path: List<Size> {
    if is_visited(draft, here, path) and path + [0] > here {
      result is some(stop) and stop.path + [stop.start] <= path + [0]
    }
  }

  stops =
    (visited_stops(draft, here) + passage_ends(draft)).filter(stop => stop.first_place() > here)
  stops.min_by(stop => stop.first_place())
}

pub fn previous(draft: Draft, cursor: Place) -> Span? {
  here = in_first_copies(draft, cursor)
  near_cursor(
    try visited_stops(draft, here).last_where(stop => stop.last_place() < here),
    here,
    cursor,
  )
}

fn visited_stops(draft: Draft, here: Place) -> List<Span> {
  claim every stop in result {
    is_whole_stop(draft, body, stop, 0) and is_visited(draft, here, stop.path)
  }

  claim every path: List<Size> {
    if is_visited(draft, here, path) {
      any stop in result { stop.path == path }
    }
  }

  stops = blank_stops(draft, body, [])
  earliest = earliest_paths(draft, stops)
  if comes_later(draft, earliest, here) { return stops }
  stops.filter(stop => not comes_later(draft, earliest, stop.first_place()))
}

// Returns the path to the earliest of each blank's stops.
fn earliest_paths(draft: Draft, stops: [Span]) -> Map<BlankId, List<Size>> {
  claim are_earliest(draft, stops, result)

  var earliest = Map<BlankId, List<Size>>()
  for at, stop in stops {
    invariant are_earliest(draft, stops[..at], earliest)

    place = stop.first_place()
    if not comes_later(draft, earliest, place) { earliest[draft.blank_around(place)] = stop.path }
  }

  earliest
}

// Whether the blank that a place is in has a stop before this copy.
fn comes_later(draft: Draft, earliest: Map<BlankId, List<Size>>, place: Place) -> Bool {
  earliest.get(draft.blank_around(place)) is some(path) and path[..] < place[..place.size - 1]
}

fn blank_stops(draft: Draft, outer: BlankId, path: [Size]) -> List<Span> {
  claim result.is_empty() == not has_blanks(draft, outer)
  claim every stop in result {
    path.is_prefix_of(stop.path) and is_whole_stop(draft, outer, stop, path.size)
  }

  claim every rest: List<Size> {
    if is_stop(draft, outer, rest) {
      any stop in result { stop.path == path + rest }
    }
  }

  var stops = List<Span>(), seen = Set<BlankId>()
  for index, piece in draft.blanks[outer].pieces {
    invariant every earlier in 0..index {
      if shown_copy_at(draft, outer, earlier) is some(id) { seen.has(id) and stops.size > 0 }
    }

    invariant every id in seen {
      any earlier in 0..index { shown_copy_at(draft, outer, earlier) == id }
    }

    // All that's been found is a stop, and below, no stop so far has been missed.
    invariant every stop in stops {
      path.is_prefix_of(stop.path) and is_whole_stop(draft, outer, stop, path.size)
    }

    invariant every rest: List<Size> {
      if is_stop(draft, outer, rest) and rest[0] < index {
        any stop in stops { stop.path == path + rest }
      }
    }

    :blank(id, _) = piece.content else continue
    if seen.has(id) or not draft.shows(piece) { continue }
    seen.add(id)

    inner_stops = blank_stops(draft, id, path + [index])
    if inner_stops.is_empty() { stops.push(Span.of_blank(draft, id, path + [index])) }
    stops.append(inner_stops)
  }

  stops
}

fn passage_ends(draft: Draft) -> List<Span> {
  claim every stop in result { is_end_stop(draft, stop) }

  pieces = draft.blanks[body].pieces
  var ends = Map<PassageId, Size>()
  for index, piece in pieces {
    invariant every at in 0..index {
      if passage_of(draft, pieces[at]) is some(passage) {
        ends.get(passage) is some(end) and at < end
      }
    }

    if piece.passage is some(passage) and draft.shows(piece) { ends[passage] = index + 1 }
  }

  // `reach` is the end of all the passages that have begun.
  var stops = List<Span>(), reach = 0
  for index, piece in pieces {
    invariant every at in 0..index {
      if passage_of(draft, pieces[at]) is some(passage) {
        ends.get(passage) is some(end) and end <= reach
      }
    }

    passage = piece.passage else continue
    if not draft.shows(piece) { continue }
    reach = max(reach, ends.get(passage) else panic("each passage has an end"))
    if reach == index + 1 { stops.push(Span { path: [], start: reach, end: reach }) }
  }

  stops
}

// Returns the same place in the first copy of each blank that it's inside.
fn in_first_copies(draft: Draft, place: Place) -> Place {
  spec path = place[..place.size - 1]
  claim place.size > 0 and result == first_path(draft, body, path) + [place[place.size - 1]]
  claim blank_along(draft, body, path) is not none

  var first = List<Size>(), outer = body
  for depth, index in place[..place.size - 1] {
    invariant first_path(draft, body, path) == first + first_path(draft, outer, path[depth..])
    invariant blank_along(draft, body, path) == blank_along(draft, outer, path[depth..])

    id = draft.blank_at(outer, index)
    found = draft.blanks[outer].pieces.find_where(piece => is_copy(draft, piece, id))
    first.push(found else panic("it has a copy"))
    outer = id
  }

  first + place.last_items(1)
}

fn is_copy(draft: Draft, piece: Piece, id: BlankId) -> Bool {
  piece.content is :blank(shown, _) and shown == id and draft.shows(piece)
}

// Keeps the user in the copy that they're working in, for as long as the stops are inside it.
fn near_cursor(stop: Span, here: Place, cursor: Place) -> Span {
  depth = shared_depth(here, stop.first_place())
  Span { ..stop, path: cursor[..depth] + stop.path[depth..] }
}

// Where Tab and Shift-Tab go.
//
// The stops are the first copy of each blank, in reading order, and the end of each passage that
// isn't inside another. A blank in which a snippet has opened gives way to that snippet's blanks.
// So the stop after an inner snippet's last blank is the outer one's next, with no stack of open
// snippets for an edit or an undo to get out of step with.
import ./draft { BlankId, Draft, Piece, Place, body }
import ./selection { Span, shared_depth }

pub fn next(draft: Draft, cursor: Place) -> Span? {
  here = in_first_copies(draft, cursor)
  stops =
    (blank_stops(draft, body, []) + passage_ends(draft)).filter(stop => stop.first_place() > here)
  near_cursor(try stops.min_by(stop => stop.first_place()), here, cursor)
}

pub fn previous(draft: Draft, cursor: Place) -> Span? {
  here = in_first_copies(draft, cursor)
  near_cursor(
    try blank_stops(draft, body, []).last_where(stop => stop.last_place() < here),
    here,
    cursor,
  )
}

fn blank_stops(draft: Draft, outer: BlankId, path: [Size]) -> List<Span> {
  var stops = List<Span>(), seen = Set<BlankId>()
  for index, piece in draft.blanks[outer].pieces {
    :blank(id, _) = piece.content else continue
    if seen.has(id) { continue }
    seen.add(id)

    inner_stops = blank_stops(draft, id, path + [index])
    if inner_stops.is_empty() { stops.push(Span.of_blank(draft, id, path + [index])) }
    stops.append(inner_stops)
  }

  stops
}

fn passage_ends(draft: Draft) -> List<Span> {
  // The passages are inserted in the order in which they start.
  var ends = Map<BlankId, Size>()
  for index, piece in draft.blanks[body].pieces {
    if piece.passage is some(passage) { ends[passage] = index + 1 }
  }

  var stops = List<Span>()
  for _, end in ends {
    is_inside_another = stops.last() is some(outer) and outer.end > end
    if not is_inside_another { stops.push(Span { path: [], start: end, end }) }
  }

  stops
}

// Returns the same place in the first copy of each blank that it's inside.
fn in_first_copies(draft: Draft, place: Place) -> Place {
  var first = List<Size>(), outer = body
  for index in place[..place.size - 1] {
    id = draft.blank_at(outer, index)
    first.push(
      draft.blanks[outer].pieces.find_where(piece => is_copy(piece, id)) else panic("it has a copy")
    )
    outer = id
  }

  first + place.last_items(1)
}

fn is_copy(piece: Piece, id: BlankId) -> Bool { piece.content is :blank(shown, _) and shown == id }

// Keeps the user in the copy that they're working in, for as long as the stops are inside it.
fn near_cursor(stop: Span, here: Place, cursor: Place) -> Span {
  depth = shared_depth(here, stop.first_place())
  Span { ..stop, path: cursor[..depth] + stop.path[depth..] }
}

// The cursor, and the pieces that it has selected.
import ./draft { BlankId, Draft, Place, blank_along, body, copy_at, wording_at }

// With nothing selected, the anchor is at the cursor.
pub data Selection { anchor: Place, cursor: Place }

// A run of pieces in the copy of a blank that `path` leads to, or in the body if that's empty.
pub data Span { path: List<Size>, start: Size, end: Size }

pub fn Selection.at(place: Place) -> Selection { Selection { anchor: place, cursor: place } }

pub fn Selection.is_empty(self) -> Bool { @anchor == @cursor }

// A selection that crosses the edge of a section takes in all of it, with its hidden wording.
pub fn Selection.span(self, draft: Draft) -> Span {
  claim if @anchor == @cursor {
    result.path + [result.start] == @cursor and result.end == result.start
  }

  var span = @with_whole_copies()
  if span.start == span.end { return span }
  pieces = draft.blanks[draft.blank_around(span.first_place())].pieces
  shared = draft.shared_wording(wording_at(pieces, span.start), wording_at(pieces, span.end))
  while wording_at(pieces, span.start) != shared {
    decreases span.start

    span.start -= 1
  }

  while wording_at(pieces, span.end) != shared {
    decreases pieces.size - span.end

    span.end += 1
  }

  span
}

// A selection that crosses the edge of a blank takes in that whole copy. So deleting it can't
// change the blank's other copies, which the user may not be looking at.
fn Selection.with_whole_copies(self) -> Span {
  (low, high) = if @anchor <= @cursor { (@anchor, @cursor) } else { (@cursor, @anchor) }
  depth = shared_depth(low, high)
  ends_inside = high.size > depth + 1
  Span {
    path: low[..depth],
    start: low[depth],
    end: high[depth] + (if ends_inside { 1 } else { 0 }),
  }
}

// Returns the number of copies that both places are inside.
pub fn shared_depth(a: [Size], b: [Size]) -> Size {
  claim result == 0 or (result < min(a.size, b.size) and a[..result] == b[..result])
  claim if a == b and a.size > 0 { result == a.size - 1 }

  var depth = 0
  while depth < min(a.size, b.size) - 1 and a[depth] == b[depth] { depth += 1 }
  depth
}

// Returns all that's inside the copy at `path`, which shows this blank.
pub fn Span.of_blank(draft: Draft, id: BlankId, path: [Size]) -> Span {
  Span { path, start: 0, end: draft.blanks[id].pieces.size }
}

pub fn Span.first_place(self) -> Place { @path + [@start] }

pub fn Span.last_place(self) -> Place { @path + [@end] }

pub fn Span.has_end_at(self, place: Place) -> Bool {
  place == @first_place() or place == @last_place()
}

pub fn Span.selected(self) -> Selection {
  Selection { anchor: @first_place(), cursor: @last_place() }
}

// If an edit has hidden a copy that the span is in, this is the same span in that blank's first
// copy that shows. If there's none, it's the gap after the section.
pub fn Span.in_sight(self, draft: Draft) -> Span {
  claim if blank_along(draft, body, result.path) == blank_along(draft, body, @path) {
    result.start == @start and result.end == @end
  } else {
    result.start == result.end
  }

  var ids: List<BlankId> = [body], hidden_depth: Size? = none
  for depth, index in @path {
    invariant every at, id in ids {
      blank_along(draft, body, @path[..at]) == id
        and blank_along(draft, id, @path[at..]) == blank_along(draft, body, @path)
        and (at == depth or id < ids[depth])
    }

    proof along_both(draft, body, @path[..depth], [index])
    is_hidden = not draft.shows(draft.blanks[ids[depth]].pieces[index])
    if is_hidden and hidden_depth is none { hidden_depth = depth }
    ids.push(draft.blank_at(ids[depth], index))
  }

  hidden = hidden_depth else return self
  for depth in hidden + 1..ids.size {
    var searched = Set<BlankId>()
    if first_copy(draft, body, ids[depth], edit searched) is some(path) {
      proof along_both(draft, body, path, @path[depth..])
      return Span { ..self, path: path + @path[depth..] }.in_sight(draft)
    }
  }

  gap = gap_after_section(draft, ids[hidden], @path[hidden])
  Span { path: @path[..hidden], start: gap, end: gap }
}

// Returns the path from `outer` to the first copy of a blank that shows there.
fn first_copy(
  draft: Draft,
  outer: BlankId,
  id: BlankId,
  edit searched: Set<BlankId>,
) -> List<Size>? {
  claim if result is some(path) { blank_along(draft, outer, path) == id }

  for index, piece in draft.blanks[outer].pieces {
    :blank(inner, _) = piece.content else continue
    if searched.has(inner) or not draft.shows(piece) { continue }
    if inner == id { return [index] }
    searched.add(inner)
    if first_copy(draft, inner, id, edit searched) is some(path) { return [index] + path }
  }

  none
}

// Returns the gap after the section that shows, and has the hidden piece at `index` inside it.
fn gap_after_section(draft: Draft, outer: BlankId, index: Size) -> Size {
  pieces = draft.blanks[outer].pieces
  var around = pieces[index].wording
  while around is some(id) and not draft.showing[id] { around = draft.wordings[id].home.wording }
  closing = pieces[index..].find_where(piece => piece.wording == around) else panic("it's closed")
  index + closing + 1
}

proof fn along_both(draft: Draft, outer: Int, first: [Int], second: [Int]) {
  decreases first.size
  claim if blank_along(draft, outer, first) is some(id) {
    blank_along(draft, outer, first + second) == blank_along(draft, id, second)
  }

  if first.size > 0 and copy_at(draft, outer, first[0]) is some(inner) {
    along_both(draft, inner, first[1..], second)
  }
}

expect Selection { anchor: [2, 4], cursor: [2, 1] }.with_whole_copies()
  == Span { path: [2], start: 1, end: 4 }

expect Selection { anchor: [2, 4], cursor: [5] }.with_whole_copies()
  == Span { path: [], start: 2, end: 5 }

expect Selection { anchor: [2, 1, 0], cursor: [2, 3, 0] }.with_whole_copies()
  == Span { path: [2], start: 1, end: 4 }

expect Selection { anchor: [2], cursor: [2, 0] }.with_whole_copies()
  == Span { path: [], start: 2, end: 3 }

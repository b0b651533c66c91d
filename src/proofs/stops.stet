// Why Tab passes no blank, and returns from an inner snippet to the outer one.
part of stops

// The span selects all of a stop, whose path from `outer` begins at `depth`.
spec fn is_whole_stop(draft: Draft, outer: Int, span: Span, depth: Int) -> Bool {
  0 <= depth <= span.path.size
    and is_stop(draft, outer, span.path[depth..])
    and span.start == 0
    and blank_along(draft, outer, span.path[depth..]) is some(id)
    and draft.blanks.get(id) is some(blank)
    and span.end == blank.pieces.size
}

// Going the first `depth` steps through the cursor's own copies leads to the same stop.
proof fn same_blank(draft: Draft, outer: Int, path: [Int], stop: [Int], depth: Int) {
  require 0 <= depth <= min(path.size, stop.size), blank_along(draft, outer, path) is not none
  require is_stop(draft, outer, stop) or stop.is_empty()
  require first_path(draft, outer, path)[..depth] == stop[..depth]
  decreases stop.size

  spec joined = path[..depth] + stop[depth..]
  claim first_path(draft, outer, joined) == stop
  claim blank_along(draft, outer, joined) == blank_along(draft, outer, stop)

  if stop.size > 0 and copy_at(draft, outer, stop[0]) is some(id) {
    if depth == 0 {
      same_blank(draft, id, [], stop[1..], 0)
    } else {
      same_blank(draft, id, path[1..], stop[1..], depth - 1)
    }
  }
}

// The path to the first stop in the copy at `index`.
spec fn stop_from(draft: Draft, outer: Int, index: Int) -> [Int] {
  decreases max(draft.blanks.size - outer, 0)
  claim result.size > 0 and result[0] == index
  claim if is_first_copy(draft, outer, index) { is_stop(draft, outer, result) }

  id = copy_at(draft, outer, index) else return [index]
  first =
    draft.blanks[id].pieces.find_where(piece => piece.content is :blank(_, _)) else return [index]
  [index] + stop_from(draft, id, first)
}

// A stop in a blank that the cursor is inside is a stop of the whole message.
proof fn stop_in_outer(draft: Draft, outer: Int, path: [Int], depth: Int, rest: [Int]) {
  require 0 <= depth <= path.size
  require blank_along(draft, outer, path[..depth]) is some(id) and is_stop(draft, id, rest)
  decreases depth

  spec stop = first_path(draft, outer, path)[..depth] + rest
  claim is_stop(draft, outer, stop)

  if depth > 0 and copy_at(draft, outer, path[0]) is some(id) {
    stop_in_outer(draft, id, path[1..], depth - 1, rest)
  }
}

proof fn stop_fits(draft: Draft, outer: Int, stop: [Int]) {
  require is_stop(draft, outer, stop)
  decreases stop.size
  claim stop.size <= draft.blanks.size - outer and every step in stop { 0 <= step < 1 << 48 }

  if stop.size > 1 and copy_at(draft, outer, stop[0]) is some(id) {
    stop_fits(draft, id, stop[1..])
  }
}

// A stop passes through a first copy in each blank that it shares with the cursor, and doesn't end
// at one that has blanks.
proof fn first_at_depth(draft: Draft, outer: Int, path: [Int], stop: [Int], depth: Int) {
  require 0 <= depth < path.size, depth <= stop.size, blank_along(draft, outer, path) is not none
  require is_stop(draft, outer, stop), stop[..depth] == first_path(draft, outer, path)[..depth]
  decreases depth
  claim depth < stop.size
    and blank_along(draft, outer, path[..depth]) is some(id)
    and is_first_copy(draft, id, stop[depth])

  if depth > 0 and copy_at(draft, outer, path[0]) is some(id) {
    first_at_depth(draft, id, path[1..], stop[1..], depth - 1)
  }
}

proof fn between_places(low: [Int], middle: [Int], high: [Int], depth: Int) {
  require 0 <= depth < min(low.size, high.size), low[..depth] == high[..depth], low < middle <= high
  decreases depth
  claim depth < middle.size
    and middle[..depth] == low[..depth]
    and low[depth] <= middle[depth] <= high[depth]

  if depth > 0 { between_places(low[1..], middle[1..], high[1..], depth - 1) }
}

proof fn passes_stop(draft: Draft, here: [Int], found: Span?, path: [Int]) {
  require passes_no_stop(draft, here, found), is_stop(draft, body, path), path + [0] > here
  claim found is some(span) and first_path(draft, body, span.path) + [span.start] <= path + [0]

  stop_fits(draft, body, path)
}

proof fn is_past(draft: Draft, here: [Int], depth: Int, path: [Int]) {
  require 0 <= depth < here.size, has_no_stop_left(draft, here, here[..depth + 1])
  require is_stop(draft, body, path), path + [0] > here
  claim not here[..depth + 1].is_prefix_of(path)

  stop_fits(draft, body, path)
}

proof fn returns_to_outer_blank(draft: Draft, cursor: Place, depth: Int, index: Int, found: Span?) {
  spec here = first_place(draft, cursor)

  require cursor.size > 0, blank_along(draft, body, cursor[..cursor.size - 1]) is not none
  require moves_on(draft, here, found), passes_no_stop(draft, here, found)

  claim if is_next_outer_blank(draft, cursor, depth, index) {
    is_in_outer_blank(draft, here, depth, index, found)
  }

  if not is_next_outer_blank(draft, cursor, depth, index) { return }
  spec outer = blank_along(draft, body, cursor[..depth]) else body
  spec path = cursor[..cursor.size - 1]
  spec stop = here[..depth] + stop_from(draft, outer, index)
  stop_in_outer(draft, body, path, depth, stop_from(draft, outer, index))
  prove every step in here { 0 <= step <= 1 << 56 }
  stop_fits(draft, body, stop)
  passes_stop(draft, here, found, stop)
  if found is some(span) {
    spec there = first_path(draft, body, span.path)
    prove here < there + [span.start] <= stop + [0]
    between_places(here, there + [span.start], stop + [0], depth)
    prove selects_stop(draft, span)
    first_at_depth(draft, body, path, there, depth)
    prove there[..depth] == here[..depth] and here[depth] <= there[depth] <= index
    stop_fits(draft, body, there)
    is_past(draft, here, depth, there)
    prove there[depth] != here[depth]
    prove there[depth] == index
  }
}

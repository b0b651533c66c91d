// Why Tab passes no blank, and returns from an inner snippet to the outer one.
part of stops

// The span selects all of a stop, whose path from `outer` begins at `depth`.
spec fn is_whole_stop(draft: Draft, outer: Int, span: Span, depth: Int) -> Bool {
  0 <= depth <= span.path.size
    and is_stop(draft, outer, span.path[depth..])
    and span.start == 0
    and blank_along(draft, outer, span.path[depth..]) is some(id)
    and draft.blanks.get(id) is some(blank)
    and span.end == blank.pieces.size
}

// The map has the path of the earliest of these stops in each blank.
spec fn are_earliest(draft: Draft, stops: [Span], earliest: Map<BlankId, List<Size>>) -> Bool {
  (every id, path in earliest {
    blank_along(draft, body, path) == id and any stop in stops { stop.path == path }
  })
    and every stop in stops {
      blank_along(draft, body, stop.path) is some(id)
        and earliest.get(id) is some(path)
        and path <= stop.path
    }
}

// Going the first `depth` steps through the cursor's own copies leads to the same stop.
proof fn same_blank(draft: Draft, outer: Int, path: [Int], stop: [Int], depth: Int) {
  require 0 <= depth <= min(path.size, stop.size), blank_along(draft, outer, path) is not none
  require is_stop(draft, outer, stop) or stop.is_empty()
  require first_path(draft, outer, path)[..depth] == stop[..depth]
  decreases stop.size

  spec joined = path[..depth] + stop[depth..]
  claim first_path(draft, outer, joined) == stop
  claim blank_along(draft, outer, joined) == blank_along(draft, outer, stop)

  if stop.size > 0 and copy_at(draft, outer, stop[0]) is some(id) {
    if depth == 0 {
      same_blank(draft, id, [], stop[1..], 0)
    } else {
      same_blank(draft, id, path[1..], stop[1..], depth - 1)
    }
  }
}

proof fn stop_fits(draft: Draft, outer: Int, stop: [Int]) {
  require is_stop(draft, outer, stop)
  decreases stop.size
  claim stop.size <= draft.blanks.size - outer and every step in stop { 0 <= step < 1 << 48 }

  if stop.size > 1 and copy_at(draft, outer, stop[0]) is some(id) {
    stop_fits(draft, id, stop[1..])
  }
}

proof fn between_places(low: [Int], middle: [Int], high: [Int], depth: Int) {
  require 0 <= depth < min(low.size, high.size), low[..depth] == high[..depth], low < middle <= high
  decreases depth
  claim depth < middle.size
    and middle[..depth] == low[..depth]
    and low[depth] <= middle[depth] <= high[depth]

  if depth > 0 { between_places(low[1..], middle[1..], high[1..], depth - 1) }
}

proof fn is_past(draft: Draft, here: [Int], depth: Int, path: [Int]) {
  require 0 <= depth < here.size, has_no_stop_left(draft, here, here[..depth + 1])
  require is_visited(draft, here, path), path + [0] > here
  claim not here[..depth + 1].is_prefix_of(path)

  stop_fits(draft, body, path)
}

proof fn is_held(draft: Draft, here: [Int], holder: [Int], path: [Int]) {
  require is_visited(draft, here, path), holder.is_prefix_of(path)
  claim holds_stop(draft, here, holder)

  stop_fits(draft, body, path)
}

proof fn is_not_between(draft: Draft, here: [Int], depth: Int, index: Int, step: Int) {
  require has_no_stop_between(draft, here, depth, index), here[depth] < step < index
  claim not holds_stop(draft, here, here[..depth] + [step])
}

proof fn returns_to_outer_blank(draft: Draft, cursor: Place, depth: Int, index: Int, found: Span?) {
  spec here = first_place(draft, cursor)

  require cursor.size > 0, blank_along(draft, body, cursor[..cursor.size - 1]) is not none
  require moves_on(draft, here, found), passes_no_stop(draft, here, found)

  claim if is_next_outer_blank(draft, cursor, depth, index) {
    is_in_outer_blank(draft, here, depth, index, found)
  }

  if not is_next_outer_blank(draft, cursor, depth, index) { return }
  prove every stop: List<Size> {
    if is_visited(draft, here, stop) and (here[..depth] + [index]).is_prefix_of(stop) {
      is_in_outer_blank(draft, here, depth, index, found)
    }
  } by {
    finds_blank_of(draft, here, depth, index, found, stop)
  }
}

// What's found is no later than a stop in the next blank, so it's in that blank too.
proof fn finds_blank_of(
  draft: Draft,
  here: Place,
  depth: Int,
  index: Int,
  found: Span?,
  stop: [Int],
) {
  require 0 <= depth < here.size, here[depth] < index
  require if depth == 0 { is_in_same_passage(draft, here[0], index) }
  require has_no_stop_left(draft, here, here[..depth + 1])
  require has_no_stop_between(draft, here, depth, index)
  require moves_on(draft, here, found), passes_no_stop(draft, here, found)
  require is_visited(draft, here, stop), (here[..depth] + [index]).is_prefix_of(stop)
  claim is_in_outer_blank(draft, here, depth, index, found)

  stop_fits(draft, body, stop)
  if found is some(span) {
    spec there = first_path(draft, body, span.path)
    between_places(here, there + [span.start], stop + [0], depth)
    is_past(draft, here, depth, there)
    spec step = there[depth]
    is_held(draft, here, here[..depth] + [step], there)
    if step < index { is_not_between(draft, here, depth, index, step) }
  }
}

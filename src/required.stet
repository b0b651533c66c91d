// Finds the required blanks that show and are still empty.
import unicode
import ./characters { is_visible }
import ./draft { BlankId, Draft, body, is_showing }

// `path` leads to the blank's first copy that shows.
pub data EmptyBlank { id: BlankId, path: List<Size> }

// Every required blank that shows in `outer`, at any depth, has something visible in it.
pub spec fn is_complete(draft: Draft, outer: BlankId) -> Bool {
  require outer < draft.blanks.size
  decreases draft.blanks.size - outer

  every piece in draft.blanks[outer].pieces {
    if piece.content is :blank(id, _) and is_showing(draft.showing, piece.wording) {
      not is_missing(draft, id) and is_complete(draft, id)
    }
  }
}

spec fn is_missing(draft: Draft, id: BlankId) -> Bool {
  require id < draft.blanks.size

  draft.blanks[id].prompt.is_required and not has_ink(draft, id)
}

spec fn has_ink(draft: Draft, id: BlankId) -> Bool {
  require id < draft.blanks.size
  decreases draft.blanks.size - id

  any piece in draft.blanks[id].pieces {
    is_showing(draft.showing, piece.wording) and match piece.content {
      :char(char) => not char.is_space() and not unicode.is_default_ignorable(char)
      :blank(inner, _) => has_ink(draft, inner)
      :opening | :closing => false
    }
  }
}

// Returns each of them once, in reading order.
pub fn empty_blanks(draft: Draft) -> List<EmptyBlank> {
  claim result.is_empty() == is_complete(draft, body)

  // A blank is found again if it has copies both inside another and outside it.
  var firsts = Map<BlankId, EmptyBlank>()
  for blank in empty_blanks_in(draft, body, []) {
    if not firsts.has(blank.id) { firsts[blank.id] = blank }
  }

  firsts.values()
}

fn empty_blanks_in(draft: Draft, outer: BlankId, path: [Size]) -> List<EmptyBlank> {
  require outer < draft.blanks.size
  claim result.is_empty() == is_complete(draft, outer)

  var found = List<EmptyBlank>(), seen = Set<BlankId>()
  for index, piece in draft.blanks[outer].pieces {
    invariant every earlier in draft.blanks[outer].pieces[..index] {
      if earlier.content is :blank(id, _) and is_showing(draft.showing, earlier.wording) {
        seen.has(id)
      }
    }

    invariant if found.is_empty() {
      every id in seen {
        id < draft.blanks.size and not is_missing(draft, id) and is_complete(draft, id)
      }
    } else {
      not is_complete(draft, outer)
    }

    :blank(id, _) = piece.content else continue
    if seen.has(id) or not draft.shows(piece) { continue }
    seen.add(id)

    if needs_filling(draft, id) { found.push(EmptyBlank { id, path: path + [index] }) }

    found.append(empty_blanks_in(draft, id, path + [index]))
  }

  found
}

// Whether a blank is required, and has nothing visible in it yet.
pub fn needs_filling(draft: Draft, id: BlankId) -> Bool {
  require id < draft.blanks.size

  draft.blanks[id].prompt.is_required and not is_filled(draft, id)
}

fn is_filled(draft: Draft, id: BlankId) -> Bool {
  require id < draft.blanks.size
  claim result == has_ink(draft, id)

  for piece in draft.blanks[id].pieces {
    if not draft.shows(piece) { continue }
    match piece.content {
      :char(char) => if is_visible(char) { return true }
      :blank(inner, _) => if is_filled(draft, inner) { return true }
      :opening | :closing => {}
    }
  }

  false
}

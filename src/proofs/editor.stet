// Why the steps of undo and redo lead back through the drafts that were there.
part of editor

// Taking the steps from the last to the first gives each of the drafts in turn.
spec fn leads_back(draft: Contents, steps: [Step], drafts: [Contents]) -> Bool {
  steps.size == drafts.size and every at, step in steps {
    restores(if at + 1 < drafts.size { drafts[at + 1] } else { draft }, step.splice, drafts[at])
  }
}

spec fn restores(later: Contents, splice: Splice, earlier: Contents) -> Bool {
  splice.blank < earlier.blanks.size <= later.blanks.size
    and is_spliced(later.blanks[..earlier.blanks.size], splice, earlier.blanks)
    and earlier.wordings.is_prefix_of(later.wordings)
}

// What's left once a splice has taken its pieces out.
spec fn without(whole: Contents, splice: Splice) -> Contents {
  require splice.blank < whole.blanks.size,
    splice.start <= splice.end <= whole.blanks[splice.blank].pieces.size

  blank = whole.blanks[splice.blank]
  rest = Blank { ..blank, pieces: blank.pieces[..splice.start] + blank.pieces[splice.end..] }
  Contents {
    ..whole,
    blanks: whole.blanks[..splice.blank] + [rest] + whole.blanks[splice.blank + 1..],
  }
}

proof fn same_message(earlier: Draft, draft: Draft) {
  require is_back(contents(earlier), contents(draft))
  claim message(draft) == message(earlier)

  same_shown(earlier, draft, body, earlier.blanks[body].pieces.size)
}

proof fn same_shown(earlier: Draft, draft: Draft, id: Int, count: Int) {
  require is_back(contents(earlier), contents(draft)), 0 <= id < earlier.blanks.size
  require 0 <= count <= earlier.blanks[id].pieces.size
  decreases (earlier.blanks.size - id, 1, count)

  spec pieces = earlier.blanks[id].pieces[..count]
  claim shown(draft.blanks, draft.showing, id, pieces)
    == shown(earlier.blanks, earlier.showing, id, pieces)

  if count > 0 {
    same_shown(earlier, draft, id, count - 1)
    if pieces[count - 1].wording is some(wording) { same_wording(earlier, draft, wording) }
    if pieces[count - 1].content is :blank(inner, _) {
      same_shown(earlier, draft, inner, earlier.blanks[inner].pieces.size)
    }
  }
}

// What a section shows depends only on the blanks, and not on how they came to be so.
proof fn same_wording(earlier: Draft, draft: Draft, id: Int) {
  require is_back(contents(earlier), contents(draft)), 0 <= id < earlier.wordings.size
  decreases (earlier.blanks.size - earlier.wordings[id].home.blank, 0, id)
  claim draft.showing[id] == earlier.showing[id]

  spec wording = earlier.wordings[id]
  same_shown(earlier, draft, wording.subject, earlier.blanks[wording.subject].pieces.size)
  if wording.home.wording is some(outer) { same_wording(earlier, draft, outer) }
}

// The last edit cut the clipboard's pieces out of that draft. The cursor is where they were, or
// else where the cut sent it, outside their blank.
spec fn Editor.is_just_cut_from(self, before: Draft) -> Bool {
  cut = @clipboard.cut else return false
  (gap, cursor) = (cut.gap, @selection.cursor)
  put_back = Splice { blank: cut.blank, start: gap.start, end: gap.end, pieces: cut.pieces }
  @is_last_step(cut.edit_number)
    and is_spliced(@draft.blanks, put_back, before.blanks)
    and @draft.wordings == before.wordings
    and @selection.anchor == cursor
    and cursor.size > 0
    and gap.end == gap.start
    and if blank_along(@draft, body, cursor[..cursor.size - 1]) == cut.blank {
      cursor[cursor.size - 1] == gap.start
    } else {
      @selection == cut.selection and blank_along(@draft, body, gap.path) == cut.blank
    }
}

// An edit of the blank that a path leads to leaves the way there as it was.
proof fn same_path(before: Draft, after: Draft, outer: Int, path: [Int]) {
  require blank_along(before, outer, path) is not none, after.blanks.size == before.blanks.size
  require every id, blank in before.blanks {
    blank_along(before, outer, path) == id or after.blanks[id].pieces == blank.pieces
  }

  decreases path.size
  claim blank_along(after, outer, path) == blank_along(before, outer, path)
  claim blank_along(before, outer, path) is some(id) and id >= outer

  if path.size > 0 and copy_at(before, outer, path[0]) is some(id) {
    same_path(before, after, id, path[1..])
  }
}

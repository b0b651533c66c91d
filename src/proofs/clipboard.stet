// Why a cut can be pasted straight back.
part of editor

// The last edit cut the clipboard's pieces out of that draft. The cursor is where they were, or
// else where the cut sent it, outside their blank.
spec fn Editor.is_just_cut_from(self, before: Draft) -> Bool {
  cut = @clipboard.cut else return false
  (gap, cursor) = (cut.gap, @selection.cursor)
  put_back = Splice { blank: cut.blank, start: gap.start, end: gap.end, pieces: cut.pieces }
  @history.ends_with(cut.edit_number)
    and is_spliced(@draft.blanks, put_back, before.blanks)
    and @draft.wordings == before.wordings
    and @selection.anchor == cursor
    and cursor.size > 0
    and gap.end == gap.start
    and if blank_along(@draft, body, cursor[..cursor.size - 1]) == cut.blank {
      cursor[cursor.size - 1] == gap.start
    } else {
      @selection == cut.selection and blank_along(@draft, body, gap.path) == cut.blank
    }
}

// An edit of the blank that a path leads to leaves the way there as it was.
proof fn same_path(before: Draft, after: Draft, outer: Int, path: [Int]) {
  require blank_along(before, outer, path) is not none, after.blanks.size == before.blanks.size
  require every id, blank in before.blanks {
    blank_along(before, outer, path) == id or after.blanks[id].pieces == blank.pieces
  }

  decreases path.size
  claim blank_along(after, outer, path) == blank_along(before, outer, path)
  claim blank_along(before, outer, path) is some(id) and id >= outer

  if path.size > 0 and copy_at(before, outer, path[0]) is some(id) {
    same_path(before, after, id, path[1..])
  }
}

// Why the steps of undo and redo lead back through the drafts that were there.
part of history

// Taking the steps from the last to the first gives each of the drafts in turn.
spec fn leads_back(draft: Contents, steps: [Step], drafts: [Contents]) -> Bool {
  steps.size == drafts.size and every at, step in steps {
    restores(if at + 1 < drafts.size { drafts[at + 1] } else { draft }, step.splice, drafts[at])
  }
}

spec fn restores(later: Contents, splice: Splice, earlier: Contents) -> Bool {
  splice.blank < earlier.blanks.size <= later.blanks.size
    and is_spliced(later.blanks[..earlier.blanks.size], splice, earlier.blanks)
    and earlier.wordings.is_prefix_of(later.wordings)
}

// What's left once a splice has taken its pieces out.
spec fn without(whole: Contents, splice: Splice) -> Contents {
  require splice.blank < whole.blanks.size,
    splice.start <= splice.end <= whole.blanks[splice.blank].pieces.size

  blank = whole.blanks[splice.blank]
  rest = Blank { ..blank, pieces: blank.pieces[..splice.start] + blank.pieces[splice.end..] }
  Contents {
    ..whole,
    blanks: whole.blanks[..splice.blank] + [rest] + whole.blanks[splice.blank + 1..],
  }
}

pub proof fn same_message(earlier: Draft, draft: Draft) {
  require is_back(contents(earlier), contents(draft))
  claim message(draft) == message(earlier)

  same_shown(earlier, draft, body, earlier.blanks[body].pieces.size)
}

proof fn same_shown(earlier: Draft, draft: Draft, id: Int, count: Int) {
  require is_back(contents(earlier), contents(draft)), 0 <= id < earlier.blanks.size
  require 0 <= count <= earlier.blanks[id].pieces.size
  decreases (earlier.blanks.size - id, 1, count)

  spec pieces = earlier.blanks[id].pieces[..count]
  claim shown(draft.blanks, draft.showing, id, pieces)
    == shown(earlier.blanks, earlier.showing, id, pieces)

  if count > 0 {
    same_shown(earlier, draft, id, count - 1)
    if pieces[count - 1].wording is some(wording) { same_wording(earlier, draft, wording) }
    if pieces[count - 1].content is :blank(inner, _) {
      same_shown(earlier, draft, inner, earlier.blanks[inner].pieces.size)
    }
  }
}

// What a section shows depends only on the blanks, and not on how they came to be so.
proof fn same_wording(earlier: Draft, draft: Draft, id: Int) {
  require is_back(contents(earlier), contents(draft)), 0 <= id < earlier.wordings.size
  decreases (earlier.blanks.size - earlier.wordings[id].home.blank, 0, id)
  claim draft.showing[id] == earlier.showing[id]

  spec wording = earlier.wordings[id]
  same_shown(earlier, draft, wording.subject, earlier.blanks[wording.subject].pieces.size)
  if wording.home.wording is some(outer) { same_wording(earlier, draft, outer) }
}

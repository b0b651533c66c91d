// Why adding a blank or editing the body changes no section.
part of draft

proof fn stays_settled(before: [Blank], after: [Blank], wordings: [Wording], showing: [Bool]) {
  require is_same_below_body(before, after), are_in_order(wordings, before.size)
  require is_settled(before, wordings, showing)
  claim is_settled(after, wordings, showing)

  prove every wording in wordings {
    is_called_for(after, showing, wording) == is_called_for(before, showing, wording)
  } by {
    holds_the_same(before, after, showing, wording.subject, before[wording.subject].pieces.size)
  }
}

spec fn is_same_below_body(before: [Blank], after: [Blank]) -> Bool {
  before.size <= after.size <= 1 << 48 and every id in 1..before.size {
    after[id].pieces == before[id].pieces and are_newer(before[id].pieces, id, before.size)
  }
}

proof fn holds_the_same(before: [Blank], after: [Blank], showing: [Bool], id: Int, count: Int) {
  require is_same_below_body(before, after), body < id < before.size
  require 0 <= count <= before[id].pieces.size
  decreases (before.size - id, count)

  spec pieces = before[id].pieces[..count]
  claim shown(after, showing, id, pieces) == shown(before, showing, id, pieces)

  if count > 0 {
    holds_the_same(before, after, showing, id, count - 1)
    if pieces[count - 1].content is :blank(inner, _) {
      holds_the_same(before, after, showing, inner, before[inner].pieces.size)
    }
  }
}

// Adds a blank at the end of another, as it's typed and then in capitals.
fn Draft.add_pair(edit self, outer: BlankId, default_text: Str) -> BlankId {
  id = @add_blank(Prompt { name: "name", is_required: true, values: [default_text] })
  end = @blanks[outer].pieces.size
  pieces: List<Piece> = [
    Piece { content: :blank(id, :as_typed) },
    Piece { content: :blank(id, :upper) },
  ]
  _ = @apply(Splice { blank: outer, start: end, end, pieces })
  id
}

test "a plain text comes back as it went in" (text: Text) { expect Draft.new(text).text() == text }

test "an edit of a blank shows in every copy, and so does its undo" {
  var draft = Draft.new("Hi ")
  name = draft.add_pair(body, "ann")
  undo = draft.apply(Splice { blank: name, start: 1, end: 3, pieces: pieces_of("l") })
  expect draft.text() == "Hi alAL"
  _ = draft.apply(undo)
  expect draft.text() == "Hi annANN"
}

test "the copies of an outer blank show the blanks inside it" {
  var draft = Draft.new("")
  outer = draft.add_pair(body, "a")
  inner = draft.add_pair(outer, "b")
  expect draft.text() == "abBABB"
  expect draft.blank_around([2]) == body and draft.blank_around([1, 0]) == outer
  expect draft.blank_around([1, 2, 0]) == inner
}

test "a blank can't be put inside itself" {
  var draft = Draft.new("")
  id = draft.add_pair(body, "")
  pieces: List<Piece> = [Piece { content: :blank(id, :as_typed) }]
  expect not draft.can_apply(Splice { blank: id, start: 0, end: 0, pieces })
}

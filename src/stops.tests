import system { FakeDisk }
import ./draft { Splice }
import ./driver { after, backspace, left, right, shift_tab, undo }
import ./required { empty_blanks }
import ./template { Prompt }

with Fs, Disk = FakeDisk.new()

test "Tab visits each blank once, and then the end of the passage" {
  var driver = after("(){left}hi\tann\t")
  expect driver.selected() == "your order" and driver.shows("Filling in topic (required)")
  driver.press("\tPS \t!")
  expect driver.text() == "(Dear Ann, about your order: ANN PS Bye!)"
}

test "Shift-Tab goes back, even after the passage is finished" {
  expect after("ord\t1\t2\t.{shift_tab}3{shift_tab}{shift_tab}4").text() == "order 4 of 3."
}

test "blanks that touch stay apart" { expect after("pair\ta\tb{shift_tab}c").text() == "cb" }

test "finishing an inner snippet goes to the next blank of the outer one" {
  var driver = after("hi\tord\t7\tmay\t")
  expect driver.selected() == "your order"
  expect driver.text() == "Dear Order 7 Of May, about your order: ORDER 7 OF MAY Bye"
}

test "snippets that end together are all finished by one Tab" {
  expect after("ord\t1\tord\t2\tord\t3\t4\t.").text() == "order 1 of order 2 of order 3 of 4."
  expect after("ord\tord\t1\tord\t2\t3\t4").text() == "order order 1 of order 2 of 3 of 4"
}

test "a snippet that opens in the outer one's own text returns to its next blank" {
  expect after("ord\t1{right} by\t\t2").text() == "order 1 by post (POST) of 2"
}

test "a snippet that opens in a later copy stays there, and then returns to the next blank" {
  var driver = after("hi\t{right.repeat(24)}ord\t7\t")
  expect driver.app.editor.selection.cursor == [17, 11, 0]
  driver.press("\t")
  expect driver.selected() == "your order"
}

test "Tab carries on in the outer snippet after the inner one is undone" {
  expect after("ord\tby\t{undo}\t2").text() == "order by of 2"
}

test "Tab passes a blank that was erased" {
  expect after("hi\t\t{right}{right}{backspace}{backspace}{shift_tab}\t").shows("Filling in ps")
}

test "with no blanks, Tab does nothing" { expect after("a\t{shift_tab}b").text() == "ab" }

// Returns "a (b a c) d", in which the first `a` is linked to the one in the bracketed blank.
fn draft_with_repeat() -> Draft {
  var draft = Draft.new("")
  ids = ["outer", "a", "b", "c", "d"].map(name => draft.add_blank(Prompt {
    name,
    is_required: true,
    values: [],
  }))

  copies = ids.map(id => Piece { content: :blank(id, :as_typed) })
  [outer, a, b, c, d] = copies else panic("there are five")
  _ = draft.apply(Splice { blank: ids[0], start: 0, end: 0, pieces: [b, a, c] })
  _ = draft.apply(Splice { blank: body, start: 0, end: 0, pieces: [a, outer, d] })
  draft
}

test "a blank with copies inside another and outside it is visited once" {
  draft = draft_with_repeat()
  expect next(draft, [0])?.path == [0] and next(draft, [0, 0])?.path == [1, 0]
  expect next(draft, [1, 0, 0])?.path == [1, 2] and previous(draft, [1, 2, 0])?.path == [1, 0]
}

test "from a repeat, Tab goes on with the blanks beside it" {
  draft = draft_with_repeat()
  expect next(draft, [1, 1, 0])?.path == [1, 2] and previous(draft, [1, 1, 0])?.path == [1, 0]
}

test "a blank with a repeat is counted once among those to fill" {
  expect empty_blanks(draft_with_repeat()).map(blank => copy blank.path)
    == [[0], [1], [1, 0], [1, 2], [2]]
}

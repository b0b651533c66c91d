import system { FakeDisk }
import ./driver { after, backspace, left, right, shift_tab, undo }

with Fs, Disk = FakeDisk.new()

test "Tab visits each blank once, and then the end of the passage" {
  var driver = after("(){left}hi\tann\t")
  expect driver.selected() == "your order" and driver.shows("Filling in topic (required)")
  driver.press("\tPS \t!")
  expect driver.text() == "(Dear Ann, about your order: ANN PS Bye!)"
}

test "Shift-Tab goes back, even after the passage is finished" {
  expect after("ord\t1\t2\t.{shift_tab}3{shift_tab}{shift_tab}4").text() == "order 4 of 3."
}

test "blanks that touch stay apart" { expect after("pair\ta\tb{shift_tab}c").text() == "cb" }

test "finishing an inner snippet goes to the next blank of the outer one" {
  var driver = after("hi\tord\t7\tmay\t")
  expect driver.selected() == "your order"
  expect driver.text() == "Dear Order 7 Of May, about your order: ORDER 7 OF MAY Bye"
}

test "snippets that end together are all finished by one Tab" {
  expect after("ord\t1\tord\t2\tord\t3\t4\t.").text() == "order 1 of order 2 of order 3 of 4."
  expect after("ord\tord\t1\tord\t2\t3\t4").text() == "order order 1 of order 2 of 3 of 4"
}

test "a snippet that opens in the outer one's own text returns to its next blank" {
  expect after("ord\t1{right} by\t\t2").text() == "order 1 by post (POST) of 2"
}

test "a snippet that opens in a later copy stays there, and then returns to the next blank" {
  var driver = after("hi\t{right.repeat(24)}ord\t7\t")
  expect driver.app.editor.selection.cursor == [17, 11, 0]
  driver.press("\t")
  expect driver.selected() == "your order"
}

test "Tab carries on in the outer snippet after the inner one is undone" {
  expect after("ord\tby\t{undo}\t2").text() == "order by of 2"
}

test "a default that's also a trigger doesn't expand" {
  expect after("mc\tx\t\t.").text() == "Mcx ty."
}

test "Tab passes a blank that was erased" {
  expect after("hi\t\t{right}{right}{backspace}{backspace}{shift_tab}\t").shows("Filling in ps")
}

test "with no blanks, Tab does nothing" { expect after("a\t{shift_tab}b").text() == "ab" }

import system { FakeDisk }
import ./driver {
  after, backspace, down, escape, left, pasted, redo, right, shift_left, shift_tab, undo, up,
}

with Fs, Disk, FileInfo, FileControl = FakeDisk.new()

test "a trigger expands in place, and its copies fill together" {
  var driver = after("(){left}hi")
  expect driver.shows(`Tab or Space expands "hi"  A greeting`)
  driver.press(each("\t", " ", "\r"))
  expect driver.shows("(Dear ‹name…›, about ‹your order›: ‹name…› ‹ps?›Bye)")
  driver.press("ann lee")
  expect driver.text() == "(Dear Ann Lee, about your order: ANN LEE Bye)"
  driver.press(undo)
  expect driver.text() == "(Dear Ann , about your order: ANN  Bye)"
}

test "the first blank's default is selected, after a redo too" {
  expect after("by\t{each("", "{undo}{redo}")}").selected() == "post"
}

test "a snippet with no blanks keeps the space that ended its trigger" {
  expect after("ty Ann").text() == "thank you Ann"
  expect after("ty\t!").text() == "thank you!"
}

test "an undo leaves the trigger as an ordinary word" {
  expect after("hi {undo}there").text() == "hi there"
  expect after("hi\t{undo}\t there").text() == "hi there"
}

test "a corrected trigger expands, and a pasted one doesn't" {
  expect after("tyx{backspace}\t").text() == "thank you"
  expect after("{pasted("ty")} ").text() == "ty "
}

test "a trigger inside a longer word never expands" {
  expect after("party typo ").text() == "party typo "
  expect after("po{left}{left}ty ").text() == "ty po"
}

test "a word runs on across the edges of blanks" {
  expect after("mc\tty ").text() == "Mcty  ty"
  expect after("pair\tt{right}{right}y ").text() == "ty "
  expect after("pair\t{right}{right}po{left.repeat(4)}ty ").text() == "ty po"
}

test "Backspace stops at the start of a blank" {
  expect after("ord\t1{backspace}{backspace}{backspace}2").text() == "order 2 of "
}

test "erasing one copy leaves the others" {
  var driver = after("by\t{right}{right}{backspace}")
  expect driver.selected() == "post" and driver.text() == "by post (POST)"
  driver.press(backspace)
  expect driver.text() == "by  (POST)"
}

test "a selection that leaves a blank takes the whole copy" {
  expect after("by\t{left}{right}{shift_left.repeat(3)}").selected() == " post"
}

test "typing in a later copy changes them all" {
  expect after("by\t{right.repeat(5)}air ").text() == "by air post (AIR POST)"
}

test "the arrows go round a blank's choices, and its copies follow" {
  var driver = after("by\t{down}")
  expect driver.text() == "by e-mail (E-MAIL)"
    and driver.shows("▸ e-mail")
    and driver.shows("phone")
  driver.press("{up}{up}")
  expect driver.text() == "by phone (PHONE)"
  driver.press(undo)
  expect driver.text() == "by post (POST)"
}

test "Enter takes a choice, and Esc puts the list away" {
  expect after("by\t{down}\r.").text() == "by e-mail (E-MAIL)."
  var driver = after("by\t{escape}")
  driver.press("card")
  expect driver.text() == "by postcard (POSTCARD)" and not driver.shows("phone")
}

test "a choice can be typed over, and chosen again" {
  expect after("by\tfax\t{shift_tab}{down}").text() == "by post (POST)"
}

test "choices open upward at the bottom of the screen" {
  var driver = after("{"\r".repeat(20)}by\t")
  expect driver.shows("▸ post") and driver.shows("phone") and driver.shows("by ‹post›")
}

test "a copy in three cases at once is saved as it's shown" {
  var driver = after("t\tl\tu\tß", "=== u\n\{a:upper}\n=== l\n\{a:lower}\n=== t\n\{a:title}")
  expect driver.text() == "Ss" and driver.shows("‹‹‹Ss›››")
}

test "a longer trigger that begins outside a blank doesn't hide one that's typed in it" {
  expect after("a\tsig\t", "=== a\n;\{a}\n=== sig\nAnn\n=== ;sig\nBob").text() == ";Ann"
}

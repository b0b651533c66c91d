// Erasing, selecting, typing and choosing in blanks.
import system { FakeDisk }
import ./driver {
  Driver, after, backspace, down, escape, left, right, save, saved_message, shift_left, shift_tab,
  undo, up,
}

with Fs, Disk, FileInfo, FileControl = FakeDisk.new()

test "Backspace stops at the start of a blank" {
  expect after("ord\t1{backspace}{backspace}{backspace}2").text() == "order 2 of "
}

test "erasing one copy leaves the others" {
  var driver = after("by\t{right}{right}{backspace}")
  expect driver.selected() == "post" and driver.text() == "by post (POST)"
  driver.press(backspace)
  expect driver.text() == "by  (POST)"
}

test "a selection that leaves a blank takes the whole copy" {
  expect after("by\t{left}{right}{shift_left.repeat(3)}").selected() == " post"
}

test "typing in a later copy changes them all" {
  expect after("by\t{right.repeat(5)}air ").text() == "by air post (AIR POST)"
}

test "the arrows go round a blank's choices, and its copies follow" {
  var driver = after("by\t{down}")
  expect driver.text() == "by e-mail (E-MAIL)"
    and driver.shows("▸ e-mail")
    and driver.shows("phone")
  driver.press("{up}{up}")
  expect driver.text() == "by phone (PHONE)"
  driver.press(undo)
  expect driver.text() == "by post (POST)"
}

test "Enter takes a choice, and Esc puts the list away" {
  expect after("by\t{down}\r.").text() == "by e-mail (E-MAIL)."
  var driver = after("by\t{escape}")
  driver.press("card")
  expect driver.text() == "by postcard (POSTCARD)" and not driver.shows("phone")
}

test "a choice can be typed over, and chosen again" {
  expect after("by\tfax\t{shift_tab}{down}").text() == "by post (POST)"
}

test "an empty choice is listed as (nothing), and can be chosen" {
  var driver = Driver.open("=== c\n[\{a?=x|}]")
  driver.press("c\t")
  expect driver.shows("▸ x") and driver.shows("(nothing)")
  driver.press("{down}{save}")
  expect saved_message() == "[]"
}

test "choices open upward at the bottom of the screen" {
  var driver = after("{"\r".repeat(20)}by\t")
  expect driver.shows("▸ post") and driver.shows("phone") and driver.shows("by ‹post›")
}

test "a copy in three cases at once is saved as it's shown" {
  var driver = after("t\tl\tu\tß", "=== u\n\{a:upper}\n=== l\n\{a:lower}\n=== t\n\{a:title}")
  expect driver.text() == "Ss" and driver.shows("‹‹‹Ss›››")
}

// Cutting, copying and pasting. What that does to a section is in sections.tests.
import system { FakeDisk }
import ./driver {
  Driver, after, blanks_warning, copy_key, ctrl_end, ctrl_home, cut, down, left, paste, pasted,
  redo, right, save, saved_after, saved_message, select_all, shift_home, shift_left, shift_right,
  shift_tab, undo,
}

with Fs, Disk, FileInfo, FileControl = FakeDisk.new()

test "Ctrl-X, Ctrl-C and Ctrl-V move plain text" {
  expect after("ab{shift_left}{cut}{left}{paste}{cut}{paste}").text() == "bba"
  expect after("by\t{copy_key}\t {paste}{shift_tab}{down}").text() == "by e-mail (E-MAIL) post"
}

test "a paste gets plain line breaks" {
  var driver = Driver.new()
  driver.press(pasted("a\r\nb\rc\td"))
  expect driver.text() == "a\nb\nc\td"
}

const two_cases = "=== n\n\{a?:title}/\{a}/\{b?}"

// Leaves all of the first copy selected.
const fill_name = "n\tann smith\t{shift_tab}"

test "copied text is pasted in the case that it was shown in" {
  expect saved_after("{fill_name}{copy_key}{each("\t", ctrl_end)}{paste}", two_cases)
    == "Ann Smith/ann smith/Ann Smith"
}

test "so is cut text, in another blank or outside them all" {
  expect saved_after("{fill_name}{cut}{each("\t", ctrl_end)}{paste}", two_cases) == "//Ann Smith"
}

test "a cut that goes back into its own blank goes in as it was typed" {
  expect saved_after("{fill_name}{cut}{paste}", two_cases) == "Ann Smith/ann smith/"
}

test "one cut pastes as it was shown outside its blank, and then as it was typed inside it" {
  expect saved_after("{fill_name}{cut}{ctrl_end}{paste}{ctrl_home}\t{paste}", two_cases)
    == "Ann Smith/ann smith/Ann Smith"
}

test "part of a copy is pasted as it was shown there, even if a letter became two" {
  (title, upper) = ("=== n\n\{a:title}/", "=== n\n\{a:upper}/")
  to_end = "{each(copy_key, cut)}{ctrl_end}{paste}"
  expect after("n\tann lee{left}{shift_left.repeat(4)}{to_end}", title).text().ends_with("/n Le")
  expect after("n\tgroß{shift_left}{to_end}", upper).text().ends_with("/SS")
}

const nested = `
  === n
  {a?:upper}/
  === i
  to {b:title}{#if b=x} one{#else} two{#end}
  `

test "blanks that move out of a copy stay linked in their own case, and hidden wording is as typed" {
  var driver = after("n\ti\tann{ctrl_home}{right}{shift_right.repeat(14)}", nested)
  driver.press("{cut}{ctrl_end}{paste} {paste}")
  expect driver.text() == "/TO Ann TWO TO Ann TWO"
  driver.press("{ctrl_home}\t\t\tx")
  expect driver.text() == "/TO X one TO X one"
}

const letter = `
  === hi
  Dear {name:title},
  Re {name:upper}, by {how=post|fax}.
  === two
  {a} {b} {a}
  `

const select_last_line = "{ctrl_end}{shift_home}"

test "a moved sentence keeps its links and its choices" {
  expect saved_after(
    "hi\tann{select_last_line}{cut}{ctrl_home}{paste}\r{ctrl_home}\tanne\t{down}",
    letter,
  ) == "Re ANNE, by fax.\nDear Anne,\n"
}

test "an empty blank that has been moved is only asked for once" {
  var driver = after("hi\t{select_last_line}{cut}{ctrl_home}{paste}\r", letter)
  expect driver.shows("1 blank to fill")
  driver.press("{ctrl_home}\tbo{save}")
  expect saved_message() == "Re BO, by post.\nDear Bo,\n"
}

test "a moved copy shows what its blank holds now" {
  expect saved_after("hi\tann{select_last_line}{cut}{ctrl_home}\tkim{ctrl_end}{paste}", letter)
    == "Dear Kim,\nRe KIM, by post."
}

test "what was copied, or cut and then put back by an undo, is pasted with no links" {
  taking = each(copy_key, "{cut}{undo}")
  expect saved_after("hi\tann{select_last_line}{taking}{ctrl_home}{paste}\r\tanne", letter)
    == "Re ANN, by post.\nDear Anne,\nRe ANNE, by post."
}

test "in another blank, what was cut is pasted with no links" {
  expect saved_after("hi\tann{select_last_line}{cut}{ctrl_home}\t{paste}", letter)
    == "Dear Re ANN, By Post.,\n"
}

test "blanks come back when no other copy was left, and each paste gives more copies" {
  var driver = after("hi\tann{select_all}{cut}{paste}\r{paste}{ctrl_home}\tbo\t{down}", letter)
  expect driver.text() == "Dear Bo,\nRe BO, by fax.\nDear Bo,\nRe BO, by fax."
}

test "the cut and the paste are one undo step each, and a cut that's redone is a move again" {
  var driver = after("hi\tann{select_last_line}{cut}{ctrl_home}{paste}{undo}", letter)
  expect driver.text() == "Dear Ann,\n"
  driver.press(undo)
  expect driver.text() == "Dear Ann,\nRe ANN, by post."
  driver.press("{redo}{paste}{ctrl_home}\tbo")
  expect driver.text() == "Dear Bo,\nRe BO, by post."
}

test "an edit that follows an undone cut isn't taken for it" {
  var driver = after("hi\tann{select_last_line}{cut}{undo}x{paste}{ctrl_home}\tbo", letter)
  expect driver.text() == "Dear Bo,\nxRe ANN, by post."
}

test "in another blank, filled blanks are pasted as they were at the cut" {
  var driver = after("hi\tann{select_last_line}{cut}{ctrl_home}\tkim {paste}", letter)
  expect driver.text() == "Dear Kim Re ANN, By Post.,\n"
}

test "Tab and Shift-Tab go in the new reading order" {
  var driver =
    after("hi\tann{ctrl_end}{shift_left.repeat(7)}{cut}{ctrl_home}{paste}{ctrl_home}\t", letter)
  expect driver.selected() == "post"
  driver.press("\t")
  expect driver.selected() == "ann"
  driver.press(shift_tab)
  expect driver.selected() == "post"
}

test "plain text that's moved doesn't take the end of its passage along" {
  var driver =
    after("(){left}hi\tann\t\t{shift_left}{cut}{ctrl_end}{paste}{ctrl_home}\t\t\t!", letter)
  expect driver.text() == "(Dear Ann,\nRe ANN, by post!)."
}

// Opens a snippet in the name, and cuts its last copy from there.
const cut_from_name = "hi\ttwo\t\t{right.repeat(4)}{shift_left}{cut}"

test "a copy can go back into the blank that it was cut from" {
  var driver = after("{cut_from_name}-{paste}{ctrl_home}\tx", letter)
  expect driver.text() == "Dear X  -X,\nRe X  -X, by post."
}

test "a copy that's moved out of a blank stays linked, and is only asked for once" {
  var driver = after("{cut_from_name}{ctrl_end}{paste}", letter)
  expect driver.shows("3 blanks to fill")
  driver.press("{ctrl_home}\tx\ty\t{down}\t\t!")
  expect driver.text() == "Dear X Y ,\nRe X Y , by fax.x!"
}

test "a snippet that opens in a repeat is filled in there, and returns to the next blank" {
  var driver = after("{cut_from_name}{ctrl_home}{paste}\t{left.repeat(3)}two\tp\tq\t", letter)
  expect driver.shows("Filling in b")
  driver.press("r\t")
  expect driver.selected() == "post"
  expect driver.text() == "p q pDear P Q P R ,\nRe P Q P R , by post."
}

test "a passage that has been moved still has its empty blanks, and they're still linked" {
  var driver = after("hi\t{select_all}{cut}{paste}{save}")
  expect driver.shows(blanks_warning) and saved_message() is none
  driver.press("\rann{save}")
  expect saved_message() == "Dear Ann, about your order: ANN Bye"
}

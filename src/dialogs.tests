import io
import system { FakeDisk }
import ./driver {
  Driver, after, backspace, down, escape, left, list_snippets, new_snippet, right, save,
  saved_after, saved_message, select_all, shift_left,
}

with Fs, Disk, FileInfo, FileControl = FakeDisk.new()

test "a selection becomes a snippet that works at once" {
  var driver = after("Hi\rAnn{shift_left.repeat(5)}{new_snippet}an\tHer name\r")
  expect io.read_text("snippets.txt") == "=== an Her name\ni\nAnn\n"
  expect driver.shows(`Added the snippet "an".`) and driver.text() == "Hi\nAnn"
  driver.press("{select_all}an\t")
  expect driver.text() == "i\nAnn"
}

test "filled blanks become text, and empty ones stay blanks" {
  _ = after("hi\t{select_all}{new_snippet}hello\r")
  expect io.read_text("snippets.txt").lines()[1]
    == `Dear {name:title}, about your order: {name:upper} {ps?}Bye`
}

fn new_snippet_after(keys: Str) -> Text {
  _ = after("{keys}{new_snippet}new\r")
  io.read_text("snippets.txt").lines()[1]
}

test "blanks that only had the same name aren't linked in a new snippet" {
  expect new_snippet_after("ord\t\t\t ord\t{select_all}")
    == `order {number} of {date} order {number 2} of {date 2}`
}

test "an empty blank inside a filled one stays a blank, in the case that it was shown in" {
  expect new_snippet_after("hi\tord\t7{select_all}")
    == `Dear Order 7 Of {date:title}, about your order: ORDER 7 OF {date:upper} {ps?}Bye`
}

test "a required blank that holds only a space stays a blank" {
  expect new_snippet_after("ord\t {select_all}") == `order {number}  of {date}`
}

test "a selection inside a copy keeps the case that it's shown in" {
  expect new_snippet_after("by\t{right.repeat(9)}{shift_left.repeat(2)}") == "ST"
  io.remove("snippets.txt")
  expect new_snippet_after("hi\tann lee{left}{shift_left.repeat(4)}") == "n Le"
}

test "braces are plain text unless the user says that they're blanks" {
  _ = after("\{x}{select_all}{new_snippet}plain\r{new_snippet}blank\t\t \r")
  expect io.read_text("snippets.txt") == "=== plain\n\{\{x}}\n\n=== blank\n\{x}\n"
}

test "lines that look like notes are text in a new snippet" {
  var driver = after("# of items\r#\r#1{select_all}{new_snippet}new\r")
  expect io.read_text("snippets.txt") == "=== new\n\{}# of items\n\{}#\n#1\n"
  driver.press("{select_all}new\t")
  expect driver.text() == "# of items\n#\n#1"
}

test "they're text even if braces are to be blanks" {
  _ = after("# of \{items}{select_all}{new_snippet}new\t\t \r")
  expect io.read_text("snippets.txt") == "=== new\n\{}# of \{items}\n"
}

test "an open brace in front of a blank is refused, if braces are to be blanks" {
  var driver = after("ord\t{left}\{{select_all}{new_snippet}new\t\t \r")
  expect driver.shows("isn't closed") and not io.exists("snippets.txt")
}

test "a trigger that's taken can be corrected" {
  io.save("snippets.txt", "=== a\nOne\n")
  var driver = after("Two{select_all}{new_snippet}a\r")
  expect driver.shows("Not added: there's already a snippet")
  driver.press("{backspace}b\r")
  expect driver.app.library.snippets.keys() == ["a", "b"]
}

test "the form stays open until someone else's mistake in the file is mended" {
  var driver = Driver.open("=== a\nOne\n")
  driver.press("Two{select_all}")
  mistaken = "=== a\nOne\n=== c\n\{x\n"
  io.save("snippets.txt", mistaken)
  driver.press("{new_snippet}b\r")
  expect driver.shows("Not added: the file of snippets has a mistake on line 4")
  expect io.read_text("snippets.txt") == mistaken

  io.save("snippets.txt", mistaken.replace("\{x", "Three"))
  driver.press("\r{select_all}c b\t{save}")
  expect saved_message() == "Three Two"
  expect io.read_text("snippets.txt") == "=== a\nOne\n=== c\nThree\n\n=== b\nTwo\n"
}

test "nothing is added without a selection, or after Esc" {
  expect after(new_snippet).shows("Select some text first")
  expect after("x{select_all}{new_snippet}a{escape}").app.dialog is none
  expect not io.exists("snippets.txt")
}

test "a full disk is reported in the form" {
  Fs.free_bytes = 0
  expect after("x{select_all}{new_snippet}a\r").shows("Not added:")
}

test "a snippet can be found by its description, and inserted" {
  var driver = after("{list_snippets}{down}GREET")
  expect driver.shows("A greeting") and not driver.shows("pair")
  driver.press("\rann")
  expect driver.text() == "Dear Ann, about your order: ANN Bye"
}

test "a search needs all of its words in any order and case, and puts an exact trigger first" {
  snippets = "=== ab Late parcel\nfirst\n=== a Lost parcel\nsecond\n"
  (search, found) = each(("parcel", "first"), ("a", "second"), ("PARCEL lost", "second"))
  expect saved_after("{list_snippets}{search}\r", snippets) == found
}

test "a snippet from the list opens inside a blank too" {
  expect after("ord\t{list_snippets}{down}\r1\t2\t3").text() == "order order 1 of 2 of 3"
}

test "Enter does nothing if no snippet matches" {
  var driver = after("{list_snippets}zzz\r")
  expect driver.shows("None found.") and driver.text() == ""
}

import io
import system { FakeDisk }
import ./driver { after, backspace, escape, left, pasted, quit, right, save, saved_message, undo }

with Fs, Disk, FileInfo, FileControl = FakeDisk.new()

const warning = "Required blanks are still empty"

test "saving names the empty blanks, and goes to the first" {
  var driver = after("ord\t\t\t.")
  expect driver.shows("2 blanks to fill")
  driver.press(save)
  expect driver.shows(warning) and driver.shows("number, date") and saved_message() is none
  driver.press("\r1\t2{save}")
  expect saved_message() == "order 1 of 2."
}

test "the user may save anyway, and is warned again the next time" {
  var driver = after("ord\t1{save}\t\r")
  expect saved_message() == "order 1 of "
  driver.press("2{save}{save}")
  expect driver.shows(warning) and saved_message() == "order 1 of "
}

test "saving on the way out warns too" {
  var driver = after("ord\t{quit}\r")
  expect driver.shows(warning) and not driver.session.has_quit()
  driver.press("\t\r")
  expect driver.session.has_quit() and saved_message() == "order  of "
}

test "Esc saves nothing" {
  var driver = after("ord\t{save}{escape}")
  expect not driver.shows(warning) and saved_message() is none
}

test "spaces don't fill a blank, and an undo can empty one" {
  expect after("ord\t1\t{each(" ", "\r", "2{undo}")}{save}").shows(warning)
}

test "a pasted character that can't be seen doesn't fill a blank" {
  invisible = each("\u{200b}", "\u{feff}", "\u{200e} ", "\u{ad}")
  expect after("ord\t1\t{pasted(invisible)}{save}").shows(warning)
}

test "an empty blank is found inside an optional one" {
  expect after("hi\tann\t\t {left}ord\t1{save}").shows(warning)
}

test "optional blanks and erased ones need nothing" {
  _ = after("hi\tann{save}")
  expect saved_message() == "Dear Ann, about your order: ANN Bye"
  io.remove("reply.txt")
  _ = after("ord\t1\t{right}{backspace}{backspace}{save}")
  expect saved_message() == "order 1 of "
}

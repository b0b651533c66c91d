// Which blanks count as empty. The warning itself is in questions.tests.
import io
import system { FakeDisk }
import ./driver { after, backspace, blanks_warning, left, pasted, right, save, saved_message, undo }

with Fs, Disk, FileInfo, FileControl = FakeDisk.new()

test "spaces don't fill a blank, and an undo can empty one" {
  expect after("ord\t1\t{each(" ", "\r", "2{undo}")}{save}").shows(blanks_warning)
}

test "a pasted character that can't be seen doesn't fill a blank" {
  invisible = each("\u{200b}", "\u{feff}", "\u{200e} ", "\u{ad}")
  expect after("ord\t1\t{pasted(invisible)}{save}").shows(blanks_warning)
}

test "an empty blank is found inside an optional one" {
  expect after("hi\tann\t\t {left}ord\t1{save}").shows(blanks_warning)
}

test "optional blanks and erased ones need nothing" {
  _ = after("hi\tann{save}")
  expect saved_message() == "Dear Ann, about your order: ANN Bye"
  io.remove("reply.txt")
  _ = after("ord\t1\t{right}{backspace}{backspace}{save}")
  expect saved_message() == "order 1 of "
}

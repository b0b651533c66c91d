// Typing on into the three questions whose answers can discard the message or write its file.
import io
import system { FakeDisk }
import ./driver { copy_key, escape, quit, save, saved_message, with_samples }

with Fs, Disk, FileInfo, FileControl = FakeDisk.new()

test "typing on after a stray Ctrl-C doesn't discard the message" {
  var driver = with_samples()
  driver.press("thx\tAnn{copy_key}\tby phone")
  expect not driver.session.has_quit() and driver.shows("Save before quitting?")
  expect driver.session.focused_name() == "save" and saved_message() is none
  driver.press(escape)
  expect driver.shows("Dear ‹Ann›,")
  driver.press("{quit}\t\r")
  expect driver.session.has_quit() and saved_message() is none
}

test "typing on doesn't get past the warning of empty blanks" {
  var driver = with_samples()
  driver.press("thx\t{save}Ann\tby phone\r")
  expect saved_message() is none and driver.shows("Filling in name")
  expect driver.app.editor.current_blank().pieces.is_empty()
}

test "typing on doesn't replace a colleague's file" {
  io.save("reply.txt", "old")
  var driver = with_samples()
  driver.press("x")
  io.save("reply.txt", "theirs")
  driver.press("{save}\tby phone\r")
  expect saved_message() == "theirs" and driver.text() == "xold"
}

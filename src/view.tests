import io
import system { FakeDisk }
import ./driver {
  Driver, ctrl_home, down, page_down, page_up, quit, sample_snippets, save, saved_after,
  saved_message, shift_left, up,
}

with Fs, Disk, FileInfo, FileControl = FakeDisk.new()

test "what's typed is shown and saved" {
  var driver = Driver.new()
  driver.press("Hello\rthere")
  expect driver.shows("│ there") and driver.shows("reply.txt (not saved)")
  driver.press(save)
  expect saved_message() == "Hello\nthere" and not driver.shows("not saved")
}

test "the example in README.md gives the text that it shows" {
  typed = "thx\tann lee\t{down}\tord\t4471\t3 May\tWe'll call you on Monday."
  expect saved_after(typed, sample_snippets()) == """
    Dear Ann Lee,

    Thank you for your letter about order 4471 of 3 May. We'll call you on Monday.

    If you write again, Ann Lee, please quote "ORDER 4471 OF 3 MAY".

    Kind regards,
    The front office
    """
}

test "the selection is highlighted" {
  var driver = Driver.new()
  driver.press("Hello{shift_left}{shift_left}")
  expect ui.highlighted_text(driver.frame()).trim() == "lo"
}

test "the message scrolls only when the cursor would leave it" {
  var driver = Driver.new(size: (40, 7))
  driver.press("one\rtwo\rthree\rfour\rfive")
  driver.press("{up}{up}")
  expect driver.shows("three") and driver.shows("five") and not driver.shows("two")
  driver.press(ctrl_home)
  expect driver.shows("one") and not driver.shows("four")
}

test "Page Down and Page Up move by the rows that show, and keep the column" {
  var lines = List.filled_by(100, at => "{at + 1}\n")
  io.save("reply.txt", lines.join(""))
  (lines[40], lines[20]) = ("x41\n", "2y1\n")
  expect saved_after("{page_down}{page_down}x{page_up}y", sample_snippets()) == lines.join("")
}

test "a save that fails says so, and doesn't quit" {
  Fs.free_bytes = 0
  var driver = Driver.new()
  driver.press("Hi{quit}\r")
  expect driver.shows("Not saved:") and not driver.session.has_quit() and driver.app.is_modified()
}

test "a tiny screen still takes keys" {
  var driver = Driver.new(size: (each(1, 5), each(1, 5)))
  driver.press("ab\rc")
  expect driver.text() == "ab\nc"
}

test "it says so if there are no snippets, as when their file's name is mistyped" {
  var driver = Driver.new()
  expect not driver.shows("No snippets were found")
  driver = Driver.new("")
  expect driver.shows("No snippets were found")
}

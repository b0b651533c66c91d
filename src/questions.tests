// Typing on into the three questions whose answers can discard the message or write its file.
import io
import system { FakeDisk }
import extra/tui { Event, Mods }
import ./driver { Driver, copy_key, escape, paste, quit, sample_snippets, save, saved_message }

with Fs, Disk, FileInfo, FileControl = FakeDisk.new()

test "typing on after a stray Ctrl-C doesn't discard the message" {
  var driver = Driver.open(sample_snippets())
  driver.press("thx\tAnn{copy_key}\tby phone")
  expect not driver.session.has_quit() and driver.shows("Save before quitting?")
  expect driver.session.focused_name() == "save" and saved_message() is none
  driver.press(escape)
  expect driver.shows("Dear ‹Ann›,")
  driver.press("{quit}\t\r")
  expect driver.session.has_quit() and saved_message() is none
}

test "typing on doesn't get past the warning of empty blanks" {
  var driver = Driver.open(sample_snippets())
  driver.press("thx\t{save}Ann\tby phone\r")
  expect saved_message() is none and driver.shows("Filling in name")
  expect driver.app.editor.current_blank().pieces.is_empty()
}

test "typing on doesn't replace a colleague's file" {
  io.save("reply.txt", "old")
  var driver = Driver.open(sample_snippets())
  driver.press("x")
  io.save("reply.txt", "theirs")
  driver.press("{save}\tby phone\r")
  expect saved_message() == "theirs" and driver.text() == "xold"
}

type Question = quitting | empty_blanks | changed_file

// The message has changes, and another program has written its file.
fn asked(question: Question, size: (Int, Int)) -> Driver {
  io.save("reply.txt", "theirs")
  var driver = Driver.new(size: size)
  driver.press(match question {
    :quitting => "x{quit}"
    :empty_blanks => "ord\t{save}"
    :changed_file => "x{save}"
  })

  driver
}

table Move  | event: Event {
  tab       | :key(:tab, :plain)
  shift_tab | :key(:tab, :shift)
  left      | :key(:left, :plain)
  right     | :key(:right, :plain)
  down      | :key(:down, :plain)
}

// In the message, a space is typed whatever keys are held with it.
type Stroke = move(Move) | letter(Char, has_alt: Bool) | space(Mods) | paste(Text)
type Strokes = List<Stroke> where it.size <= 12

fn Stroke.event(self) -> Event {
  match self {
    :move(move) => move.event
    :letter(char, has_alt) => :key(:char(char), if has_alt { :alt } else { :plain })
    :space(mods) => :key(:char(' '), mods)
    :paste(text) => :paste(text)
  }
}

test "only Enter answers a question, and text puts the focus back where it began" (
  question: Question,
  strokes: Strokes,
) {
  var driver = asked(question, each((80, 24), (1, 1)))
  (text, first_button) = (driver.text(), driver.session.focused_name())
  expect first_button is not none
  for stroke in strokes {
    driver.session.send_event(stroke.event())
    _ = driver.frame()
    expect driver.app.dialog is not none and not driver.session.has_quit()
    expect driver.text() == text and saved_message() == "theirs"
    if stroke is not :move(_) { expect driver.session.focused_name() == first_button }
  }
}

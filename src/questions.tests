// The three questions whose answers can discard the message or write its file.
import io
import system { FakeDisk }
import extra/tui { Event, Mods }
import ./driver {
  Driver, after, blanks_warning, copy_key, escape, paste, quit, sample_snippets, save,
  saved_message,
}

with Fs, Disk, FileInfo, FileControl = FakeDisk.new()

const quit_question = "Save before quitting?"
const file_question = "The file has changed"

test "quitting asks about changes, and can be called off" {
  var driver = Driver.new()
  driver.press("Hi{each(quit, copy_key)}")
  expect driver.shows(quit_question)
  driver.press(each(escape, copy_key))
  driver.press("!{quit}\r")
  expect driver.session.has_quit() and saved_message() == "Hi!"
}

test "Cancel goes back to the message, and saves nothing" {
  var driver = Driver.open(sample_snippets())
  driver.press("Hi{quit}\t\t\r")
  expect not driver.session.has_quit() and saved_message() is none
  driver.press("!{save}")
  expect saved_message() == "Hi!"
}

test "changes can be discarded" {
  var driver = Driver.new()
  driver.press("Hi{quit}\t\r")
  expect driver.session.has_quit() and saved_message() is none
}

test "saving names the empty blanks, and goes to the first" {
  var driver = after("ord\t\t\t.")
  expect driver.shows("2 blanks to fill")
  driver.press(save)
  expect driver.shows(blanks_warning) and driver.shows("number, date") and saved_message() is none
  driver.press("\r1\t2{save}")
  expect saved_message() == "order 1 of 2."
}

test "the user may save anyway, and is warned again the next time" {
  var driver = after("ord\t1{save}\t\r")
  expect saved_message() == "order 1 of "
  driver.press("2{save}{save}")
  expect driver.shows(blanks_warning) and saved_message() == "order 1 of "
}

test "saving on the way out warns too" {
  var driver = after("ord\t{quit}\r")
  expect driver.shows(blanks_warning) and not driver.session.has_quit()
  driver.press("\t\r")
  expect driver.session.has_quit() and saved_message() == "order  of "
}

test "Esc saves nothing" {
  var driver = after("ord\t{save}{escape}")
  expect not driver.shows(blanks_warning) and saved_message() is none
}

test "a save doesn't wipe out what another program has written" {
  var driver = Driver.new()
  driver.press("Mine")
  io.save("reply.txt", "Theirs")
  driver.press(save)
  expect saved_message() == "Theirs" and driver.app.is_modified()
}

type Turn = other_program(Text) | save(is_first: Bool, would_replace: Bool)
type Turns = List<Turn> where it.size <= 12

test "a save asks just when the file isn't as its editor left it, and obeys the answer" (
  turns: Turns,
) {
  var drivers: List<Driver> = [after("a"), after("b")], last_saved: List<Text?> = [none, none]
  for turn in turns {
    match turn {
      :other_program(text) => io.save("reply.txt", "Theirs {text}")
      :save(is_first, would_replace) => {
        at = if is_first { 0 } else { 1 }
        before = saved_message()
        is_changed = before != last_saved[at]
        drivers[at].press("x{save}")
        expect drivers[at].shows(file_question) == is_changed
        if is_changed {
          expect saved_message() == before
          drivers[at].press(if would_replace { "\t\r" } else { "\r" })
        }

        is_saved = would_replace or not is_changed
        if is_saved { last_saved[at] = drivers[at].text() }
        expect saved_message() == if is_saved { last_saved[at] } else { before }
        expect drivers[at].app.is_modified() != is_saved
      }
    }
  }
}

test "a save on the way out passes both warnings, and asks again after another change" {
  var driver = after("ord\t")
  io.save("reply.txt", "One")
  driver.press("{quit}\r")
  expect driver.shows(blanks_warning)
  driver.press("\t\r")
  expect driver.shows(file_question) and not driver.session.has_quit()

  io.save("reply.txt", "Two")
  driver.press("\t\r")
  expect driver.shows(file_question) and saved_message() == "Two"
  driver.press("\r")
  expect driver.session.has_quit() and saved_message() == "order  of "
}

test "typing on after a stray Ctrl-C doesn't discard the message" {
  var driver = Driver.open(sample_snippets())
  driver.press("thx\tAnn{copy_key}\tby phone")
  expect not driver.session.has_quit() and driver.shows(quit_question)
  expect driver.session.focused_name() == "save" and saved_message() is none
  driver.press(escape)
  expect driver.shows("Dear ‹Ann›,")
  driver.press("{quit}\t\r")
  expect driver.session.has_quit() and saved_message() is none
}

test "typing on doesn't get past the warning of empty blanks" {
  var driver = Driver.open(sample_snippets())
  driver.press("thx\t{save}Ann\tby phone\r")
  expect saved_message() is none and driver.shows("Filling in name")
  expect driver.app.editor.current_blank().pieces.is_empty()
}

test "typing on doesn't replace a colleague's file" {
  io.save("reply.txt", "old")
  var driver = Driver.open(sample_snippets())
  driver.press("x")
  io.save("reply.txt", "theirs")
  driver.press("{save}\tby phone\r")
  expect saved_message() == "theirs" and driver.text() == "xold"
}

type Question = quitting | blanks_warning | changed_file

// The message has changes, and another program has written its file.
fn asked(question: Question, size: (Int, Int)) -> Driver {
  io.save("reply.txt", "theirs")
  var driver = Driver.new(size: size)
  driver.press(match question {
    :quitting => "x{quit}"
    :blanks_warning => "ord\t{save}"
    :changed_file => "x{save}"
  })

  driver
}

table Move  | event: Event {
  tab       | :key(:tab, :plain)
  shift_tab | :key(:tab, :shift)
  left      | :key(:left, :plain)
  right     | :key(:right, :plain)
  down      | :key(:down, :plain)
}

// In the message, a space is typed whatever keys are held with it.
type Stroke = move(Move) | letter(Char, has_alt: Bool) | space(Mods) | paste(Text)
type Strokes = List<Stroke> where it.size <= 12

fn Stroke.event(self) -> Event {
  match self {
    :move(move) => move.event
    :letter(char, has_alt) => :key(:char(char), if has_alt { :alt } else { :plain })
    :space(mods) => :key(:char(' '), mods)
    :paste(text) => :paste(text)
  }
}

test "only Enter answers a question, and text puts the focus back where it began" (
  question: Question,
  strokes: Strokes,
) {
  var driver = asked(question, each((80, 24), (1, 1)))
  (text, first_button) = (driver.text(), driver.session.focused_name())
  expect first_button is not none
  for stroke in strokes {
    driver.session.send_event(stroke.event())
    _ = driver.frame()
    expect driver.app.dialog is not none and not driver.session.has_quit()
    expect driver.text() == text and saved_message() == "theirs"
    if stroke is not :move(_) { expect driver.session.focused_name() == first_button }
  }
}

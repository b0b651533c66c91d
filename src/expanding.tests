// Which words expand as they're typed, and which stay words.
import io
import system { FakeDisk }
import ./driver {
  Driver, after, backspace, ctrl_h, ctrl_j, delete, end, left, pasted, redo, right, sample_snippets,
  saved_after, shift_left, shift_right, undo,
}

with Fs, Disk, FileInfo, FileControl = FakeDisk.new()

test "a trigger expands in place, and its copies fill together" {
  var driver = after("(){left}hi")
  expect driver.shows(`Tab or Space expands "hi"  A greeting`)
  driver.press(each("\t", " ", "\r"))
  expect driver.shows("(Dear ‹name…›, about ‹your order›: ‹name…› ‹ps?›Bye)")
  driver.press("ann lee")
  expect driver.text() == "(Dear Ann Lee, about your order: ANN LEE Bye)"
  driver.press(undo)
  expect driver.text() == "(Dear Ann , about your order: ANN  Bye)"
}

test "the first blank's default is selected, after a redo too" {
  expect after("by\t{each("", "{undo}{redo}")}").selected() == "post"
}

test "a snippet with no blanks keeps the space that ended its trigger" {
  expect after("ty Ann").text() == "thank you Ann"
  expect after("ty\t!").text() == "thank you!"
}

test "an undo leaves the trigger as an ordinary word" {
  expect after("hi {undo}there").text() == "hi there"
  expect after("hi\t{undo}\t there").text() == "hi there"
}

test "a corrected trigger expands, and a pasted one doesn't" {
  expect after("tyx{backspace}\t").text() == "thank you"
  expect after("{pasted("ty")} ").text() == "ty "
}

test "a trigger inside a longer word never expands" {
  expect after("party typo ").text() == "party typo "
  expect after("po{left}{left}ty ").text() == "ty po"
}

test "a word runs on across the edges of blanks" {
  expect after("mc\tty ").text() == "Mcty  ty"
  expect after("pair\tt{right}{right}y ").text() == "ty "
  expect after("pair\t{right}{right}po{left.repeat(4)}ty ").text() == "ty po"
}

test "a longer trigger that begins outside a blank doesn't hide one that's typed in it" {
  expect after("a\tsig\t", "=== a\n;\{a}\n=== sig\nAnn\n=== ;sig\nBob").text() == ";Ann"
}

test "a default that's also a trigger doesn't expand" {
  expect after("mc\tx\t\t.").text() == "Mcx ty."
}

const address = "12 Harbour Road, Eastwick"

test "a pasted word stays a word when its full stop is erased" {
  expect saved_after("{pasted("Send it to this addr.")}{backspace} today.", sample_snippets())
    == "Send it to this addr today."
}

test "a word from the file stays a word when the line break after it is erased" {
  io.save("reply.txt", "My addr\n\nBye")
  expect saved_after("{end}{delete} is", sample_snippets()) == "My addr is\nBye"
}

test "a word that an undo made plain stays a word when its space is erased" {
  expect saved_after("addr {undo}{backspace} x", sample_snippets()) == "addr x"
}

test "a trigger that has just been typed or corrected still expands" {
  expect saved_after("{each("addr.", "addrr", pasted("addrr"))}{backspace}\t", sample_snippets())
    == address
}

test "Ctrl-H corrects a trigger as Backspace does, and Ctrl-J ends it as Enter does" {
  expect saved_after("addrr{ctrl_h}{ctrl_j}x", sample_snippets()) == "{address}\nx"
}

test "it does so after more typing and erasing, until another word is begun" {
  start = each("addr", "{pasted("ad")}dr", "{pasted("addrr")}{backspace}")
  expect after("{start}{each(", ", "'s", ".\r")}{backspace}{backspace}\t", sample_snippets()).text()
    == address
  expect after("{start}, x{backspace.repeat(3)}\t", sample_snippets()).text() == "addr"
}

test "erasing a word's last letter corrects it, by Delete or as a selection too" {
  erasing = each("{left}{left}{delete}{delete}", "{shift_left}{shift_left}{backspace}")
  expect after("{pasted("addrx.")}{erasing}\t", sample_snippets()).text() == address
}

test "the sample snippets leave everyday words alone" {
  sentence = "Sorry for the delay in replying. We will fix it."
  expect saved_after(sentence, sample_snippets()) == sentence
  io.remove("reply.txt")
  expect saved_after("dly\ttea", sample_snippets())
    == "Tea is running late, and we're sorry. We now expect tea by Friday."
}

type Source = file | paste | default | wording | undone | typed_earlier

// Returns an editor whose cursor is between the trigger `sig`, which it got that way, and the tail.
fn with_word(source: Source, tail: Str) -> Driver {
  if source is :file { io.save("reply.txt", "sig") }
  var driver = Driver.open("=== sig\nEXPANDED\n=== default\n\{a=sig}\n=== wording\nsig")
  driver.press(match source {
    :file => end
    :paste => pasted("sig")
    :default => "default\t{right}"
    :wording => "wording\t"
    :undone => "sig\t{undo}"
    :typed_earlier => "sig{left}{right}"
  })

  driver.press("{pasted(tail)}{left.repeat(tail.char_count())}")
  driver
}

table Scrap  | text: Str {
  space      | " "
  line_break | "\n"
  full_stop  | "."
  apostrophe | "'"
  letter     | "x"
  digit      | "7"
}

type Separator = Scrap where it is not :letter | :digit
type Scraps = List<Scrap> where it.size <= 4
type Erasing = back_first | forward_first | selection

data Tail { first: Separator, rest: Scraps }

fn Tail.text(self) -> Text { @first.text + @rest.map(scrap => scrap.text).join("") }

test "a word whose letters I haven't touched never expands, whatever I type and erase after it" (
  source: Source,
  old_tail: Tail,
  new_tail: Tail,
  skipped: u8,
  erasing: Erasing,
) {
  tail = old_tail.text()
  typed = each("", new_tail.text())
  before = skipped % (tail.size + 1)
  var driver = with_word(source, tail)
  driver.press("{right.repeat(before)}{typed}")

  (back, forward) = (before + typed.size, tail.size - before)
  driver.press(match erasing {
    :back_first => backspace.repeat(back) + delete.repeat(forward)
    :forward_first => delete.repeat(forward) + backspace.repeat(back)
    :selection => left.repeat(back) + shift_right.repeat(back + forward) + delete
  })

  expect driver.text() == "sig"
  driver.press(each(" ", "\r", "\t"))
  expect driver.text().trim() == "sig"
}

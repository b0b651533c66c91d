// A word that hasn't just been typed or corrected stays a word.
import io
import system { FakeDisk }
import ./driver {
  Driver, after, backspace, delete, end, left, pasted, right, sample_snippets, saved_after,
  shift_left, shift_right, undo,
}

with Fs, Disk, FileInfo, FileControl = FakeDisk.new()

const address = "12 Harbour Road, Eastwick"

test "a pasted word stays a word when its full stop is erased" {
  expect saved_after("{pasted("Send it to this addr.")}{backspace} today.", sample_snippets())
    == "Send it to this addr today."
}

test "a word from the file stays a word when the line break after it is erased" {
  io.save("reply.txt", "My addr\n\nBye")
  expect saved_after("{end}{delete} is", sample_snippets()) == "My addr is\nBye"
}

test "a word that an undo made plain stays a word when its space is erased" {
  expect saved_after("addr {undo}{backspace} x", sample_snippets()) == "addr x"
}

test "a trigger that has just been typed or corrected still expands" {
  expect saved_after("{each("addr.", "addrr", pasted("addrr"))}{backspace}\t", sample_snippets())
    == address
}

test "it does so after more typing and erasing, until another word is begun" {
  start = each("addr", "{pasted("ad")}dr", "{pasted("addrr")}{backspace}")
  expect after("{start}{each(", ", "'s", ".\r")}{backspace}{backspace}\t", sample_snippets()).text()
    == address
  expect after("{start}, x{backspace.repeat(3)}\t", sample_snippets()).text() == "addr"
}

test "erasing a word's last letter corrects it, by Delete or as a selection too" {
  erasing = each("{left}{left}{delete}{delete}", "{shift_left}{shift_left}{backspace}")
  expect after("{pasted("addrx.")}{erasing}\t", sample_snippets()).text() == address
}

test "the sample snippets leave everyday words alone" {
  sentence = "Sorry for the delay in replying. We will fix it."
  expect saved_after(sentence, sample_snippets()) == sentence
  io.remove("reply.txt")
  expect saved_after("dly\ttea", sample_snippets())
    == "Tea is running late, and we're sorry. We now expect tea by Friday."
}

type Source = file | paste | default | wording | undone | typed_earlier

// Returns an editor whose cursor is between the trigger `sig`, which it got that way, and the tail.
fn with_word(source: Source, tail: Str) -> Driver {
  if source is :file { io.save("reply.txt", "sig") }
  var driver = Driver.open("=== sig\nEXPANDED\n=== default\n\{a=sig}\n=== wording\nsig")
  driver.press(match source {
    :file => end
    :paste => pasted("sig")
    :default => "default\t{right}"
    :wording => "wording\t"
    :undone => "sig\t{undo}"
    :typed_earlier => "sig{left}{right}"
  })

  driver.press("{pasted(tail)}{left.repeat(tail.char_count())}")
  driver
}

table Scrap  | text: Str {
  space      | " "
  line_break | "\n"
  full_stop  | "."
  apostrophe | "'"
  letter     | "x"
  digit      | "7"
}

type Separator = Scrap where it is not :letter | :digit
type Scraps = List<Scrap> where it.size <= 4
type Erasing = back_first | forward_first | selection

data Tail { first: Separator, rest: Scraps }

fn Tail.text(self) -> Text { @first.text + @rest.map(scrap => scrap.text).join("") }

test "a word whose letters I haven't touched never expands, whatever I type and erase after it" (
  source: Source,
  old_tail: Tail,
  new_tail: Tail,
  skipped: u8,
  erasing: Erasing,
) {
  tail = old_tail.text()
  typed = each("", new_tail.text())
  before = skipped % (tail.size + 1)
  var driver = with_word(source, tail)
  driver.press("{right.repeat(before)}{typed}")

  (back, forward) = (before + typed.size, tail.size - before)
  driver.press(match erasing {
    :back_first => backspace.repeat(back) + delete.repeat(forward)
    :forward_first => delete.repeat(forward) + backspace.repeat(back)
    :selection => left.repeat(back) + shift_right.repeat(back + forward) + delete
  })

  expect driver.text() == "sig"
  driver.press(each(" ", "\r", "\t"))
  expect driver.text().trim() == "sig"
}

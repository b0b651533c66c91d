// Notes in the file of snippets, which never reach a message.
import io
import system { FakeDisk }
import ./driver {
  Driver, after, down, list_snippets, new_snippet, sample_snippets, save, saved_after,
  saved_message, select_all,
}
import ./library { Library }

with Fs, Disk, FileInfo, FileControl = FakeDisk.new()

const snippets = `
  #Shared by the front office
  === hi Greeting
  # Ask before changing this. {unclosed
  Dear {name},

  # Orders
  #

  # === old Retired
  === pay Payment

  # Cards take longer.

  Paid by {how=cash|card}.
  {#if how=card}
  # The bank says so. {#end} {fee}
  Allow three days.
  {#end}
  # Keep it short.
  Bye
  === ref
  #4471
  ## Terms
    # of items: 2
  Desk # 5
  === soon
  # Not written yet.
  `

// Tries the file with both kinds of line ending, and with and without one after its last note.
fn each_source() -> Text {
  "{snippets.trim_end()}{each("", "\n")}".replace("\n", each("\n", "\r\n"))
}

test "notes in a snippet and below it are left out, with the blank lines among them" {
  expect saved_after("hi\tAnn", each_source()) == "Dear Ann,"
}

test "nothing in a note is a blank or a section's mark" {
  var driver = Driver.open(each_source())
  driver.press("pay\t{save}")
  expect saved_message() == "Paid by cash.\nBye"
  driver.press("{down}{save}")
  expect saved_message() == "Paid by card.\nAllow three days.\nBye"
}

test "any other # is text" {
  expect saved_after("ref\t", each_source()) == "#4471\n## Terms\n  # of items: 2\nDesk # 5"
  expect after("x\t", "=== x\n#\tone\n#\u{a0}two").text() == "#\tone\n#\u{a0}two"
}

test "a snippet with only notes is empty, and a heading in a note is no snippet" {
  expect saved_after("a soon\told\t", each_source()) == "a old"
}

test "the list of snippets neither shows notes nor searches them" {
  var driver = Driver.open(each_source())
  driver.press(list_snippets)
  expect driver.app.library.search("").map(snippet => copy snippet.trigger)
    == ["hi", "pay", "ref", "soon"]
  for row in ["hi", "pay", "ref", "soon", `Dear {name},`] { expect driver.shows("│  {row}   ") }
  expect not driver.shows("#")
  driver.press("orders")
  expect driver.shows("None found.")
}

test "adding a snippet leaves the notes as they are" {
  source = each_source()
  var driver = Driver.open(source)
  driver.press("Thanks{select_all}{new_snippet}ty\r")
  expect io.read_text("snippets.txt").starts_with(source)
  driver.press("{select_all}soon\tty\t")
  expect driver.text() == "Thanks"
}

test "the notes that group the sample snippets are in none of them" {
  library = Library.read(sample_snippets())
  expect library.snippets.keys() == ["thx", "ord", "dly", "flt", "mtg", "addr"]
  expect library.snippets.all((_, snippet) => not snippet.template.source().contains("# "))
}

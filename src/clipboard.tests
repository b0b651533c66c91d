// The case in which copied or cut text is pasted.
import system { FakeDisk }
import ./app { App }
import ./driver {
  Driver, copy_key, ctrl_end, ctrl_home, cut, left, paste, right, save, saved_message, shift_left,
  shift_right, shift_tab,
}
import ./library { Library }

with Fs, Disk, FileInfo, FileControl = FakeDisk.new()

fn after(snippets: Str, keys: Str) -> Driver {
  var driver = Driver.new()
  driver.app = App.new("reply.txt", Library.read(snippets))
  driver.press(keys)
  driver
}

// The keys come while all of the first copy is selected.
fn saved_after(keys: Str) -> Text? {
  _ = after("=== n\n\{a?:title}/\{a}/\{b?}", "n\tann smith\t{shift_tab}{keys}{save}")
  saved_message()
}

test "copied text is pasted in the case that it was shown in" {
  expect saved_after("{copy_key}{each("\t", ctrl_end)}{paste}") == "Ann Smith/ann smith/Ann Smith"
}

test "so is cut text, in another blank or outside them all" {
  expect saved_after("{cut}{each("\t", ctrl_end)}{paste}") == "//Ann Smith"
}

test "a cut that goes back into its own blank goes in as it was typed" {
  expect saved_after("{cut}{paste}") == "Ann Smith/ann smith/"
}

test "part of a copy is pasted as it was shown there, even if a letter became two" {
  taking = each(copy_key, cut)
  expect after(
    "=== n\n\{a:title}/",
    "n\tann lee{left}{shift_left.repeat(4)}{taking}{ctrl_end}{paste}",
  )
    .text()
    .ends_with("/n Le")
  expect after("=== n\n\{a:upper}/", "n\tgroß{shift_left}{taking}{ctrl_end}{paste}")
    .text()
    .ends_with("/SS")
}

const nested = `
  === n
  {a?:upper}/
  === i
  to {b:title}{#if b=x} one{#else} two{#end}
  `

test "blanks that move out of a copy stay linked in their own case, and hidden wording is as typed" {
  var driver = after(nested, "n\ti\tann{ctrl_home}{right}{shift_right.repeat(14)}")
  driver.press("{cut}{ctrl_end}{paste} {paste}")
  expect driver.text() == "/TO Ann TWO TO Ann TWO"
  driver.press("{ctrl_home}\t\t\tx")
  expect driver.text() == "/TO X one TO X one"
}

// The case in which copied or cut text is pasted.
import system { FakeDisk }
import ./app { App }
import ./driver { Driver, copy_key, ctrl_end, cut, paste, save, saved_message, shift_tab }
import ./library { Library }

with Fs, Disk, FileInfo, FileControl = FakeDisk.new()

fn after(snippets: Str, keys: Str) -> Driver {
  var driver = Driver.new()
  driver.app = App.new("reply.txt", Library.read(snippets))
  driver.press(keys)
  driver
}

// The keys come while all of the first copy is selected.
fn saved_after(keys: Str) -> Text? {
  _ = after("=== n\n\{a?:title}/\{a}/\{b?}", "n\tann smith\t{shift_tab}{keys}{save}")
  saved_message()
}

test "copied text is pasted in the case that it was shown in" {
  expect saved_after("{copy_key}{each("\t", ctrl_end)}{paste}") == "Ann Smith/ann smith/Ann Smith"
}

test "so is cut text, in another blank or outside them all" {
  expect saved_after("{cut}{each("\t", ctrl_end)}{paste}") == "//Ann Smith"
}

test "a cut that goes back into its own blank goes in as it was typed" {
  expect saved_after("{cut}{paste}") == "Ann Smith/ann smith/"
}

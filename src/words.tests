// A word that hasn't just been typed or corrected stays a word.
import io
import system { FakeDisk }
import ./driver { backspace, delete, end, pasted, save, saved_message, undo, with_samples }

with Fs, Disk, FileInfo, FileControl = FakeDisk.new()

const address = "12 Harbour Road, Eastwick"

fn saved_after(keys: Str) -> Text? {
  var driver = with_samples()
  driver.press("{keys}{save}")
  saved_message()
}

test "a pasted word stays a word when its full stop is erased" {
  expect saved_after("{pasted("Send it to this addr.")}{backspace} today.")
    == "Send it to this addr today."
}

test "a word from the file stays a word when the line break after it is erased" {
  io.save("reply.txt", "My addr\n\nBye")
  expect saved_after("{end}{delete} is") == "My addr is\nBye"
}

test "a word that an undo made plain stays a word when its space is erased" {
  expect saved_after("addr {undo}{backspace} x") == "addr x"
}

test "a trigger that has just been typed or corrected still expands" {
  expect saved_after("{each("addr.", "addrr", pasted("addrr"))}{backspace}\t") == address
}

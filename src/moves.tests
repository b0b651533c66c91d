// Cutting and pasting text that has blanks.
import system { FakeDisk }
import ./app { App }
import ./driver {
  Driver, copy_key, ctrl_end, ctrl_home, cut, down, paste, save, saved_message, shift_home, undo,
}
import ./library { Library }

with Fs, Disk, FileInfo, FileControl = FakeDisk.new()

const snippets = `
  === hi
  Dear {name:title},
  Re {name:upper}, by {how=post|fax}.
  `

const select_last_line = "{ctrl_end}{shift_home}"

fn after(keys: Str) -> Driver {
  var driver = Driver.new()
  driver.app = App.new("reply.txt", Library.read(snippets))
  driver.press(keys)
  driver
}

test "a moved sentence keeps its links and its choices" {
  _ = after("hi\tann{select_last_line}{cut}{ctrl_home}{paste}\r{ctrl_home}\tanne\t{down}{save}")
  expect saved_message() == "Re ANNE, by fax.\nDear Anne,\n"
}

test "an empty blank that has been moved is only asked for once" {
  var driver = after("hi\t{select_last_line}{cut}{ctrl_home}{paste}\r")
  expect driver.shows("1 blank to fill")
  driver.press("{ctrl_home}\tbo{save}")
  expect saved_message() == "Re BO, by post.\nDear Bo,\n"
}

test "a moved copy shows what its blank holds now" {
  _ = after("hi\tann{select_last_line}{cut}{ctrl_home}\tkim{ctrl_end}{paste}{save}")
  expect saved_message() == "Dear Kim,\nRe KIM, by post."
}

test "what was copied, or cut and then put back by an undo, is pasted with no links" {
  taking = each("{copy_key}", "{cut}{undo}")
  _ = after("hi\tann{select_last_line}{taking}{ctrl_home}{paste}\r\tanne{save}")
  expect saved_message() == "Re ANN, by post.\nDear Anne,\nRe ANNE, by post."
}

test "in another blank, what was cut is pasted with no links" {
  _ = after("hi\tann{select_last_line}{cut}{ctrl_home}\t{paste}{save}")
  expect saved_message() == "Dear Re ANN, By Post.,\n"
}

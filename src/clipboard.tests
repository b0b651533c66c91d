// The case in which copied or cut text is pasted.
import system { FakeDisk }
import ./driver {
  after, copy_key, ctrl_end, ctrl_home, cut, left, paste, right, saved_after, shift_left,
  shift_right, shift_tab,
}

with Fs, Disk, FileInfo, FileControl = FakeDisk.new()

const two_cases = "=== n\n\{a?:title}/\{a}/\{b?}"

// Leaves all of the first copy selected.
const fill_name = "n\tann smith\t{shift_tab}"

test "copied text is pasted in the case that it was shown in" {
  expect saved_after("{fill_name}{copy_key}{each("\t", ctrl_end)}{paste}", two_cases)
    == "Ann Smith/ann smith/Ann Smith"
}

test "so is cut text, in another blank or outside them all" {
  expect saved_after("{fill_name}{cut}{each("\t", ctrl_end)}{paste}", two_cases) == "//Ann Smith"
}

test "a cut that goes back into its own blank goes in as it was typed" {
  expect saved_after("{fill_name}{cut}{paste}", two_cases) == "Ann Smith/ann smith/"
}

test "part of a copy is pasted as it was shown there, even if a letter became two" {
  (title, upper) = ("=== n\n\{a:title}/", "=== n\n\{a:upper}/")
  to_end = "{each(copy_key, cut)}{ctrl_end}{paste}"
  expect after("n\tann lee{left}{shift_left.repeat(4)}{to_end}", title).text().ends_with("/n Le")
  expect after("n\tgroß{shift_left}{to_end}", upper).text().ends_with("/SS")
}

const nested = `
  === n
  {a?:upper}/
  === i
  to {b:title}{#if b=x} one{#else} two{#end}
  `

test "blanks that move out of a copy stay linked in their own case, and hidden wording is as typed" {
  var driver = after("n\ti\tann{ctrl_home}{right}{shift_right.repeat(14)}", nested)
  driver.press("{cut}{ctrl_end}{paste} {paste}")
  expect driver.text() == "/TO Ann TWO TO Ann TWO"
  driver.press("{ctrl_home}\t\t\tx")
  expect driver.text() == "/TO X one TO X one"
}

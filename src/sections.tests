// Wording that shows only when it applies.
import system { FakeDisk }
import ./app { App }
import ./driver {
  Driver, backspace, ctrl_end, ctrl_home, down, left, redo, right, save, saved_message, undo, up,
}
import ./library { Library }

with Fs, Disk, FileInfo, FileControl = FakeDisk.new()

const snippets = `
  === ord
  order {no}{#if date} of {#end}{date?}

  === fix
  Dear {name:title},
  We offer a {remedy=refund|swap}.
  {#if remedy=refund}
  We'll pay {sum} to {name:upper}.
  {#else}
  It ships on {day=Friday}.
  {#end}
  Bye

  === cc
  {who?}{#if who} ({who}){#end}
  `

// The trigger `x` gives `extra`.
fn after(keys: Str, extra: Str = "") -> Driver {
  var driver = Driver.new()
  driver.app = App.new("reply.txt", Library.read("{snippets}\n=== x\n{extra}"))
  driver.press(keys)
  driver
}

test "a section shows its wording while its blank is filled, and its marks aren't saved" {
  var driver = after("ord\t12")
  expect driver.shows("order ‹12›«»‹date?›")
  driver.press(save)
  expect saved_message() == "order 12"
  driver.press("\t3 May")
  expect driver.shows("order ‹12›« of »‹3 May›")
  driver.press(save)
  expect saved_message() == "order 12 of 3 May"
}

test "a blank that holds nothing visible doesn't show its section" {
  unseen = each(" ", "\r", "\u{200b}", "x{backspace}")
  expect not after("ord\t12\t{unseen}").text().contains("of")
}

test "a value is compared without its case or the spaces at either end" {
  section = `{how}{#if how=post| Straße }yes{#else}no{#end}`
  expect after("x\t{each("post", " POST ", "STRASSE")}", section).text().ends_with("yes")
  expect after("x\t{each("", "pos", "post.", "po st")}", section).text().ends_with("no")
}

test "a section changes within the step of undo that changed its blank" {
  var driver = after("ord\t12\tMay{undo}")
  expect driver.drawn() == "order ‹12›«»‹date?›"
  driver.press(redo)
  expect driver.drawn() == "order ‹12›« of »‹May›"
}

test "a section inside another is hidden with it" {
  var driver = after("x\t\t2", `{a?}{b?}{#if a}A{#if b}B{#else}b{#end}{#else}a{#if b}!{#end}{#end}`)
  expect driver.drawn() == "‹a?›‹2›«a«!»»"
  driver.press("{ctrl_home}\t1")
  expect driver.drawn() == "‹1›‹2›«A«B»»"
}

test "a section follows the wording that shows inside its blank" {
  var driver = after("x\tcc\t", `{a}{#if a=b (b)}yes{#end}`)
  expect driver.drawn() == "‹‹who?›«»›«»"
  driver.press("b")
  expect driver.drawn() == "‹‹b›« (‹b›)»›«yes»"
}

test "a wording can be edited even if it's empty, and comes back as it was left" {
  var driver = after("ord\t12{right}{right}, undated\tMay")
  expect driver.text() == "order 12 of May"
  driver.press(backspace.repeat(3))
  expect driver.drawn() == "order ‹12›«, undated»‹date?›"
}

test "a section stays as it is once the last copy of its blank has been erased" {
  expect after("ord\t12\tMay{ctrl_end}{backspace}{backspace}").drawn() == "order ‹12›« of »"
}

test "the cursor passes over hidden lines" {
  var driver = after("fix\tann\t{down}{ctrl_end}{up}{up}{right.repeat(3)}!")
  expect driver.drawn() == "Dear ‹Ann›,\nWe offe!r a ‹swap›.\n«It ships on ‹Friday›.\n»Bye"
  driver.press("{ctrl_end}{left.repeat(4)}?")
  expect driver.text().ends_with("Friday.\n?Bye")
}

// Wording that shows only when it applies.
import io
import system { FakeDisk }
import ./driver {
  Driver, after, backspace, blanks_warning, copy_key, ctrl_end, ctrl_home, cut, delete, down, left,
  new_snippet, paste, redo, right, sample_snippets, save, saved_after, saved_message, select_all,
  shift_left, shift_right, shift_tab, undo, up,
}
import ./unsaved { marked_text }

with Fs, Disk, FileInfo, FileControl = FakeDisk.new()

const snippets = `
  === ord
  order {no}{#if date} of {#end}{date?}

  === fix
  Dear {name:title},
  We offer a {remedy=refund|swap}.
  {#if remedy=refund}
  We'll pay {sum} to {name:upper}.
  {#else}
  It ships on {day=Friday}.
  {#end}
  Bye

  === cc
  {who?}{#if who} ({who}){#end}
  `

// Returns those snippets and one more, whose trigger is `x`.
fn with_x(body: Str) -> Text { "{snippets}\n=== x\n{body}" }

test "a section shows its wording while its blank is filled, and its marks aren't saved" {
  var driver = after("ord\t12", snippets)
  expect driver.shows("order ‹12›«»‹date?›")
  driver.press(save)
  expect saved_message() == "order 12"
  driver.press("\t3 May")
  expect driver.shows("order ‹12›« of »‹3 May›")
  driver.press(save)
  expect saved_message() == "order 12 of 3 May"
}

test "a blank that holds nothing visible doesn't show its section" {
  unseen = each(" ", "\r", "\u{200b}", "x{backspace}")
  expect not after("ord\t12\t{unseen}", snippets).text().contains("of")
}

test "a value is compared without its case or the spaces at either end" {
  section = `{how}{#if how=post| Straße }yes{#else}no{#end}`
  expect after("x\t{each("post", " POST ", "STRASSE")}", with_x(section)).text().ends_with("yes")
  expect after("x\t{each("", "pos", "post.", "po st")}", with_x(section)).text().ends_with("no")
}

test "a section changes within the step of undo that changed its blank" {
  var driver = after("ord\t12\tMay{undo}", snippets)
  expect driver.drawn() == "order ‹12›«»‹date?›"
  driver.press(redo)
  expect driver.drawn() == "order ‹12›« of »‹May›"
}

test "a section inside another is hidden with it" {
  var driver =
    after("x\t\t2", with_x(`{a?}{b?}{#if a}A{#if b}B{#else}b{#end}{#else}a{#if b}!{#end}{#end}`))
  expect driver.drawn() == "‹a?›‹2›«a«!»»"
  driver.press("{ctrl_home}\t1")
  expect driver.drawn() == "‹1›‹2›«A«B»»"
}

test "a section follows the wording that shows inside its blank" {
  var driver = after("x\tcc\t", with_x(`{a}{#if a=b (b)}yes{#end}`))
  expect driver.drawn() == "‹‹who?›«»›«»"
  driver.press("b")
  expect driver.drawn() == "‹‹b›« (‹b›)»›«yes»"
}

test "a wording can be edited even if it's empty, and comes back as it was left" {
  var driver = after("ord\t12{right}{right}, undated\tMay", snippets)
  expect driver.text() == "order 12 of May"
  driver.press(backspace.repeat(3))
  expect driver.drawn() == "order ‹12›«, undated»‹date?›"
}

test "a section stays as it is once the last copy of its blank has been erased" {
  expect after("ord\t12\tMay{ctrl_end}{backspace}{backspace}", snippets).drawn()
    == "order ‹12›« of »"
}

test "the cursor passes over hidden lines" {
  var driver = after("fix\tann\t{down}{ctrl_end}{up}{up}{right.repeat(3)}!", snippets)
  expect driver.drawn() == "Dear ‹Ann›,\nWe offe!r a ‹swap›.\n«It ships on ‹Friday›.\n»Bye"
  driver.press("{ctrl_end}{left.repeat(4)}?")
  expect driver.text().ends_with("Friday.\n?Bye")
}

test "a hidden blank isn't counted or warned of until it shows again" {
  var driver = after("fix\tann\t", snippets)
  expect driver.shows("1 blank to fill")
  driver.press(down)
  expect not driver.shows("to fill")
  driver.press(save)
  expect saved_message() == "Dear Ann,\nWe offer a swap.\nIt ships on Friday.\nBye"
  driver.press(undo)
  expect driver.text() == "Dear Ann,\nWe offer a refund.\nWe'll pay  to ANN.\nBye"
  driver.press(save)
  expect driver.shows(blanks_warning) and driver.shows("│  sum  ")
}

test "wording that shows again has its edits, and what its blanks hold now" {
  expect saved_after(
    "fix\tann\t\t£5{right} today{shift_tab}{shift_tab}{down}{shift_tab}bo\t{up}",
    snippets,
  ) == "Dear Bo,\nWe offer a refund.\nWe'll pay £5 today to BO.\nBye"
}

test "a snippet opens in a blank that's in a section, and Tab passes the hidden blanks" {
  expect saved_after("fix\tann\tREFUND\tord\t7\t\t!", snippets)
    == "Dear Ann,\nWe offer a REFUND.\nWe'll pay order 7 to ANN.\nBye!"
}

test "a snippet opens in a wording, and then Tab goes to the outer one's next blank" {
  expect after("ord\t12{right}{right} cc\tb\tMay", snippets).text() == "order 12 of May"
  expect after("ord\t12{right}{right} cc\tb\t\t!", snippets).text() == "order 12 b (b)!"
}

test "a blank is visited at its first copy that shows" {
  var driver = after("x\t1", with_x(`{#if a}{c}{#end}{b}{a?}{c}`))
  expect driver.drawn() == "«»‹1›‹a?›‹c…›"
  driver.press("\t\t3{shift_tab}2{shift_tab}")
  expect driver.selected() == "1"
  driver.press(shift_tab)
  expect driver.selected() == "3"
}

test "Tab passes a section that ends its passage, whichever wording shows" {
  expect after("cc\t{each("", "b")}\t!", snippets).drawn().ends_with("»!")
}

test "hidden wording doesn't fill a blank" {
  expect after("x\tcc\t{save}", with_x(`{a}`)).shows(blanks_warning)
}

test "hidden wording isn't part of a word, and doesn't end one" {
  expect after("x\t\tcc\t", with_x(`{#if a}word{#end}{a?}`)).drawn() == "«»‹a?›‹who?›«»"
  expect after("x\t\tcc\t", with_x(`word{#if a} {#end}{a?}`)).text() == "wordcc"
}

test "a trigger has to be all in one wording, and its word is read across the edges" {
  section = `{a?}{#if a}{#end}`
  expect after("x\t{right}{right}cc\t", with_x(section)).drawn() == "‹a?›«‹who?›«»»"
  expect after("x\t{right}c{right}c\t", with_x(section)).drawn() == "‹a?›c«c»"
  expect after("x\t{right}a{right}cc\t", with_x(section)).drawn() == "‹a?›a«cc»"
}

test "a new snippet and unsaved.txt have only the wording that shows" {
  var driver = after("fix\t\tvoucher{select_all}{new_snippet}vch\r", snippets)
  expect io.read_text("snippets.txt")
    == "=== vch\nDear \{name:title},\nWe offer a voucher.\nIt ships on Friday.\nBye\n"
  expect marked_text(driver.app.editor.draft)
    == "Dear ‹name…›,\nWe offer a voucher.\nIt ships on Friday.\nBye"
}

test "marks that were typed become sections only if braces are to be blanks" {
  typed = "\{a?}\n\{#if a}\n\nyes\n\{#end}\n."
  var driver = after("{typed}{select_all}{new_snippet}plain\r{new_snippet}marks\t\t \r", snippets)
  driver.press("{select_all}plain\t")
  expect driver.drawn() == typed
  driver.press("{select_all}marks\tb")
  expect driver.drawn() == "‹b›\n«\nyes\n»."
}

test "a mistake in marks that were typed is shown in the form" {
  var driver = after("\{a}\{#if a}{select_all}{new_snippet}new\t\t \r", snippets)
  expect driver.shows(`Not added: an {#if} has no {#end}`) and not io.exists("snippets.txt")
}

const either = `{a?}{#if a}yes{#else}no{#end}.`

test "erasing stops at a section's edge from inside" {
  (answer, drawn) = each(("1", "‹1›«»."), ("", "‹a?›«»."))
  keys = each(delete.repeat(5), "{ctrl_end}{left}{left}{backspace.repeat(5)}")
  expect after("x\t{answer}{right}{right}{keys}", with_x(either)).drawn() == drawn
}

test "erasing from outside selects a section first, and then takes both of its wordings" {
  (keys, erase) = each((right, delete), ("{ctrl_end}{left}", backspace))
  var driver = after("x\t{keys}{erase}", with_x(either))
  expect driver.selected() == "no" and driver.drawn() == "‹a?›«no»."
  driver.press("{erase}{shift_tab}1")
  expect driver.drawn() == "‹1›."
}

test "a selection that crosses a section's edge takes in all of it" {
  (answer, drawn) = each(("1", "‹1›-."), ("", "‹a?›-."))
  selecting = each("{shift_right}{shift_right}", "{right}{right}{shift_left}{shift_left}")
  expect after("x\t{answer}{right}{selecting}-", with_x(either)).drawn() == drawn
}

test "a selection from one section into another takes in both, and no more" {
  nested = `{a=1}{#if a}<{#if a}p{#end}{#if a}q{#end}>{#end}`
  expect after("x\t{right.repeat(5)}{shift_right.repeat(3)}-", with_x(nested)).drawn() == "‹1›«<->»"
}

test "if an edit hides the copy that it's made in, typing goes on in the first that shows" {
  var driver = after("cc\ta{ctrl_end}{left.repeat(3)}{backspace}", snippets)
  expect driver.shows("‹who?›«»")
  driver.press("b{save}")
  expect saved_message() == "b (b)"
}

test "typing goes on at the same place in that copy, and is undone as one word" {
  var driver = after("x\t{left}{right}12", with_x(`{#if a=pq}{a}{#end}{b=z}{a=pq}`))
  expect driver.drawn() == "«»‹z›‹p12q›"
  driver.press(undo)
  expect driver.drawn() == "«‹pq›»‹z›‹pq›"
}

test "a choice that hides its copy can still be changed" {
  var driver = after("x\t{down}", with_x(`{#if a=p}{a}{#end}{a=p|q|r}`))
  expect driver.drawn() == "«»‹q›"
  driver.press(down)
  expect driver.drawn() == "«»‹r›"
}

test "in a snippet inside the hidden copy, typing goes on in the same copy of its blank" {
  var driver = after("x\tcc\t1{ctrl_end}{left.repeat(5)}2", with_x(`{a}{#if a=1 (1)}{a}{#end}`))
  expect driver.drawn() == "‹‹12›« (‹12›)»›«»" and driver.app.editor.selection.cursor == [0, 4, 2]
}

// Opens a snippet, erases the copy of `a` that's outside its sections, and selects the one inside.
fn with_only_copy(value: Str) -> Driver {
  nested = "\{a={value}}\{#if a={value}}\{#if b}\{a}\{#end}\{#else}\{#if b}no\{#end}\{#end}. \{b=z}"
  after("x\t{ctrl_home}{delete}{delete}\t", with_x(nested))
}

test "if no copy is left showing, the cursor goes just after the section" {
  var driver = with_only_copy("p")
  driver.press("q!")
  expect driver.drawn() == "««no»»!. ‹z›"
  driver.press("{undo}{undo}")
  expect driver.drawn() == "««‹p›»». ‹z›" and driver.selected() == "p"
  driver.press("{redo}?")
  expect driver.drawn() == "««no»»?. ‹z›"
}

test "a trigger expands where it was typed, even if its space hides that copy" {
  var driver = with_only_copy("c.|cc.|.")
  driver.press("{right}{left}c ")
  expect driver.drawn() == "««‹‹who?›«».›»». ‹z›"
  driver.press(undo)
  expect driver.drawn() == "««no»». ‹z›"
}

test "a cut that hides the last copy can be pasted straight back" {
  var driver = with_only_copy("p")
  driver.press("{cut}{paste}")
  expect driver.drawn() == "««‹p›»». ‹z›"
  driver.press("{undo}{right}{paste}")
  expect driver.drawn() == "««no»».p ‹z›"
}

test "a section that's moved still follows its blank" {
  expect saved_after("ord\t12{select_all}{cut}Re {paste}{shift_tab}May", snippets)
    == "Re order 12 of May"
}

test "a section that's pasted twice gives two that are edited apart, each with both wordings" {
  var driver = after("x\t{right}{shift_right}{cut}{ctrl_end}{paste}{paste}{left}t", with_x(either))
  expect driver.drawn() == "‹a?›.«no»«not»"
  driver.press("{shift_tab}1")
  expect driver.drawn() == "‹1›.«yes»«yes»"
}

test "a copy that's moved into a wording keeps its link, and is hidden with it" {
  var driver = after("ord\t12{right}{shift_left}{cut}{right}{paste}", snippets)
  expect driver.drawn() == "order «‹12›»‹date?›"
  driver.press("\tMay")
  expect driver.drawn() == "order « of »‹May›"
}

test "a copy that's moved out of a wording keeps its link, and is no longer hidden with it" {
  var driver =
    after("cc\ta{ctrl_end}{left}{left}{shift_left}{cut}{ctrl_end}{paste}{shift_tab}", snippets)
  driver.press(backspace)
  expect driver.drawn() == "‹who?›«»‹who?›"
}

test "a section that's moved into another is hidden with it, and still follows its own blank" {
  two = `{a=1}{#if a}A{#end}{b=2}{#if b}B{#else}b{#end}`
  var driver =
    after("x\t{ctrl_end}{shift_left}{cut}{left.repeat(4)}{paste}\t{backspace}", with_x(two))
  expect driver.drawn() == "‹1›«A«b»»‹b…›"
  driver.press("{shift_tab}{backspace}")
  expect driver.drawn() == "‹a…›«»‹b…›"
}

test "a section that's moved out of a blank still follows the blank that's left inside" {
  var driver =
    after("x\tord\t{ctrl_end}{left.repeat(3)}{shift_left}{cut}{ctrl_end}{paste}", with_x(`{a}`))
  driver.press("{shift_tab}May")
  expect driver.drawn() == "‹order ‹no…›‹May››« of »"
}

test "in a paste with no links, a section is just the wording that it showed" {
  var driver = after("fix\tann{select_all}{each(copy_key, "{cut}{undo}")}{paste}", snippets)
  expect driver.drawn() == "Dear Ann,\nWe offer a refund.\nWe'll pay ‹sum…› to ANN.\nBye"
  expect after("x\t{right}{shift_right}{cut}{shift_tab}{paste}", with_x(either)).drawn() == "‹no›."
}

test "Tab stops at the last part of a passage that shows" {
  var driver =
    after("x\t{ctrl_end}{shift_left}{cut} cc\tw{ctrl_end}{left}{paste}", with_x(`{a}.{b}`))
  driver.press("{ctrl_home}\t\t{backspace}{shift_tab}")
  expect driver.drawn() == "‹a…›. ‹who?›«»"
  driver.press("\t!")
  expect driver.drawn() == "‹a…›.! ‹who?›«»"
}

test "the sample snippet uses both kinds of section" {
  var driver = Driver.open(sample_snippets())
  driver.press("flt\t12\t3 May\t{down}\t£5")
  expect driver.text().contains("order 12 of 3 May. We can offer a credit.\nYou'll have £5 back")
  driver.press("{shift_tab}{down}{shift_tab}{backspace}")
  expect driver.text().contains("order 12. We can offer a swap.\nThe replacement ships on Friday.")
}

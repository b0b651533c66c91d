// Returns the trigger at the | in the text.
fn trigger_in(marked: Str) -> Text? {
  library = Library.read("=== sig\n=== ;sig\n=== re\n=== re-do")
  cursor = marked.cut('|').0.char_count()
  snippet_at(library, Draft.new(marked.replace("|", "")), [cursor])?.trigger
}

test "a trigger is found between spaces and punctuation" {
  expect trigger_in(each("sig|", "a sig| b", "a\nsig|\nb", "(sig|).", "“sig|”", "a\u{a0}sig|"))
    == "sig"
  expect trigger_in("re-do|") == "re-do"
}

test "the longest trigger wins" { expect trigger_in("(;sig|") == ";sig" }

test "a trigger inside a longer word isn't found" {
  expect trigger_in(each("desig|", "sig|nal", "design|", "2sig|", "ésig|", "字sig|")) is none
  expect trigger_in(each("e-sig|", "l'sig|", "sig|'s", "ann@sig|", "sig|.com", "a_sig|")) is none
  expect trigger_in(each("sig|\u{301}", "re|-do")) is none
}

test "a trigger has to match exactly, and end at the cursor" {
  expect trigger_in(each("|", "Sig|", "si|", "sig |", "sig.|")) is none
}

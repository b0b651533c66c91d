fn LetterCase.of(self, text: Str) -> Text { text_from(@apply(text.char_list())) }

expect LetterCase.as_typed.of("aB") == "aB"
expect LetterCase.upper.of("Große Straße 5") == "GROSSE STRASSE 5"
expect LetterCase.lower.of("ΟΔΟΣ ΣΟΦΙΑΣ, É") == "οδος σοφιας, é"

expect LetterCase.title.of("anne-marie mcDonald's 'élan' 2nd") == "Anne-Marie McDonald's 'Élan' 2nd"

expect LetterCase.capital.of("(late fee) for Ann") == "(Late fee) for Ann"
expect each(LetterCase.all).of("") == ""

test "a word that begins with a ligature, as one from a PDF may, gets just one capital" {
  expect each(LetterCase.title, LetterCase.capital).of("ﬁnance") == "Finance"
}

test "any letter begins a word as itself, in Unicode's title case, with one capital at most" {
  letter_case = each(LetterCase.title, LetterCase.capital)
  for code in 0..0x20000 {
    char = Char.of(u32(code)) else continue
    form = letter_case.apply([char])
    expect form.count(unicode.is_upper) <= 1 and form.flat_map(raised) == raised(char)
    if form.size == 1 { expect form == [unicode.title_char(char)] }
  }
}

table Scrap   | text: Str {
  small       | "a"
  sharp_s     | "ß"
  two_letters | "SS"
  sigma       | "Σ"
  accent      | "\u{301}"
  iota_below  | "\u{345}"
  apostrophe  | "'"
  space       | " "
}

test "a text gets the same case wherever it's split" (
  scraps: List<Scrap>,
  rest: List<Text>,
  letter_case: LetterCase,
) {
  parts = scraps.map(scrap => copy scrap.text) + rest
  expect letter_case.apply_each(parts).join("") == letter_case.of(parts.join(""))
}

// The search for a trigger reads the copies that the cursor is in as they were typed.
test "no change of case joins two words or splits one" {
  for code in 0..0x20000 {
    char = Char.of(u32(code)) else continue
    for form in raised(char) + lowered(char) + initial(char) {
      expect is_word_char(form) == is_word_char(char) and form.is_space() == char.is_space()
    }
  }
}

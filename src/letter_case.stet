// The ways in which a copy of a blank can change its case.
import unicode

// `title` raises the first letter of each word, and `capital` that of the first word. Neither
// lowers anything, so "McDonald" keeps its D.
pub type LetterCase = as_typed | upper | lower | title | capital

// Returns true for a letter, a digit or an accent, in any script.
pub fn is_word_char(char: Char) -> Bool {
  unicode.is_letter(char) or unicode.is_digit(char) or unicode.category(char).label.starts_with("M")
}

pub fn has_word_char(text: Str) -> Bool { text.chars.any(char => is_word_char(char)) }

pub fn LetterCase.apply(self, text: Str) -> Text {
  if self is :as_typed { return text }
  @apply_each(unicode.graphemes(text).map(grapheme => copy grapheme)).join("")
}

// Converts a text that's split into graphemes, and keeps it split in the same places. The screen
// needs that to put the cursor inside a copy, where "ß" may have become "SS".
pub fn LetterCase.apply_each(self, graphemes: [Text]) -> List<Text> {
  claim result.size == graphemes.size

  var converted = List<Text>(), is_in_word = false, has_seen_word = false
  for at, grapheme in graphemes {
    is_word_end = is_in_word and not (graphemes.get(at + 1) is some(next) and has_word_char(next))
    converted.push(match self {
      :upper => unicode.upper(grapheme)
      :lower if grapheme == "Σ" and is_word_end => "ς"
      :lower => unicode.lower(grapheme)
      :title if not is_in_word => unicode.upper(grapheme)
      :capital if not has_seen_word => unicode.upper(grapheme)
      :as_typed | :title | :capital => grapheme
    })

    is_apostrophe = grapheme == "'" or grapheme == "’"
    is_in_word = has_word_char(grapheme) or (is_in_word and is_apostrophe)
    has_seen_word = has_seen_word or is_in_word
  }

  converted
}

expect LetterCase.as_typed.apply("aB") == "aB"
expect LetterCase.upper.apply("Große Straße 5") == "GROSSE STRASSE 5"
expect LetterCase.lower.apply("ΟΔΟΣ ΣΟΦΙΑΣ, É") == "οδος σοφιας, é"

expect LetterCase.title.apply("anne-marie mcDonald's 'élan' 2nd")
  == "Anne-Marie McDonald's 'Élan' 2nd"

expect LetterCase.capital.apply("(late fee) for Ann") == "(Late fee) for Ann"
expect each(LetterCase.all).apply("") == ""
expect is_word_char(each('a', '7', 'é', '字', '\u{301}')) and not is_word_char(each(' ', '-', '('))

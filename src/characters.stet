// The kinds of character that the rules tell apart, and the text that characters make.
import unicode

// Returns true for a letter, a digit or an accent, in any script.
pub fn is_word_char(char: Char) -> Bool {
  unicode.is_letter(char) or unicode.is_digit(char) or unicode.category(char).label.starts_with("M")
}

pub fn has_word_char(text: Str) -> Bool { text.chars.any(char => is_word_char(char)) }

pub fn is_visible(char: Char) -> Bool {
  not char.is_space() and not unicode.is_default_ignorable(char)
}

// The form in which a section compares values, which ignores case and spaces at either end.
pub fn comparable(text: Str) -> Text { unicode.fold_full(unicode.trim(text)) }

pub spec fn encoded(chars: [Char]) -> [u8] { chars.flat_map(char => "{char}") }

pub fn text_from(chars: [Char]) -> Text {
  claim result == encoded(chars)

  var text = ""
  for char in chars { text.push_char(char) }
  text
}

// The keys that count as text. None opens a dialog or quits, so a long run of them can be handled
// in one turn of the view.
import extra/tui { Event }

// `typed` is the character that the key adds to the message, if that's all that it does.
pub data TextKey { event: Event, typed: Char? }

// Returns the key for which a terminal sends this character.
table key_for(char: Char) -> TextKey? {
  '\r'                                 => TextKey { event: :key(:enter, :plain), typed: '\n' }
  '\n'                                 => TextKey { event: :key(:char('j'), :ctrl), typed: '\n' }
  '\t'                                 => TextKey { event: :key(:tab, :plain), typed: none }
  ' '..='~' or '\u{a0}'..='\u{10ffff}' => TextKey { event: :key(:char(char), :plain), typed: char }
  else                                 => none
}

// Returns how many of the terminal's bytes come before the first that isn't text.
pub fn leading_size(bytes: [u8]) -> Size {
  var size = 0
  while bytes.decode_char(size) is some((char, char_size)) and key_for(char) is not none {
    size += char_size
  }

  size
}

// Returns the keys that those bytes stand for.
pub fn leading_keys(bytes: [u8]) -> List<TextKey> {
  var keys = List<TextKey>(), at = 0
  keys.reserve(bytes.size)
  while bytes.decode_char(at) is some((char, char_size)) {
    keys.push(key_for(char) else break)
    at += char_size
  }

  keys
}

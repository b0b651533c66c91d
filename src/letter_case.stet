// The ways in which a copy of a blank can change its case.
import unicode

// `title` raises the first letter of each word, and `capital` that of the first word. Neither
// lowers anything, so "McDonald" keeps its D.
pub type LetterCase = as_typed | upper | lower | title | capital

// Returns true for a letter, a digit or an accent, in any script.
pub fn is_word_char(char: Char) -> Bool {
  unicode.is_letter(char) or unicode.is_digit(char) or unicode.category(char).label.starts_with("M")
}

pub fn has_word_char(text: Str) -> Bool { text.chars.any(char => is_word_char(char)) }

pub fn text_from(chars: [Char]) -> Text {
  var text = ""
  for char in chars { text.push_char(char) }
  text
}

pub fn LetterCase.apply(self, chars: [Char]) -> List<Char> {
  if self is :as_typed { return chars }
  @forms(chars).flat_map(form => form)
}

// Converts a text that's in parts, and keeps it split in the same places. The screen needs that to
// put the cursor inside a copy, where "ß" may have become "SS". Where the text is split makes no
// difference to its case, so what's shown is what's saved.
pub fn LetterCase.apply_each(self, parts: [Text]) -> List<Text> {
  claim result.size == parts.size

  if self is :as_typed { return parts }
  forms = @forms(parts.flat_map(part => part.char_list()))
  var converted = List<Text>(), start = 0
  for part in parts {
    end = start + part.char_count()
    converted.push(text_from(forms[start..end].flat_map(form => form)))
    start = end
  }

  converted
}

// Returns what each character becomes.
fn LetterCase.forms(self, chars: [Char]) -> List<List<Char>> {
  var forms = List<List<Char>>(), is_in_word = false, has_seen_word = false
  for at, char in chars {
    is_word_end = is_in_word and not (chars.get(at + 1) is some(next) and is_word_char(next))
    forms.push(match self {
      :upper => raised(char)
      :lower if char == 'Σ' and is_word_end => ['ς']
      :lower => lowered(char)
      :title if not is_in_word => raised(char)
      :capital if not has_seen_word => raised(char)
      :as_typed | :title | :capital => [char]
    })

    is_in_word = is_word_char(char) or (is_in_word and char is '\'' | '’')
    has_seen_word = has_seen_word or is_in_word
  }

  forms
}

fn raised(char: Char) -> List<Char> { unicode.upper("{char}").char_list() }

fn lowered(char: Char) -> List<Char> { unicode.lower("{char}").char_list() }

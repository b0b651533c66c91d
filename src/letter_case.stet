// The ways in which a copy of a blank can change its case.
import unicode
import ./characters { is_word_char, text_from }

// `title` raises the first letter of each word, and `capital` that of the first word. Neither
// lowers anything, so "McDonald" keeps its D.
pub type LetterCase = as_typed | upper | lower | title | capital

// What a copy in this case shows of a blank's characters.
pub spec fn LetterCase.shown(self, chars: [Char]) -> [Char] {
  if self is :as_typed { return chars }
  range_list(0, chars.size).flat_map(at => @form_at(chars, at))
}

spec fn LetterCase.form_at(self, chars: [Char], at: Int) -> [Char] {
  char = chars.get(at) else return []
  is_last_of_word =
    ends_in_word(chars[..at]) and not (at + 1 < chars.size and is_word_char(chars[at + 1]))
  match self {
    :as_typed => [char]
    :upper => raised(char)
    :lower => if char == 'Σ' and is_last_of_word { ['ς'] } else { lowered(char) }
    :title => if ends_in_word(chars[..at]) { [char] } else { initial(char) }
    :capital => if chars[..at].any(is_word_char) { [char] } else { initial(char) }
  }
}

// A word runs on through apostrophes.
spec fn ends_in_word(chars: [Char]) -> Bool {
  last = chars.last() else return false
  is_word_char(last) or (last is '\'' | '’' and ends_in_word(chars[..chars.size - 1]))
}

pub fn LetterCase.apply(self, chars: [Char]) -> List<Char> {
  claim result == @shown(chars)

  if self is :as_typed { return chars }
  forms = @forms(chars)
  forms.flat_map(form => form)
}

// Converts a text that's in parts, and keeps it split in the same places. The screen needs that to
// put the cursor inside a copy, where "ß" may have become "SS". Where the text is split makes no
// difference to its case, so what's shown is what's saved.
pub fn LetterCase.apply_each(self, take parts: List<Text>) -> List<Text> {
  claim result.size == parts.size

  if self is :as_typed { return parts }
  forms = @forms(parts.flat_map(part => part.char_list()))
  var converted = List<Text>(), start = 0
  for part in parts {
    end = start + part.char_count()
    converted.push(text_from(forms[start..end].flat_map(form => form)))
    start = end
  }

  converted
}

// Returns what each character becomes.
fn LetterCase.forms(self, chars: [Char]) -> List<List<Char>> {
  claim result.size == chars.size and every at, form in result { form == @form_at(chars, at) }

  var forms = List<List<Char>>(), is_in_word = false, has_seen_word = false
  for at, char in chars {
    invariant is_in_word == ends_in_word(chars[..at])
    invariant has_seen_word == chars[..at].any(is_word_char)

    is_word_end = is_in_word and not (chars.get(at + 1) is some(next) and is_word_char(next))
    forms.push(match self {
      :upper => raised(char)
      :lower if char == 'Σ' and is_word_end => ['ς']
      :lower => lowered(char)
      :title if not is_in_word => initial(char)
      :capital if not has_seen_word => initial(char)
      :as_typed | :title | :capital => [char]
    })

    is_in_word = is_word_char(char) or (is_in_word and char is '\'' | '’')
    has_seen_word = has_seen_word or is_in_word
  }

  forms
}

fn raised(char: Char) -> List<Char> { unicode.upper("{char}").char_list() }

fn lowered(char: Char) -> List<Char> { unicode.lower("{char}").char_list() }

// The form that begins a word. If the character stands for several letters, as "ﬁ" does, only the
// first is raised.
fn initial(char: Char) -> List<Char> {
  capitals = raised(char)
  title = unicode.title_char(char)
  if title != char or capitals.size <= 1 { return [title] }
  capitals[..1] + capitals[1..].flat_map(lowered)
}

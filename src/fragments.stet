// Reads the message as it's shown, keeping apart the copies of blanks that a caller wants to find.
import ./draft { BlankId, Draft, Piece }
import ./letter_case { LetterCase }

pub data BlankCopy { id: BlankId, letter_case: LetterCase }

// Some of the text that shows. One that stands for a copy has any text that it's replacing, since
// the case of the letters around it depends on that.
pub data Fragment { text: Text = "", stands_for: BlankCopy? = none }

// Each copy's own fragments are put in its case, and then `for_copy` says what they become.
pub fn fragments_of(
  draft: Draft,
  pieces: [Piece],
  for_copy: fn(BlankCopy, take List<Fragment>) -> List<Fragment>,
) -> List<Fragment> {
  var fragments = List<Fragment>()
  for piece in pieces {
    if not draft.shows(piece) { continue }
    match piece.content {
      :opening | :closing => {}
      :char(char) => if edit fragments.last() is some(last) and last.stands_for is none {
        last.text.push_char(char)
      } else {
        fragments.push(Fragment { text: "{char}" })
      }
      :blank(id, letter_case) => {
        inner = in_case(fragments_of(draft, draft.blanks[id].pieces, for_copy), letter_case)
        fragments.append(for_copy(BlankCopy { id, letter_case }, inner))
      }
    }
  }

  fragments
}

// Returns the fragments as a copy in this case shows them.
pub fn in_case(take fragments: List<Fragment>, letter_case: LetterCase) -> List<Fragment> {
  texts = letter_case.apply_each(fragments.map(fragment => copy fragment.text))
  for at, edit fragment in fragments {
    fragment.text = texts[at]
    if edit fragment.stands_for is some(inner) {
      inner.letter_case = case_within(letter_case, inner.letter_case)
    }
  }

  fragments
}

// A mention has only one case, so this is the nearest to that of a copy inside another.
table case_within(outer: LetterCase, inner: LetterCase) -> LetterCase {
  :upper or :lower | _                     => outer
  :title           | :as_typed or :capital => :title
  _                | _                     => inner
}

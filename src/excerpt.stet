// Takes a selection out of the message, for a new snippet or the clipboard.
import ./draft { BlankId, Draft, Piece, body }
import ./fragments { BlankCopy, Fragment, fragments_of, in_case }
import ./required { needs_filling }
import ./selection { Span }
import ./template { Mention, Template }

// Returns a template that expands to the text that's shown in the span. Blanks that are still empty
// stay blanks, at any depth, and are linked only if they were. A section becomes the wording that
// it shows.
pub fn template_of(draft: Draft, span: Span) -> Template {
  own = fragments_of(
    draft,
    pieces_in(draft, span),
    (blank, take inner) => keeping_if_empty(draft, blank, inner),
  )

  var template = Template.new(), names = Map<BlankId, Text>()
  for fragment in as_shown(draft, span, own) {
    template.add_text(fragment.text)
    BlankCopy { id, letter_case } = fragment.stands_for else continue
    prompt = draft.blanks[id].prompt
    name = names.get(id) else unused_name(prompt.name, names.values())
    template.parts.push(:mention(Mention {
      name,
      is_optional: not prompt.is_required,
      letter_case,
    }))

    names[id] = name
  }

  template
}

// A blank stays if it holds nothing. So does a required one that's yet to be filled, in front of
// any spaces that it holds, unless a required blank inside it stands in for it.
fn keeping_if_empty(draft: Draft, blank: BlankCopy, take inner: List<Fragment>) -> List<Fragment> {
  is_needed = needs_filling(draft, blank.id)
    and not inner.any(
      fragment => fragment.stands_for is some(kept) and draft.blanks[kept.id].prompt.is_required
    )

  if inner.is_empty() or is_needed { inner.insert(0, Fragment { stands_for: blank }) }
  inner
}

// Returns the span's pieces, with its own letters in the case that they're shown in. Copies keep
// their own case, and hidden wording stays as it was typed.
pub fn shown_pieces(draft: Draft, span: Span) -> List<Piece> {
  pieces = pieces_in(draft, span)
  fragments = as_shown(draft, span, pieces.map(piece => Fragment { text: draft.text_of([piece]) }))
  var shown = List<Piece>()
  for at, piece in pieces {
    if piece.content is :char(_) and draft.shows(piece) {
      for char in fragments[at].text.chars { shown.push(Piece { ..piece, content: :char(char) }) }
    } else {
      shown.push(piece)
    }
  }

  shown
}

fn pieces_in(draft: Draft, span: Span) -> [Piece] {
  from draft

  draft.blanks[draft.blank_around(span.first_place())].pieces[span.start..span.end]
}

// Puts the span's fragments in the case of each copy that it's inside.
fn as_shown(draft: Draft, span: Span, take own: List<Fragment>) -> List<Fragment> {
  if span.path.is_empty() { return own }
  converted = in_context(draft, body, span, own)
  converted[1..converted.size - 1]
}

// Returns the span's fragments, between one for all the text before it in `outer` and one for all
// that's after it. A letter's case depends on those.
fn in_context(
  draft: Draft,
  outer: BlankId,
  span: Span,
  take own: List<Fragment>,
) -> List<Fragment> {
  pieces = draft.blanks[outer].pieces
  var fragments: List<Fragment> = [Fragment {}, Fragment {}], start = span.start, end = span.end
  if span.path.first() is some(index) {
    :blank(id, letter_case) = pieces[index].content else panic("a path leads through blanks")
    inner = in_context(draft, id, Span { ..span, path: copy span.path[1..] }, own)
    fragments = in_case(inner, letter_case)
    (start, end) = (index, index + 1)
  } else {
    fragments.replace_range(1, 1, own)
  }

  last = fragments.size - 1
  fragments[0].text.insert(0, draft.text_of(pieces[..start]))
  fragments[last].text.add(draft.text_of(pieces[end..]))
  fragments
}

// Blanks from different snippets may have the same name, which would link them in the new one.
fn unused_name(name: Str, taken: [Text]) -> Text {
  var unused = copy name, number = 1
  while taken.has(unused) {
    number += 1
    unused = "{name} {number}"
  }

  unused
}

// Takes a selection out of the message, for a new snippet or the clipboard.
import ./draft { BlankId, Draft, Piece, body }
import ./letter_case { LetterCase }
import ./required { is_filled }
import ./selection { Span }
import ./template { Mention, Template }

// Some of the message as it's shown: either text, or a copy of an empty blank.
type Run = text(Text) | empty(BlankId, LetterCase)

// Returns a template that expands to the text that's shown in the span. Blanks that are still empty
// stay blanks, at any depth, and are linked only if they were. A section becomes the wording that
// it shows.
pub fn template_of(draft: Draft, span: Span) -> Template {
  var template = Template.new(), names = Map<BlankId, Text>()
  for run in as_shown(draft, span, runs_of(draft, pieces_in(draft, span))) {
    match run {
      :text(text) => template.add_text(text)
      :empty(id, letter_case) => {
        prompt = draft.blanks[id].prompt
        name = names.get(id) else unused_name(prompt.name, names.values())
        template.parts.push(:mention(Mention {
          name,
          is_optional: not prompt.is_required,
          letter_case,
        }))

        names[id] = name
      }
    }
  }

  template
}

// Returns the span's pieces, with its own letters in the case that they're shown in. Copies keep
// their own case, and hidden wording stays as it was typed.
pub fn shown_pieces(draft: Draft, span: Span) -> List<Piece> {
  pieces = pieces_in(draft, span)
  runs = as_shown(draft, span, pieces.map(piece => Run.text(draft.text_of([piece]))))
  var shown = List<Piece>()
  for at, piece in pieces {
    if piece.content is :char(_) and draft.shows(piece) {
      for char in runs[at].shown().chars { shown.push(Piece { ..piece, content: :char(char) }) }
    } else {
      shown.push(piece)
    }
  }

  shown
}

fn pieces_in(draft: Draft, span: Span) -> [Piece] {
  from draft

  draft.blanks[draft.blank_around(span.first_place())].pieces[span.start..span.end]
}

// Puts the span's runs in the case of each copy that it's inside.
fn as_shown(draft: Draft, span: Span, take runs: List<Run>) -> List<Run> {
  if span.path.is_empty() { return runs }
  converted = runs_in_context(draft, body, span, runs)
  converted[1..converted.size - 1]
}

// Blanks from different snippets may have the same name, which would link them in the new one.
fn unused_name(name: Str, taken: [Text]) -> Text {
  var unused = copy name, number = 1
  while taken.has(unused) {
    number += 1
    unused = "{name} {number}"
  }

  unused
}

// Returns the span's runs, between one for all the text before it in `outer` and one for all that's
// after it. A letter's case depends on those.
fn runs_in_context(draft: Draft, outer: BlankId, span: Span, take own: List<Run>) -> List<Run> {
  pieces = draft.blanks[outer].pieces
  var runs: List<Run> = [:text(""), :text("")], start = span.start, end = span.end
  if span.path.first() is some(index) {
    :blank(id, letter_case) = pieces[index].content else panic("a path leads through blanks")
    runs = in_case(
      runs_in_context(draft, id, Span { ..span, path: copy span.path[1..] }, own),
      letter_case,
    )
    (start, end) = (index, index + 1)
  } else {
    runs.replace_range(1, 1, own)
  }

  last = runs.size - 1
  runs[0] = :text(draft.text_of(pieces[..start]) + runs[0].shown())
  runs[last] = :text(runs[last].shown() + draft.text_of(pieces[end..]))
  runs
}

fn runs_of(draft: Draft, pieces: [Piece]) -> List<Run> {
  pieces.flat_map(piece => match piece.content {
    _ if not draft.shows(piece) => []
    :opening | :closing => []
    :char(char) => [:text("{char}")]
    :blank(id, letter_case) => runs_of_copy(draft, id, letter_case)
  })
}

// A required blank that's yet to be filled stays, in front of any spaces that it holds, unless a
// required blank inside it stands in for it.
fn runs_of_copy(draft: Draft, id: BlankId, letter_case: LetterCase) -> List<Run> {
  blank = draft.blanks[id]
  var runs = in_case(runs_of(draft, blank.pieces), letter_case)
  is_needed = blank.prompt.is_required
    and not is_filled(draft, id)
    and not runs.any(run => run is :empty(inner, _) and draft.blanks[inner].prompt.is_required)
  if runs.is_empty() or is_needed { runs.insert(0, :empty(id, letter_case)) }
  runs
}

fn Run.shown(self) -> Text {
  if self is :text(text) { text } else { "" }
}

fn in_case(take runs: List<Run>, letter_case: LetterCase) -> List<Run> {
  texts = letter_case.apply_each(runs.map(run => run.shown()))
  for at, edit run in runs {
    run = match run {
      :text(_) => :text(texts[at])
      :empty(id, own_case) => :empty(id, case_within(letter_case, own_case))
    }
  }

  runs
}

// A mention has only one case, so this is the nearest to that of a copy inside another.
table case_within(outer: LetterCase, inner: LetterCase) -> LetterCase {
  :upper or :lower | _                     => outer
  :title           | :as_typed or :capital => :title
  _                | _                     => inner
}

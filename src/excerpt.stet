// Takes a selection out of the message, for a new snippet or the clipboard.
import ./draft { BlankId, Draft, Piece, body }
import ./letter_case { LetterCase }
import ./required { is_filled }
import ./selection { Span }
import ./template { Mention, Template }

// Some of the message as it's shown: either text, or a copy of an empty blank.
type Run = text(Text) | empty(BlankId, LetterCase)

// Returns a template that expands to the text that's shown in the span. Blanks that are still empty
// stay blanks, at any depth, and are linked only if they were. A section becomes the wording that
// it shows.
pub fn template_of(draft: Draft, span: Span) -> Template {
  runs = runs_in_context(draft, body, span)
  template_from(draft, runs[1..runs.size - 1])
}

// The same for some pieces by themselves, without the case of any copy that they're inside.
pub fn template_of_pieces(draft: Draft, pieces: [Piece]) -> Template {
  template_from(draft, runs_of(draft, pieces))
}

fn template_from(draft: Draft, runs: [Run]) -> Template {
  var template = Template.new(), names = Map<BlankId, Text>()
  for run in runs {
    match run {
      :text(text) => template.add_text(text)
      :empty(id, letter_case) => {
        prompt = draft.blanks[id].prompt
        name = names.get(id) else unused_name(prompt.name, names.values())
        template.parts.push(:mention(Mention {
          name,
          is_optional: not prompt.is_required,
          letter_case,
        }))

        names[id] = name
      }
    }
  }

  template
}

// Blanks from different snippets may have the same name, which would link them in the new one.
fn unused_name(name: Str, taken: [Text]) -> Text {
  var unused = copy name, number = 1
  while taken.has(unused) {
    number += 1
    unused = "{name} {number}"
  }

  unused
}

// Returns the span's runs, between one for all the text before it in `outer` and one for all that's
// after it. A letter's case depends on those.
fn runs_in_context(draft: Draft, outer: BlankId, span: Span) -> List<Run> {
  pieces = draft.blanks[outer].pieces
  var runs: List<Run> = [:text(""), :text("")], start = span.start, end = span.end
  if span.path.first() is some(index) {
    :blank(id, letter_case) = pieces[index].content else panic("a path leads through blanks")
    runs =
      in_case(runs_in_context(draft, id, Span { ..span, path: copy span.path[1..] }), letter_case)
    (start, end) = (index, index + 1)
  } else {
    runs.replace_range(1, 1, runs_of(draft, pieces[start..end]))
  }

  last = runs.size - 1
  runs[0] = :text(draft.text_of(pieces[..start]) + runs[0].shown())
  runs[last] = :text(runs[last].shown() + draft.text_of(pieces[end..]))
  runs
}

fn runs_of(draft: Draft, pieces: [Piece]) -> List<Run> {
  pieces.flat_map(piece => match piece.content {
    _ if not draft.shows(piece) => []
    :opening | :closing => []
    :char(char) => [:text("{char}")]
    :blank(id, letter_case) => runs_of_copy(draft, id, letter_case)
  })
}

// A required blank that's yet to be filled stays, in front of any spaces that it holds, unless a
// required blank inside it stands in for it.
fn runs_of_copy(draft: Draft, id: BlankId, letter_case: LetterCase) -> List<Run> {
  blank = draft.blanks[id]
  var runs = in_case(runs_of(draft, blank.pieces), letter_case)
  is_needed = blank.prompt.is_required
    and not is_filled(draft, id)
    and not runs.any(run => run is :empty(inner, _) and draft.blanks[inner].prompt.is_required)
  if runs.is_empty() or is_needed { runs.insert(0, :empty(id, letter_case)) }
  runs
}

fn Run.shown(self) -> Text {
  if self is :text(text) { text } else { "" }
}

fn in_case(take runs: List<Run>, letter_case: LetterCase) -> List<Run> {
  texts = letter_case.apply_each(runs.map(run => run.shown()))
  for at, edit run in runs {
    run = match run {
      :text(_) => :text(texts[at])
      :empty(id, own_case) => :empty(id, case_within(letter_case, own_case))
    }
  }

  runs
}

// A mention has only one case, so this is the nearest to that of a copy inside another.
table case_within(outer: LetterCase, inner: LetterCase) -> LetterCase {
  :upper or :lower | _                     => outer
  :title           | :as_typed or :capital => :title
  _                | _                     => inner
}

// The message that's being written.
//
// A blank's text is stored once, and the message holds only references to it. So its copies can't
// disagree, and there's nothing to bring up to date after an edit or an undo. A blank holds pieces
// just as the message does, which is how one snippet opens inside another.
import ./letter_case { LetterCase, encoded, text_from }
import ./template { Prompt, Template }

// A position in `Draft.blanks`.
pub type BlankId = Size

// The message itself is stored as the first blank.
pub const body: BlankId = 0

pub type Content = char(Char) | blank(BlankId, LetterCase)

// `passage` marks the pieces that one snippet made, by the id of its first blank. It's none for
// what the user typed, and for a snippet with no blanks.
pub data Piece { content: Content, passage: BlankId? = none }

pub data Blank { prompt: Prompt, pieces: List<Piece> }

// A gap between two pieces, as the way to it from the body. [4] is before the body's fifth piece,
// and [4, 0] is at the start of the blank that this piece shows. Places sort in reading order.
pub type Place = List<Size>

// Replaces a run of one blank's pieces. Every edit is one of these.
pub data Splice { blank: BlankId, start: Size, end: Size, pieces: List<Piece> }

// Blanks are never removed, since an undo may bring their copies back.
pub type Draft { pub readonly blanks: List<Blank> }
  claim @blanks.size > 0
  // Every copy is of a blank that exists, and no blank is ever inside itself.
  claim every id, blank in @blanks { are_newer(blank.pieces, id, @blanks.size) }

fn are_newer(pieces: [Piece], id: BlankId, blank_count: Size) -> Bool {
  pieces.all(piece => if piece.content is :blank(inner, _) {
    id < inner < blank_count
  } else {
    true
  })
}

pub fn pieces_of(text: Str) -> List<Piece> {
  claim result.size == text.char_list().size
  claim every at, piece in result { piece.content == :char(text.char_list()[at]) }

  text.char_list().map(char => Piece { content: :char(char) })
}

pub fn Draft.new(text: Str) -> Draft {
  prompt = Prompt { name: "", is_required: false, values: [] }
  Draft { blanks: [Blank { prompt, pieces: pieces_of(text) }] }
}

// Makes a blank that holds its default. It isn't in the message until a splice puts a copy there.
pub fn Draft.add_blank(edit self, take prompt: Prompt) -> BlankId {
  pieces = pieces_of(prompt.values.first() else "")
  @blanks.push(Blank { prompt, pieces })
  @blanks.size - 1
}

// Makes a template's blanks, and returns the pieces of a passage that shows them.
pub fn Draft.add_passage(edit self, template: Template) -> List<Piece> {
  claim (old @blanks).is_prefix_of(@blanks)

  var ids = Map<Text, BlankId>(), pieces = List<Piece>()
  for name, prompt in template.prompts() { ids[name] = @add_blank(prompt) }
  for part in template.parts {
    match part {
      :text(text) => pieces.append(pieces_of(text))
      :mention(mention) => {
        id = ids.get(mention.name) else panic("each mention has a prompt")
        pieces.push(Piece { content: :blank(id, mention.letter_case) })
      }
      :mark(_) => {}
    }
  }

  passage = ids.values().first()
  for edit piece in pieces { piece.passage = passage }
  pieces
}

pub fn Draft.can_apply(self, splice: Splice) -> Bool {
  splice.blank < @blanks.size
    and splice.start <= splice.end <= @blanks[splice.blank].pieces.size
    and are_newer(splice.pieces, splice.blank, @blanks.size)
}

// The splice, and nothing else, turns one list of blanks into the other.
pub spec fn is_spliced(before: [Blank], splice: Splice, after: [Blank]) -> Bool {
  after.size == before.size and every id, blank in before {
    after[id].prompt == blank.prompt
      and if id == splice.blank {
        splice.start <= splice.end <= blank.pieces.size
          and after[id].pieces
            == blank.pieces[..splice.start] + splice.pieces + blank.pieces[splice.end..]
      } else {
        after[id].pieces == blank.pieces
      }
  }
}

// Returns the splice that undoes this one.
pub fn Draft.apply(edit self, take splice: Splice) -> Splice {
  require @can_apply(splice)
  claim is_spliced(old @blanks, old splice, @blanks)

  // Applying the result is allowed, and puts every blank back exactly.
  claim @can_apply(result) and is_spliced(@blanks, result, old @blanks)

  Splice { blank, start, end, pieces } = take splice
  removed = copy @blanks[blank].pieces[start..end]
  new_end = start + pieces.size
  @blanks[blank].pieces.replace_range(start, end, pieces)
  Splice { blank, start, end: new_end, pieces: removed }
}

// Returns the blank that a piece of another is a copy of.
pub fn Draft.blank_at(self, outer: BlankId, index: Size) -> BlankId {
  :blank(inner, _) = @blanks[outer].pieces[index].content else panic("that piece isn't a blank")
  inner
}

// The blank that a piece of another is a copy of.
pub spec fn copy_at(draft: Draft, outer: Int, index: Int) -> Int? {
  claim if result is some(id) { 0 <= outer < id < draft.blanks.size }

  piece = try (try draft.blanks.get(outer)).pieces.get(index)
  :blank(id, _) = piece.content else return none
  id
}

// The blank that a path leads to.
pub spec fn blank_along(draft: Draft, outer: Int, path: [Int]) -> Int? {
  decreases path.size

  index = path.first() else return outer
  blank_along(draft, try copy_at(draft, outer, index), path[1..])
}

// Returns the innermost blank that a place is in.
pub fn Draft.blank_around(self, place: [Size]) -> BlankId {
  spec path = place[..place.size - 1]
  claim place.size > 0 and blank_along(self, body, path) == result

  var id = body
  for index in place[..place.size - 1] { id = @blank_at(id, index) }
  id
}

// What some pieces of the blank `outer` show. Each copy shows all that its blank holds, in the
// copy's own case. So linked copies agree in every draft, whatever edits and undos led to it.
pub spec fn shown(blanks: [Blank], outer: Int, pieces: [Piece]) -> [Char] {
  decreases (max(blanks.size - outer, 0), pieces.size)

  last = pieces.last() else return []
  shown(blanks, outer, pieces[..pieces.size - 1]) + match last.content {
    :char(char) => [char]
    :blank(id, letter_case) if outer < id < blanks.size =>
      letter_case.shown(shown(blanks, id, blanks[id].pieces))
    :blank(_, _) => []
  }
}

pub spec fn message(blanks: [Blank]) -> [u8] {
  first = blanks.first() else return []
  encoded(shown(blanks, body, first.pieces))
}

pub fn Draft.text(self) -> Text {
  claim result == message(@blanks)

  @text_of(@blanks[body].pieces)
}

pub fn Draft.text_of(self, pieces: [Piece]) -> Text { text_from(@chars_of(pieces)) }

pub fn Draft.chars_of(self, pieces: [Piece]) -> List<Char> {
  claim every outer in 0..@blanks.size {
    if are_newer(pieces, outer, @blanks.size) { result == shown(@blanks, outer, pieces) }
  }

  var chars = List<Char>()
  for piece in pieces {
    match piece.content {
      :char(char) => chars.push(char)
      :blank(id, letter_case) => chars.append(letter_case.apply(@chars_of(@blanks[id].pieces)))
    }
  }

  chars
}

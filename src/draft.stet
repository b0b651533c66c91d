// The message that's being written.
//
// A blank's text is stored once, and the message holds only references to it. So its copies can't
// disagree, whatever is edited or undone. A blank holds pieces just as the message does, which is
// how one snippet opens inside another.
//
// A section isn't a blank. Its marks and both of its wordings lie among the pieces around it, and
// each piece says which wording it's in. So hiding a wording changes no piece.
part passage, wordings, proofs/draft

import ./characters { comparable, encoded, is_visible, text_from }
import ./letter_case { LetterCase }
import ./template { Part, Prompt, Template }

// A position in `Draft.blanks`.
pub type BlankId = Size

// The message itself is stored as the first blank.
pub const body: BlankId = 0

// A position in `Draft.wordings`. This and a passage's id are narrow to keep a Piece small, since
// each key copies every piece.
pub type WordingId = u32
pub type PassageId = u32

// A section is an `opening` and its first wording, another `opening` and its second, and then a
// `closing`. An `opening` is in the wording that it begins, and a `closing` is outside both. So a
// gap is always in the same wording as the piece before it.
pub type Content = char(Char) | blank(BlankId, LetterCase) | opening | closing

// `passage` marks the pieces that one snippet made, by the id of its first blank. It's none for
// what the user typed, and for a snippet with no blanks. `wording` is the innermost that the piece
// is in, among those in its own blank.
pub data Piece { content: Content, passage: PassageId? = none, wording: WordingId? = none }

pub data Blank { prompt: Prompt, pieces: List<Piece> }

// Where a piece or a section is.
pub data Home { blank: BlankId, wording: WordingId? = none }

// One of the two wordings of a section, which follows the blank `subject`.
pub data Wording { home: Home, subject: BlankId, values: List<Text>, is_else: Bool = false }

// A gap between two pieces, as the way to it from the body. [4] is before the body's fifth piece,
// and [4, 0] is at the start of the blank that this piece shows. Places sort in reading order.
pub type Place = List<Size>

// Replaces a run of one blank's pieces. Every edit is one of these.
pub data Splice { blank: BlankId, start: Size, end: Size, pieces: List<Piece> }

// Blanks and wordings are never removed, since an undo may bring them back.
pub type Draft {
  pub readonly blanks: List<Blank>,
  pub readonly wordings: List<Wording> = [],
  pub readonly showing: List<Bool> = [],  // Whether each wording shows.
}
  claim @blanks.size > 0
  // Every copy is of a blank that exists, and no blank is ever inside itself.
  claim every id, blank in @blanks { are_newer(blank.pieces, id, @blanks.size) }

  claim are_in_order(@wordings, @blanks.size)
  claim every id, blank in @blanks { are_at_home(blank.pieces, id, @wordings) }

  // Each section shows just the wording that its blank calls for.
  claim is_settled(@blanks, @wordings, @showing)

fn are_newer(pieces: [Piece], id: BlankId, blank_count: Size) -> Bool {
  pieces.all(piece => if piece.content is :blank(inner, _) {
    id < inner < blank_count
  } else {
    true
  })
}

fn are_at_home(pieces: [Piece], id: BlankId, wordings: [Wording]) -> Bool {
  pieces.all(piece => is_wording_of(wordings, piece.wording, id))
}

pub fn pieces_of(text: Str, wording: WordingId? = none) -> List<Piece> {
  claim result.size == text.char_list().size
  claim every at, piece in result { piece.content == :char(text.char_list()[at]) }

  text.char_list().map(char => Piece { content: :char(char), wording })
}

pub fn Draft.new(text: Str) -> Draft {
  prompt = Prompt { name: "", is_required: false, values: [] }
  Draft { blanks: [Blank { prompt, pieces: pieces_of(text) }] }
}

// Makes a blank that holds its default. It isn't in the message until a splice puts a copy there.
pub fn Draft.add_blank(edit self, take prompt: Prompt) -> BlankId {
  pieces = pieces_of(prompt.values.first() else "")
  spec before = @blanks
  @blanks.push(Blank { prompt, pieces })
  proof stays_settled(before, @blanks, @wordings, @showing)
  @blanks.size - 1
}

pub fn Draft.can_apply(self, splice: Splice) -> Bool {
  splice.blank < @blanks.size
    and splice.start <= splice.end <= @blanks[splice.blank].pieces.size
    and are_newer(splice.pieces, splice.blank, @blanks.size)
    and are_at_home(splice.pieces, splice.blank, @wordings)
}

// The splice, and nothing else, turns one list of blanks into the other.
pub spec fn is_spliced(before: [Blank], splice: Splice, after: [Blank]) -> Bool {
  after.size == before.size and every id, blank in before {
    after[id].prompt == blank.prompt
      and if id == splice.blank {
        splice.start <= splice.end <= blank.pieces.size
          and after[id].pieces
            == blank.pieces[..splice.start] + splice.pieces + blank.pieces[splice.end..]
      } else {
        after[id].pieces == blank.pieces
      }
  }
}

// Returns the splice that undoes this one.
pub fn Draft.apply(edit self, take splice: Splice) -> Splice {
  require @can_apply(splice)
  claim is_spliced(old @blanks, old splice, @blanks) and @wordings == old @wordings

  // Applying the result is allowed, and puts every blank back exactly.
  claim @can_apply(result) and is_spliced(@blanks, result, old @blanks)

  spec before = @blanks
  Splice { blank, start, end, pieces } = take splice
  removed = copy @blanks[blank].pieces[start..end]
  new_end = start + pieces.size
  @blanks[blank].pieces.replace_range(start, end, pieces)

  // No section follows the body.
  if blank == body {
    proof stays_settled(before, @blanks, @wordings, @showing)
  } else {
    settle(@blanks, @wordings, edit @showing)
  }

  Splice { blank, start, end: new_end, pieces: removed }
}

// Returns the blank that a piece of another is a copy of.
pub fn Draft.blank_at(self, outer: BlankId, index: Size) -> BlankId {
  :blank(inner, _) = @blanks[outer].pieces[index].content else panic("that piece isn't a blank")
  inner
}

// The blank that a piece of another is a copy of.
pub spec fn copy_at(draft: Draft, outer: Int, index: Int) -> Int? {
  claim if result is some(id) { 0 <= outer < id < draft.blanks.size }

  piece = try (try draft.blanks.get(outer)).pieces.get(index)
  :blank(id, _) = piece.content else return none
  id
}

// The same, unless that copy is hidden.
pub spec fn shown_copy_at(draft: Draft, outer: Int, index: Int) -> Int? {
  id = try copy_at(draft, outer, index)
  if is_showing(draft.showing, draft.blanks[outer].pieces[index].wording) { id } else { none }
}

// The blank that a path leads to.
pub spec fn blank_along(draft: Draft, outer: Int, path: [Int]) -> Int? {
  decreases path.size

  index = path.first() else return outer
  blank_along(draft, try copy_at(draft, outer, index), path[1..])
}

// Returns the innermost blank that a place is in.
pub fn Draft.blank_around(self, place: [Size]) -> BlankId {
  spec path = place[..place.size - 1]
  claim place.size > 0 and blank_along(self, body, path) == result

  var id = body
  for index in place[..place.size - 1] { id = @blank_at(id, index) }
  id
}

pub fn Draft.home_of(self, place: [Size]) -> Home {
  blank = @blank_around(place)
  Home { blank, wording: wording_at(@blanks[blank].pieces, place[place.size - 1]) }
}

// What some pieces of the blank `outer` show. Each copy shows all that its blank holds, in the
// copy's own case. So linked copies agree in every draft, whatever edits and undos led to it.
// Hidden wording shows nothing.
pub spec fn shown(blanks: [Blank], showing: [Bool], outer: Int, pieces: [Piece]) -> [Char] {
  decreases (max(blanks.size - outer, 0), pieces.size)

  last = pieces.last() else return []
  before = shown(blanks, showing, outer, pieces[..pieces.size - 1])
  if not is_showing(showing, last.wording) { return before }
  before + match last.content {
    :char(char) => [char]
    :blank(id, letter_case) if outer < id < blanks.size =>
      letter_case.shown(shown(blanks, showing, id, blanks[id].pieces))
    :blank(_, _) | :opening | :closing => []
  }
}

pub spec fn message(draft: Draft) -> [u8] {
  first = draft.blanks.first() else return []
  encoded(shown(draft.blanks, draft.showing, body, first.pieces))
}

pub fn Draft.text(self) -> Text {
  claim result == message(self)

  @text_of(@blanks[body].pieces)
}

pub fn Draft.text_of(self, pieces: [Piece]) -> Text { text_from(@chars_of(pieces)) }

pub fn Draft.chars_of(self, pieces: [Piece]) -> List<Char> {
  claim every outer in 0..@blanks.size {
    if are_newer(pieces, outer, @blanks.size) { result == shown(@blanks, @showing, outer, pieces) }
  }

  chars_in(@blanks, @showing, pieces)
}

fn chars_in(blanks: [Blank], showing: [Bool], pieces: [Piece]) -> List<Char> {
  proved require every id, blank in blanks { are_newer(blank.pieces, id, blanks.size) }
  claim every outer in 0..blanks.size {
    if are_newer(pieces, outer, blanks.size) { result == shown(blanks, showing, outer, pieces) }
  }

  var chars = List<Char>()
  for piece in pieces {
    if not shows(showing, piece.wording) { continue }
    match piece.content {
      :char(char) => chars.push(char)
      :blank(id, letter_case) =>
        chars.append(letter_case.apply(chars_in(blanks, showing, blanks[id].pieces)))
      :opening | :closing => {}
    }
  }

  chars
}

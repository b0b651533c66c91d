// Makes the pieces for a snippet, or for text that's moved.
part of draft

// Makes a template's blanks and wordings, and returns the pieces of a passage that shows them.
pub fn Draft.add_passage(edit self, template: Template, home: Home) -> List<Piece> {
  claim (old @blanks).is_prefix_of(@blanks) and (old @wordings).is_prefix_of(@wordings)

  var ids = Map<Text, BlankId>()
  for name, prompt in template.prompts() { ids[name] = @add_blank(prompt) }

  var passage = Passage { home, first_wording: @wordings.size }
  for part in template.parts { passage.add(part, ids) }

  // allow(slow-guard): the check costs less than working out which wordings show.
  @add_wordings(passage.wordings)

  id = ids.values().first().map(first => PassageId(first))
  for edit piece in passage.pieces { piece.passage = id }
  passage.pieces
}

// A passage that's being made. Its next piece goes in `home`, and its wordings will have the ids
// from `first_wording` on.
type Passage {
  home: Home,
  first_wording: Size,
  pieces: List<Piece> = [],
  wordings: List<Wording> = [],
}

fn Passage.add(edit self, part: Part, ids: Map<Text, BlankId>) {
  match part {
    :text(text) => @pieces.append(pieces_of(text, @home.wording))
    :mention(mention) => {
      id = ids.get(mention.name) else panic("each mention has a prompt")
      @push(:blank(id, mention.letter_case))
    }
    :mark(:if_mark(condition)) => {
      subject = ids.get(condition.name) else panic("each section's blank is mentioned")
      @open(Wording { home: @home, subject, values: condition.values })
    }
    :mark(:else_mark) => @open(Wording { ..@current_wording(), is_else: true })
    :mark(:end_mark) => {
      if not @current_wording().is_else { @add(:mark(:else_mark), ids) }
      @home = @current_wording().home
      @push(:closing)
    }
  }
}

fn Passage.push(edit self, content: Content) {
  @pieces.push(Piece { content, wording: @home.wording })
}

fn Passage.open(edit self, take wording: Wording) {
  @home.wording = WordingId(@first_wording + @wordings.size)
  @wordings.push(wording)
  @push(:opening)
}

fn Passage.current_wording(self) -> read Wording {
  @wordings[(@home.wording else panic("a section is open")) - @first_wording]
}

// Returns pieces that were cut, as they're to be in a new home. Each section among them gets
// wordings of its own, which follow the same blank.
pub fn Draft.add_moved(edit self, take pieces: List<Piece>, home: Home) -> List<Piece> {
  claim @blanks == old @blanks and (old @wordings).is_prefix_of(@wordings)

  var new_ids = Map<WordingId, WordingId>(), wordings = List<Wording>()
  for edit piece in pieces {
    if piece.content is :opening and piece.wording is some(id) {
      outer = renamed(@wordings[id].home.wording, new_ids) else home.wording
      new_ids[id] = WordingId(@wordings.size + wordings.size)
      wordings.push(Wording { ..@wordings[id], home: Home { ..home, wording: outer } })
    }

    piece.wording = renamed(piece.wording, new_ids) else home.wording
  }

  // allow(slow-guard): as above.
  @add_wordings(wordings)
  pieces
}

fn renamed(wording: WordingId?, new_ids: Map<WordingId, WordingId>) -> WordingId? {
  new_ids.get(try wording)
}

// Which of each section's wordings shows.
part of draft

pub spec fn is_showing(showing: [Bool], wording: WordingId?) -> Bool {
  id = wording else return true
  showing.get(id) == true
}

// Just those wordings show that their blanks call for. One that's inside another is hidden with it.
spec fn is_settled(blanks: [Blank], wordings: [Wording], showing: [Bool]) -> Bool {
  showing.size == wordings.size and every id, wording in wordings {
    showing[id]
      == (is_showing(showing, wording.home.wording) and is_called_for(blanks, showing, wording))
  }
}

spec fn is_called_for(blanks: [Blank], showing: [Bool], wording: Wording) -> Bool {
  subject = blanks.get(wording.subject) else return false
  is_met(shown(blanks, showing, wording.subject, subject.pieces), wording.values) != wording.is_else
}

spec fn is_met(held: [Char], values: [Text]) -> Bool {
  opaque
  if values.is_empty() {
    return any char in held { is_visible(char) }
  }

  // No list is longer than this, but those in a proof may be.
  held.size <= 1 << 48 and any value in values { comparable(value) == comparable(text_from(held)) }
}

// No section is inside the blank that it follows, or inside itself.
fn are_in_order(wordings: [Wording], blank_count: Size) -> Bool {
  every id, wording in wordings {
    wording.home.blank < wording.subject < blank_count
      and is_wording_of(wordings[..id], wording.home.wording, wording.home.blank)
  }
}

fn is_wording_of(wordings: [Wording], wording: WordingId?, blank: BlankId) -> Bool {
  id = wording else return true
  id < wordings.size and wordings[id].home.blank == blank
}

// They aren't in the message until a splice puts their pieces there.
fn Draft.add_wordings(edit self, wordings: [Wording]) {
  require are_in_order(@wordings + wordings, @blanks.size)
  claim @blanks == old @blanks and @wordings == old @wordings + wordings

  @wordings.extend(wordings)
  @showing.grow_by(wordings.size, false)
  settle(@blanks, @wordings, edit @showing)
}

// Shows the wordings that are called for. That may change what a blank holds, and so what its own
// sections call for. It comes to an end, since no section is inside the blank that it follows.
fn settle(blanks: [Blank], wordings: [Wording], edit showing: List<Bool>) {
  proved require every id, blank in blanks { are_newer(blank.pieces, id, blanks.size) }
  proved require are_in_order(wordings, blanks.size) and showing.size == wordings.size
  claim is_settled(blanks, wordings, showing)

  loop {
    before = copy showing
    var answers = Map<BlankId, Answer>()
    for id, wording in wordings {
      invariant showing.size == wordings.size
      invariant every subject, answer in answers {
        subject < blanks.size
          and answer.is_about(shown(blanks, before, subject, blanks[subject].pieces))
      }

      invariant every at in 0..id {
        showing[at]
          == (is_showing(showing, wordings[at].home.wording)
            and is_called_for(blanks, before, wordings[at]))
      }

      subject = wording.subject
      if not answers.has(subject) {
        answers[subject] = Answer.of(chars_in(blanks, before, blanks[subject].pieces))
      }

      answer = answers.get(subject) else panic("it has been worked out")
      showing[id] =
        shows(showing, wording.home.wording) and answer.meets(wording.values) != wording.is_else
    }

    if showing == before { return }
  }
}

// What a blank holds, as its sections see it.
data Answer { has_ink: Bool, text: Text }

spec fn Answer.is_about(self, held: [Char]) -> Bool {
  held.size <= 1 << 48
    and @has_ink == (any char in held { is_visible(char) })
    and @text == comparable(text_from(held))
}

fn Answer.of(chars: [Char]) -> Answer {
  claim result.is_about(chars)

  Answer { has_ink: chars.any(is_visible), text: comparable(text_from(chars)) }
}

fn Answer.meets(self, values: [Text]) -> Bool {
  if values.is_empty() { @has_ink } else { values.any(value => comparable(value) == @text) }
}

fn shows(showing: [Bool], wording: WordingId?) -> Bool {
  id = wording else return true
  showing[id]
}

// Whether a piece shows wherever its blank does.
pub fn Draft.shows(self, piece: Piece) -> Bool { shows(@showing, piece.wording) }

// Whether any of the copies that a path leads through is in a section.
pub fn Draft.is_in_section(self, path: [Size]) -> Bool {
  any depth, index in path {
    @blanks[@blank_around(path[..depth + 1])].pieces[index].wording is not none
  }
}

// Returns the wording that the gap before a piece is in.
pub fn wording_at(pieces: [Piece], gap: Size) -> WordingId? { pieces[..gap].last()?.wording }

// Returns the innermost wording that holds both of these, or is one and holds the other.
pub fn Draft.shared_wording(self, first: WordingId?, second: WordingId?) -> WordingId? {
  var a = try first, b = try second

  // A wording is newer than those around it.
  while a != b {
    decreases a + b

    (a, b) = (min(a, b), try @wordings[max(a, b)].home.wording)
  }

  a
}

// The steps of undo and redo.
part proofs/history

import ./draft { Blank, Draft, Splice, Wording, body, is_spliced, message, shown }
import ./selection { Selection }

// An edit, with the selections from before and after it. `splice` takes it back while it's among
// the steps of undo, and makes it again while it's among those of redo. Its number is the count of
// the edits that came before it.
pub data Step { edit_number: Int, splice: Splice, before: Selection, after: Selection }

pub type History {
  undo_steps: List<Step> = [],
  redo_steps: List<Step> = [],

  // All that the draft held before each step of undo, and before each undo.
  pub readonly past: ProofOnly<List<Contents>> = proof_only([]),
  pub readonly future: ProofOnly<List<Contents>> = proof_only([]),
}

// All that a draft holds. Which of its wordings show follows from this.
pub spec data Contents { blanks: List<Blank>, wordings: List<Wording> }

pub spec fn contents(draft: Draft) -> Contents {
  Contents { blanks: draft.blanks, wordings: draft.wordings }
}

// A draft that has come back may have more blanks and wordings, which aren't in the message.
pub spec fn is_back(earlier: Contents, later: Contents) -> Bool {
  earlier.blanks.is_prefix_of(later.blanks) and earlier.wordings.is_prefix_of(later.wordings)
}

// From this draft, undo gives each of the past ones in turn, and redo each of the future ones.
pub spec fn History.belongs_to(self, draft: Draft) -> Bool {
  leads_back(contents(draft), @undo_steps, @past)
    and leads_back(contents(draft), @redo_steps, @future)
}

pub fn History.new() -> History { History {} }

// Adds the step for an edit that has just been made to `earlier`. Nothing can be redone after it.
pub fn History.record(edit self, take step: Step, earlier: ProofOnly<Contents>) {
  (@past, @future) = (proof_only(@past + [earlier]), proof_only([]))
  @undo_steps.push(step)
  @redo_steps.clear()
}

// Whether undo would take back this edit next.
pub fn History.ends_with(self, edit_number: Int) -> Bool {
  @undo_steps.last()?.edit_number == edit_number
}

// Whether an edit is in effect, since it hasn't been undone or has been redone.
pub fn History.has(self, edit_number: Int) -> Bool {
  @undo_steps.any(step => step.edit_number == edit_number)
}

// Returns the selection to go back to, or none if there's nothing to undo.
pub fn History.undo(edit self, edit draft: Draft) -> Selection? {
  proved require @belongs_to(draft)

  step = try @undo_steps.pop()
  selection = step.before
  (@past, @future) = (proof_only(@past[..@past.size - 1]), proof_only(@future + [contents(draft)]))
  @redo_steps.push(perform(edit draft, step))
  selection
}

// Returns the selection that the edit left, or none if there's nothing to redo.
pub fn History.redo(edit self, edit draft: Draft) -> Selection? {
  proved require @belongs_to(draft)

  step = try @redo_steps.pop()
  selection = step.after
  (@past, @future) =
    (proof_only(@past + [contents(draft)]), proof_only(@future[..@future.size - 1]))
  @undo_steps.push(perform(edit draft, step))
  selection
}

// Applies a step's splice, and returns the step with the one that reverses it.
fn perform(edit draft: Draft, take step: Step) -> Step {
  Step { edit_number, splice, before, after } = take step

  // allow(slow-guard): the check only loops over the pieces that are being inserted.
  Step { edit_number, splice: draft.apply(splice), before, after }
}

// Makes what the last edit added after a gap into a step of its own. `path` leads to its copy.
pub fn History.split_last_step(edit self, path: [Size], gap: Size, draft: Draft) {
  proved require @belongs_to(draft)
  claim @belongs_to(draft) and (old @past).is_prefix_of(@past)

  last = @undo_steps.size - 1
  whole = @undo_steps[last].splice
  if not whole.start <= gap <= whole.end { panic("the last edit added nothing there") }
  splice = Splice { blank: whole.blank, start: gap, end: whole.end, pieces: [] }
  @past = proof_only(@past + [without(contents(draft), splice)])
  @undo_steps[last].splice.end = gap
  between = Selection.at(path + [gap])
  after = replace(edit @undo_steps[last].after, between)
  @undo_steps.push(Step {
    edit_number: @undo_steps[last].edit_number,
    splice,
    before: between,
    after,
  })
}

// Makes the last edit part of the one before, if all that it did was add to that one's end.
pub fn History.join_last_steps(edit self, draft: Draft) {
  proved require @belongs_to(draft)
  claim @belongs_to(draft)
  claim @past == old @past or (old @past.size >= 2 and @past == (old @past)[..old @past.size - 1])

  count = @undo_steps.size
  if count < 2 { return }
  (word, letter) = (@undo_steps[count - 2].splice, @undo_steps[count - 1].splice)
  if letter.blank != word.blank or letter.start != word.end or not letter.pieces.is_empty() {
    return
  }

  (end, after) = (letter.end, @undo_steps[count - 1].after)
  @undo_steps.truncate(count - 1)
  @undo_steps[count - 2].splice.end = end
  @undo_steps[count - 2].after = after
  @past = proof_only(@past[..count - 1])
}

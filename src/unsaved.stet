// unsaved.txt, which keeps the messages that the program had no chance to ask about.
import file_details
import io
import ./draft { Draft, body }
import ./fragments { Fragment, fragments_of }
import ./required { needs_filling }

const path: Path = "unsaved.txt"

// How long to wait for other windows that are closing. It leaves time to print the text instead.
const time_for_turn = 3s

// A file that can't be looked at doesn't stop the program from starting.
pub fn has_text() -> Bool {
  found = (io.stat(path) catch _ { none }) else return false
  found.kind is :file and found.size > 0
}

// Adds an entry, unless the file is also one of `others`.
pub fn keep(name: Str, draft: Draft, others: [Path]) {
  // It only ever adds to the end of unsaved.txt.
  claim never uses files except [files.read, file_details.append, io.append_lines]
  claim before file_details.append(to, data, _) { to == path and data.is_empty() }
  claim before io.append_lines(to, _, _, _) { to == path }

  // A name that can't be followed, as when its disk has gone, mustn't cost the user their text.
  if others.any(other => would_be_made(other) catch _ { false }) { return }

  // This only makes a missing file, which `append_lines` would let anyone read.
  file_details.append(path, [], mode: 0o600)
  if others.any(other => io.is_same_file(path, other) catch _ { false }) { return }
  io.append_lines(path, "=== {name}\n{marked_text(draft)}\n", wait: time_for_turn)
}

// Whether making unsaved.txt would make this missing file. Where a link leads to nothing, there are
// only the last names to go by.
fn would_be_made(other: Path) -> Bool {
  if io.stat(path) is not none or io.stat(other) is not none { return false }
  has_link = io.exists(path) or io.exists(other)
  if has_link { name_to_make(path) == name_to_make(other) } else { io.is_within(other, path) }
}

fn name_to_make(missing: Path) -> List<u8>? {
  if not io.exists(missing) { return missing.name()?.bytes }
  file_details.link_target(missing).split('/').last().map(name => copy name)
}

// Returns the message, with the name of each required blank that's yet to be filled in its place.
pub fn marked_text(draft: Draft) -> Text {
  fragments = fragments_of(draft, draft.blanks[body].pieces, (blank, take inner) => {
    if not needs_filling(draft, blank.id) { return inner }
    [Fragment { text: inner.map(fragment => fragment.text[..]).join(""), stands_for: blank }]
  })

  var text = ""
  for fragment in fragments {
    match fragment.stands_for {
      some(blank) => text.add("‹{draft.blanks[blank.id].prompt.name}…›")
      none => text.add(fragment.text)
    }
  }

  text
}

# Notes

## Open questions about the spec
None.

## Rules that must always hold
1. Linked blanks agree after every keystroke, every move and every undo.
2. Finishing an inner snippet takes me to the next blank of the outer one.
3. A trigger never expands inside a longer word, or unless I've just typed or corrected it.
4. Nothing is saved with a required blank empty until I've been warned. I'm warned of every empty
   required blank that shows, and of no other.
5. Undo puts back exactly what was there.
6. The saved message is the text that I see, with no marks of its blanks or sections.
7. Any selection can become a snippet that gives that text back, and adding one harms no other.
8. A save doesn't replace what someone else wrote until I've been asked.
9. Cutting any selection and pasting it straight back leaves the message as it was: its text, links,
   choices and Tab's stops.
10. Text that the screen has shown survives a closed window or SIGTERM, whatever the program was
    doing, if unsaved.txt can be written. Keeping it never changes my message's file or an earlier
    entry.
11. After every keystroke and every undo, each section shows just the wording that its blank calls
    for, even if no copy of that blank is left showing.
12. Hidden wording never leaves the editor, and comes back as I left it.
13. A snippet expands just as it would if the lines of its notes were deleted from the file, so no
    part of a note ever gets into a message.
14. No typed character ever discards my message, saves it or replaces a file.

## Other rules that a user would notice
These are the ones that neither SPEC.md nor README.md gives.

### Triggers
- A word is everything between spaces, even across the edge of a blank or a section, and hidden
  wording is no part of it. So `(sig)` holds a trigger, and `re-sig` and `sig's` don't.
- Triggers match in case, and the longest wins. One has to be all in the blank or the wording that
  the cursor is in. Its word is read in the copy where it's typed, whatever the other copies touch.
- I've just typed or corrected a word if I typed its last character, or erased something after it
  that begins with a letter or a digit. Going on with Delete into the next word doesn't count. It
  lasts until I begin another word after it, or move, select, paste or undo.
- The Space or Enter that expands a snippet is kept only if the snippet has no blanks.

### Blanks and Tab
- Tab and Shift-Tab visit each blank at its first copy that shows, in reading order. If a move has
  left copies both inside a blank and outside it, and I go to a later one myself, they carry on from
  there. Tab never types a tab, and does nothing when there's no blank or passage end ahead.
- An inner snippet with no blanks leaves the cursor in the outer blank, until the next Tab. With two
  snippets in one blank, Tab visits the second before the outer one's next blank.
- Backspace and Delete stop at a blank's edge from inside, and select the blank first from outside.
  A selection that crosses the edge takes in that whole copy. Erasing a copy leaves the others.
- A required blank that holds only spaces, line breaks, invisible characters or hidden wording is
  empty. One that was erased, or has only hidden copies, isn't missed.
- `title` and `capital` lower nothing, so "McDonald" stays as it is.
- Blanks stay linked until the editor closes. A message that's opened again is plain text.

### Sections
- The cursor, selecting and erasing treat a section's edges as they do a blank's. But Tab never
  stops on it, and text that's moved into or out of it keeps its links just as it would beside it.
- If an edit hides the copy that I'm in, I carry on at the same place in that blank's first copy
  that shows. Where I'm in several blanks, that's the outermost hidden one that has such a copy. If
  there's none, the cursor goes just after the section. If a cut sent it there, pasting before any
  other edit puts the text back where it was cut from, which keeps rule 9.
- A mark is alone on its line only if nothing else is there, not even a space. One on a snippet's
  last line has no line break to take.
- A section's value is checked against its blank's choices ignoring case and spaces at either end.
  A single default isn't a choice.

### Pasting and undo
- Pasting what was cut is a move, if it goes outside every blank or into the blank that it came
  from. Each copy in it, at any depth, shows what its blank holds now, even if no other copy was
  left. Pasting again gives more copies, and sections with wordings of their own.
- Any other paste has no links: in another blank, after Ctrl-C, or after a cut that's undone and not
  redone. It gives what a new snippet would have, so filled blanks are text and empty ones are new.
- Copies that move keep their own case, and not that of the copy that they were in. Hidden wording
  moves as it was typed.
- Moved text stays in its passage if one of the passage's blanks goes with it, even a hidden one, or
  if it goes straight back. Tab stops at the end of the passage's last part that shows, and not at
  the ends of others in between.
- Undo takes back a word at a time, and a cut and its paste are a step each. It doesn't take a new
  snippet out of the file. In a dialog, Ctrl-Z does nothing.
- Keys that arrive together do just what they would one at a time, steps of undo included.

### The file of snippets
- It's read at the start, and again when a snippet is added. A mistake in it stops the program from
  starting, and names the line. A missing file has no snippets.
- A `#` that's followed by a tab or a no-break space is text, and not a note.
- In a new snippet, filled blanks become plain text in the case that it's shown in. Empty ones stay
  blanks without their choices, even inside a filled one. Two that only shared a name become `name`
  and `name 2`.
- Typed braces are plain text in a new snippet, unless the box to turn them into blanks is ticked. A
  line that looks like a note is text either way, which keeps rule 7.
- A new snippet can't reuse a trigger, or be added while the file of snippets is the open message. If
  that file is new and has two different paths, the snippet is added, and saving then asks.

### Saving and quitting
- A message is UTF-8, keeps CR LF endings if it had only those, and gets no added final line break.
  A byte-order mark stays at the start of its file.
- Making or removing the message's file counts as someone else's change to it. That question comes
  after the warning of empty blanks.
- In the three questions, a paste puts the focus back on the first button, as a character does.
- With nothing selected, Ctrl-C is Ctrl-Q.

### Unsaved text
- Any edit since the last save counts as unsaved, even one that was undone. Choosing not to save
  adds nothing to unsaved.txt.
- Once it's stopped, the program finishes the key in hand and drops those that are waiting. It keeps
  the text, however long that takes, and then has 5 seconds to leave the screen and print it on
  standard error. After SIGINT or SIGQUIT, it has 5 seconds for all of that.
- The text is only printed if unsaved.txt can't be written, stays locked for 3 seconds, or is the
  open message or the file of snippets, by any name.
- An entry begins on a new line. It's a line with `=== ` and the message's name as I gave it, the
  text, and a line break. Its endings are LF, even if the message's file had only CR LF, but a
  message with mixed endings keeps its CR LF there.
- An entry's `‹name…›` stands in place of all that the copy holds, even other blanks. No other blank
  is marked.
- A new unsaved.txt can be read only by its owner. The reminder about it is on the status line until
  the first key.

# Notes

## Open questions about the spec
None.

## Rules that must always hold
1. Linked blanks agree after every keystroke, every move and every undo.
2. Finishing an inner snippet takes me to the next blank of the outer one.
3. A trigger inside a longer word never expands.
4. Nothing is saved with a required blank empty until I've been warned. I'm warned of every empty
   required blank that shows, and of no other.
5. Undo puts back exactly what was there.
6. The saved message is the text that I see, with no marks of its blanks or sections.
7. Any selection can become a snippet that gives that text back, and adding one harms no other.
8. A save doesn't replace what someone else wrote until I've been asked.
9. Cutting any selection and pasting it straight back leaves the message as it was: its text, links,
   choices and Tab's stops.
10. Keeping unsaved text never changes my message's file or an earlier entry.
11. After every keystroke and every undo, each section shows just the wording that its blank calls
    for, even if no copy of that blank is left showing.
12. Hidden wording never leaves the editor, and comes back as I left it.
13. No part of a note in the file of snippets ever gets into a message.
14. A snippet expands just as it would if the lines of its notes were deleted from the file.
15. Text that the screen has shown survives a closed window or SIGTERM, whatever the program was
    doing, if unsaved.txt can be written.
16. No typed character ever discards my message, saves it or replaces a file.
17. A word that I haven't just typed or corrected never expands.

## Other rules that a user would notice
- A trigger expands at the Tab, Space or Enter that ends it, and not at its last letter.
- A word is everything between spaces, even across the edge of a blank. So `(sig)` holds a trigger,
  and `re-sig` and `sig's` don't. Triggers match in case, and the longest wins.
- A trigger has to be all in the blank that the cursor is in. Its word is read in the copy where
  it's typed, whatever the other copies touch.
- A word has just been typed or corrected if I've only typed and erased since, and begun no other
  word after it. Any move, selection, paste or undo ends that. Typing its last character counts, and
  so does erasing something after it that begins with a letter or a digit.
- Erasing a space, a line break or punctuation after a word isn't correcting it, and nor is going on
  with Delete into the next word.
- The Space or Enter that expands a snippet is kept only if the snippet has no blanks.
- An inner snippet with no blanks leaves the cursor in the outer blank, until the next Tab.
- With two snippets in one blank, Tab visits the second before the outer one's next blank.
- Blanks stay linked until the editor closes. A message that's opened again is plain text.
- Typing in any copy changes them all. Erasing a whole copy from outside leaves the others.
- Backspace and Delete stop at a blank's edge from inside, and select the blank first from outside.
- A selection that crosses the edge of a blank takes in that whole copy.
- Text that's cut or copied is pasted in the case that it was shown in. But a cut that moves back
  into its own blank goes in as it was typed, and so does hidden wording that moves anywhere. Copies
  that move keep their own case, and not that of the copy that they were in.
- Pasting what was cut is a move, if it goes outside every blank or into the blank that it came
  from. Each copy in it, at any depth, is a copy of the same blank, and shows what that holds now,
  even if no other copy was left. Pasting again gives more copies. The cut and the paste are a step
  each.
- Any other paste has no links: in another blank, after Ctrl-C, or after a cut that's undone and not
  redone. It gives what a new snippet would have, so filled blanks are text and empty ones are new.
- Tab and Shift-Tab visit each blank at its first copy that shows, in reading order. If a move has
  left copies both inside a blank and outside it, and I go to a later one myself, they carry on from
  there.
- Moved text stays in its passage if one of the passage's blanks goes with it, even a hidden one, or
  if it goes straight back. Tab stops at the end of the passage's last part that shows, and not at
  the ends of others in between.
- The cursor, selecting, erasing and triggers treat a section's edges as they do a blank's. But it
  isn't a blank: Tab never stops on it, and text that's moved into or out of it keeps its links just
  as it would beside it.
- Hidden wording isn't read as part of a word, and doesn't fill a blank. A blank with only hidden
  copies isn't visited or counted.
- If an edit hides the copy that I'm in, I carry on at the same place in that blank's first copy
  that shows. Where I'm in several blanks, that's the outermost hidden one that has such a copy. If
  there's none, the cursor goes just after the section.
- If a cut sends the cursor to just after a section, pasting there before any other edit puts the
  text back where it was cut from, which keeps rule 9.
- A section that's moved takes both of its wordings along, and still follows its blank. Each paste
  gives a section with wordings of its own. In a paste with no links, and in a new snippet, it's
  just the wording that it showed.
- A section's mark is alone on its line only if nothing else is there, not even a space. One on a
  snippet's last line has no line break to take.
- A section's value is checked against its blank's choices ignoring case and spaces at either end.
  A single default isn't a choice.
- Tab never types a tab, and does nothing when there's no blank or passage end ahead.
- A blank is required unless its snippet marks it as optional. The warning of an empty one doesn't
  stop a save. It asks, and the user may save anyway.
- A required blank that holds only spaces, line breaks or invisible characters is empty. One that
  was erased isn't missed.
- `title` and `capital` lower nothing, so "McDonald" stays as it is.
- Keys that arrive together do just what they would one at a time, steps of undo included.
- Undo takes back a word at a time. It doesn't take a new snippet out of the file. In a dialog,
  Ctrl-Z does nothing.
- In a new snippet, filled blanks become plain text in the case that it's shown in. Empty ones stay
  blanks without their choices, even inside a filled one. Two that only shared a name become `name`
  and `name 2`. Typed braces, and the marks of sections among them, are plain text unless the box to
  turn them into blanks is ticked.
- A line of my selection that looks like a note is text in a new snippet, which keeps rule 7. It's
  written with `{}` in front, even if that box is ticked, so the editor never makes a note.
- A new snippet can't reuse a trigger, or be added while the file of snippets is the open message. If
  that file is new and has two different paths, the snippet is added, and saving then asks.
- The file of snippets is read at the start, and again when one is added. A mistake in it stops the
  program from starting, and names the line, counting notes. A missing file has no snippets.
- A note is a line that's only `#`, or begins with `#` and a plain space. After `#`, a tab or a
  no-break space makes it text. Above the first snippet, any line that begins with `#` is a note.
- The list of snippets neither shows notes nor searches them, and adding a snippet leaves them as
  they are.
- A message is UTF-8, keeps CR LF endings if it had only those, and gets no added final line break.
  A byte-order mark stays at the start of its file.
- If another program has changed, made or removed the message's file meanwhile, saving asks before
  it replaces that. This comes after the warning of empty blanks.
- In the questions about quitting, empty blanks and a changed file, a paste puts the focus back on
  the first button, as a typed character does.
- With nothing selected, Ctrl-C is Ctrl-Q, which asks about unsaved changes.
- If the program stops with unsaved changes and can't ask, it adds the message to unsaved.txt in the
  working folder, prints it on standard error, and leaves the message's file alone. Any edit since
  the last save counts, even one that was undone. Choosing not to save adds nothing.
- Once it's stopped, the program finishes the key in hand and drops those that are waiting. It keeps
  the text, however long that takes, and then has 5 seconds to leave the screen and print it. After
  SIGINT or SIGQUIT, it has 5 seconds for all of that.
- An entry is a line with `=== ` and the message's name as I gave it, the text with LF endings, and
  a line break. It begins on a new line. A new unsaved.txt can be read only by its owner.
- In an entry, each copy of a required blank that's yet to be filled is `‹name…›`, in place of all
  that it holds, even other blanks. No other blank is marked.
- The text is only printed if unsaved.txt can't be written, stays locked for 3 seconds, or is the
  open message or the file of snippets, by any name.
- If unsaved.txt has anything in it at the start, the status line says so until the first key. The
  program never removes an entry.

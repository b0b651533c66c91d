# Reviews

## 2027-01-07, of 0abb00b

I drove the built program through a pseudo-terminal. I tried:
- Notes with either line ending, among sections, and in selections that become snippets.
- Nested snippets, odd triggers, keys typed ahead into dialogs, and windows down to 1 by 1.
- Messages with mixed endings or control characters, reached through links, or replaced again while
  the question about that was open, and two editors adding the same trigger.
- About 480 runs of 250 random keys with odd Unicode. None panicked, and each message came back the
  same from a new snippet.
- Messages and pastes of up to 5 MB, and stopping the program while it was busy.

### Bugs

Both use examples/snippets.txt, an 80 by 24 terminal, and copies of this line as the long text:
`> An earlier message, quoted at some length, with an accent in café.`

**1. The whole unsaved message is lost if the program is stopped while it's behind with its keys.**
- Input, any one of these, and then close the terminal:
  - Type `thx`, Tab, `Ann` and three Tabs. Paste 1,500 lines (100 KB) into that blank, and hold Left
    for 20 s, at 30 keys a second.
  - The same with 15,000 lines (1 MB), and type 40 letters at 5 a second.
  - Open a message of 15,000 lines, and type `Reply` and Enter. Send 400 letters at once, as a
    stalled connection would, and wait half a second.
  - In a new message, type `Reply` and Enter, and send 600 lines (42 KB) as plain keys, as in bug 2.
- Right answer: unsaved.txt has an entry with at least the text that was on the screen. README.md
  ("Getting unsaved text back") and NOTES.md promise that when the window closes or a signal comes.
- What it did: it ended 5 s later with no unsaved.txt and the message unsaved, so even what was
  typed long before was gone. SIGTERM in the third case does the same, and prints none of the text.
  With 20 letters in place of 400, the text is kept.

**2. Text that arrives as keys takes minutes, and each key is slower than the last.**
- Input: in a new message, send 900 lines (63 KB) as plain keys with Enter between them, as a
  terminal that doesn't mark its pastes does. Then Ctrl-S.
- Right answer: it's saved in seconds. A marked paste of 5 MB takes 1 s.
- What it did: it took 141 s, and 20 s for 21 KB.

### For the owner to decide

I saw each of these. They follow the rules as written, but could hurt someone.
- **A line that looks like a note can go out in a reply.** That's so if a tab or a no-break space
  follows the `#`, and for `#Orders` below the first snippet. It's also so where two files with
  byte-order marks are joined, and the second begins with `# Orders`. Should these be notes or
  mistakes?
- **Turning just a heading into a note gives its text to the snippet above.** With
  `=== a\nHi\n\n# === old\nOld price 5`, `a` expands to `Hi\n\nOld price 5`.
- **A line of text can vanish from a snippet with no warning.** `# of items: {n}` in an older file
  is dropped with its required blank. `=== IMPORTANT ===` ends the snippet, and starts another.
- **A required blank can go out empty with no warning.** Erase the empty `date` of `ord` from
  outside, and `order 1 of ` is saved. One `{n?}` also makes every `{n}` in its snippet optional.
- **A trigger expands after any punctuation,** so `@addr` and `#ord` do. And typing one in the first
  copy of `{x} re-{x}` expands it in the second too, inside a longer word.
- **Unsaved text is lost if the window closes and unsaved.txt can't be written,** since it's only
  printed to the closed terminal. I made unsaved.txt a folder. Only its owner can write a new one,
  so this could happen in a folder that colleagues share. Should there be a second place?
- **An entry in unsaved.txt can look like two.** If m.txt has the line `=== m.txt`, as after pasting
  a whole entry back, README.md's way of getting it back misses all that's above that line.
- **Saving breaks a hard link,** so the file's other name keeps the old text. Symbolic links work.
- **Typing lags in or near a long blank:** 0.06 s a key with 100 KB in it, and 0.7 s with 1 MB.

## 2027-01-07, of 84058c0

A second review of the same code, through a pseudo-terminal and tmux. I looked where the first
didn't, and didn't try its bugs again. I tried:
- Erasing beside words that are triggers, and typing on into each dialog.
- Pastes that stall, are cut short or aren't UTF-8, and keys whose bytes arrive apart.
- A terminal that stops taking output, two signals in a row, suspending, and closing a window that
  has a shell in it.
- Read-only files and folders, a write that fails partway, a folder that's missing or renamed, odd
  file names, and an unsaved.txt with no final line break. I didn't try another user's files.
- 600 runs of up to 200 random keys in nested sections, while the window changed size. None
  panicked. Moving all of the message and making it a snippet kept its text, and undoing everything
  gave back the file that was opened.
- A 1 MB line, a 1 MB new snippet, 10,000 snippets in the list, 10,000 choices and 5,000 blanks. The
  slowest was the 1 MB line, at about 0.25 s a key.

### Bugs

All use examples/snippets.txt and an 80 by 24 terminal.

**1. The unsaved message is lost if a signal comes while the terminal isn't taking output.** Unlike
the first review's bug 1, this needs no long text and no waiting keys.
- Input: either of these, then send SIGTERM, wait 7 s, and let the terminal read again.
  - In a new message, type `hello`. Pause the terminal's output, by `tcflow(fd, TCOOFF)`. SIGHUP
    does the same here.
  - Open a message of 1,000 different lines (65 KB), and type `hello`. Stop reading the terminal, as
    a frozen window or a stalled connection does, and press Page Down 10 times.
- Right answer: unsaved.txt has an entry with the message. README.md ("Getting unsaved text back")
  and NOTES.md promise that when a signal stops the program.
- What it did: it wrote no unsaved.txt, saved nothing and printed none of the text. In the first
  case it said `stopped: the grace period after a signal ran out`. The text is kept if output
  resumes after 2 s, or if the stalled terminal is closed with no signal before that.

**2. A word that was pasted, or was in the file, expands after something beside it is erased.**
- Input: in a new message, paste `Sorry for the delay.`, press Backspace to take off the full stop,
  type ` today.`, and press Ctrl-S.
- Right answer: `Sorry for the delay today.` NOTES.md says "Only a trigger that has just been typed
  or corrected expands, and not a pasted one or a default", and no letter of `delay` was touched.
  Pasting it without the full stop and typing the same does give that.
- What it did: it saved this, with no warning: `Sorry for the Today. is running late, and we're
  sorry. We now expect today. by Friday.`
- It's the same if what's erased lies after the cursor. Open `Sorry for the delay\n\nBye`, and press
  End, Delete and Space or Enter. It also happens after deleting a selection that follows the word,
  and to a word in a default or in a snippet's own text.

**3. An entry in unsaved.txt can have CR LF endings.** This is slight, and loses nothing.
- Input: open `a\r\nb\n`, type `x`, and close the terminal.
- Right answer: `=== m.txt\nxa\nb\n\n`, since NOTES.md says that an entry has "the text with LF
  endings". A file with only CR LF endings does give that.
- What it did: it wrote `=== m.txt\nxa\r\nb\n\n`.

### For the owner to decide

I saw each of these. They follow the rules as written, but could hurt someone.
- **Typing on after a stray Ctrl-Q or Ctrl-C can discard the whole message.** Type `thx`, Tab, `Ann`
  and Ctrl-C, and carry on with Tab and `by phone`. The Tab moves to Discard, the letters are
  ignored, and the space presses it. The program ends, with nothing saved and nothing in
  unsaved.txt. Should Space press a button, and should Discard keep the text?
- **The warning of empty blanks can be passed in the same way.** Type `thx`, Tab and Ctrl-S, and
  then `Ann`, Tab and `by phone`. The space presses "Save anyway", and the file begins `Dear ,`.
- **A save that's refused has no other way out.** With a read-only message or a mistyped folder,
  nothing is said until Ctrl-S, and the text can't be saved under another name. Closing the window
  keeps it in unsaved.txt, but the screen doesn't say so.
- **On a slow connection, an arrow key can type text.** With 0.4 s after its first byte, Left typed
  `[D`. With that pause after its second byte, it typed `D`.

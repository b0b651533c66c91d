# Reviews

## 2027-01-07, of 0abb00b

I drove the built program through a pseudo-terminal. I tried:
- Notes with either line ending, among sections, and in selections that become snippets.
- Nested snippets, odd triggers, keys typed ahead into dialogs, and windows down to 1 by 1.
- Messages with mixed endings or control characters, reached through links, or replaced again while
  the question about that was open, and two editors adding the same trigger.
- About 480 runs of 250 random keys with odd Unicode. None panicked, and each message came back the
  same from a new snippet.
- Messages and pastes of up to 5 MB, and stopping the program while it was busy.

### Bugs

Both use examples/snippets.txt, an 80 by 24 terminal, and copies of this line as the long text:
`> An earlier message, quoted at some length, with an accent in café.`

**1. The whole unsaved message is lost if the program is stopped while it's behind with its keys.**
- Input, any one of these, and then close the terminal:
  - Type `thx`, Tab, `Ann` and three Tabs. Paste 1,500 lines (100 KB) into that blank, and hold Left
    for 20 s, at 30 keys a second.
  - The same with 15,000 lines (1 MB), and type 40 letters at 5 a second.
  - Open a message of 15,000 lines, and type `Reply` and Enter. Send 400 letters at once, as a
    stalled connection would, and wait half a second.
  - In a new message, type `Reply` and Enter, and send 600 lines (42 KB) as plain keys, as in bug 2.
- Right answer: unsaved.txt has an entry with at least the text that was on the screen. README.md
  ("Getting unsaved text back") and NOTES.md promise that when the window closes or a signal comes.
- What it did: it ended 5 s later with no unsaved.txt and the message unsaved, so even what was
  typed long before was gone. SIGTERM in the third case does the same, and prints none of the text.
  With 20 letters in place of 400, the text is kept.

**2. Text that arrives as keys takes minutes, and each key is slower than the last.**
- Input: in a new message, send 900 lines (63 KB) as plain keys with Enter between them, as a
  terminal that doesn't mark its pastes does. Then Ctrl-S.
- Right answer: it's saved in seconds. A marked paste of 5 MB takes 1 s.
- What it did: it took 141 s, and 20 s for 21 KB.

### For the owner to decide

I saw each of these. They follow the rules as written, but could hurt someone.
- **A line that looks like a note can go out in a reply.** That's so if a tab or a no-break space
  follows the `#`, and for `#Orders` below the first snippet. It's also so where two files with
  byte-order marks are joined, and the second begins with `# Orders`. Should these be notes or
  mistakes?
- **Turning just a heading into a note gives its text to the snippet above.** With
  `=== a\nHi\n\n# === old\nOld price 5`, `a` expands to `Hi\n\nOld price 5`.
- **A line of text can vanish from a snippet with no warning.** `# of items: {n}` in an older file
  is dropped with its required blank. `=== IMPORTANT ===` ends the snippet, and starts another.
- **A required blank can go out empty with no warning.** Erase the empty `date` of `ord` from
  outside, and `order 1 of ` is saved. One `{n?}` also makes every `{n}` in its snippet optional.
- **A trigger expands after any punctuation,** so `@addr` and `#ord` do. And typing one in the first
  copy of `{x} re-{x}` expands it in the second too, inside a longer word.
- **Unsaved text is lost if the window closes and unsaved.txt can't be written,** since it's only
  printed to the closed terminal. I made unsaved.txt a folder. Only its owner can write a new one,
  so this could happen in a folder that colleagues share. Should there be a second place?
- **An entry in unsaved.txt can look like two.** If m.txt has the line `=== m.txt`, as after pasting
  a whole entry back, README.md's way of getting it back misses all that's above that line.
- **Saving breaks a hard link,** so the file's other name keeps the old text. Symbolic links work.
- **Typing lags in or near a long blank:** 0.06 s a key with 100 KB in it, and 0.7 s with 1 MB.

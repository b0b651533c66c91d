# Notes

## Open questions about the spec
- **When does a trigger expand?** It can't be at its last letter, since a longer word may be on its
  way. It expands at the Tab, Space or Enter that ends it.
- **Which blanks are required?** All of them, unless the snippet marks one as optional, so that a
  forgotten mark causes a needless warning and not a missing name.
- **Does the warning stop a save?** No. It asks, and the user may save anyway.

## Rules that must always hold
1. Linked blanks agree after every keystroke and every undo.
2. Finishing an inner snippet takes me to the next blank of the outer one.
3. A trigger inside a longer word never expands.
4. Nothing is saved with a required blank empty until I've been warned.
5. Undo puts back exactly what was there.
6. The saved message is the text that I see, with no marks of its blanks.
7. Any selection can become a snippet that gives that text back, and adding one harms no other.

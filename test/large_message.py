#!/usr/bin/env python3
# Fills in a snippet at the top of a 1 MB message, with 10,000 snippets and 100,000 notes loaded,
# moves all of the message, and checks the file.
from window import Window, long_thread

notes = "# Ask before changing {this, or its {#end}.\n" * 5
snippets = "".join(
    f"=== s{number} Number {number}\n{notes}Dear {{name}}, re {{name:upper}} {number}.\n{notes}\n"
    for number in range(10_000)
)

name = "ann" + " lee" * 25
with Window(long_thread, snippets) as window:
    window.timed_press("\r\x1b[As9999\t", "name…")
    window.timed_press("\x01\x18", "Copied.")
    window.timed_press("\x16\x1b[1;5H\t", "Filling in name")
    window.timed_press(f"{name}\t\x13", "Saved.")
    window.quit()
    assert window.file("m.txt") == f"Dear {name}, re {name.upper()} 9999.\n{long_thread}"

#!/usr/bin/env python3
# Sends 42 KB as plain keys, as a terminal that doesn't mark its pastes does, and times the save.
from window import Window, long_line

text = long_line * 600
with Window() as window:
    seconds = window.press(text.replace("\n", "\r") + "addr\t\x13", "Saved.")
    assert window.file("m.txt") == text + "12 Harbour Road, Eastwick"
    assert seconds < 10, f"it took {seconds:.1f} s"

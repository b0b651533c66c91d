#!/usr/bin/env python3
# Sends 42 KB as plain keys, as a terminal that doesn't mark its pastes does, and times the save.
# Whatever the text is like and wherever it goes, that takes a few seconds at most.
from window import Window, long_line, long_thread

lines = long_line * 600
address = "12 Harbour Road, Eastwick"
sections = "=== note\n{#if note}Note: {#end}{note?:upper}"

# What's sent, and what it becomes.
texts = {
    "lines": (lines + "addr\t", lines + address),
    "one line": ("word " * 8_400, "word " * 8_400),
    "one word": ("é" * 21_000, "é" * 21_000),
    "triggers": (f"addr\n{long_line * 10}" * 60, f"{address}\n{long_line * 10}" * 60),
    "tabs": (f"\t{long_line * 3}" * 200, lines),
}

# The message's file, the snippets, the keys that go there, and the message with that text in it.
places = {
    "a new message": (None, None, "", lambda text: text),
    "the top of 1 MB": (f"\n{long_thread}", None, "", lambda text: f"{text}\n{long_thread}"),
    "a section's blank": (None, sections, "note\t", lambda text: f"Note: {text.upper()}"),
}

slow = []
for place, (message, snippets, opening, expected) in places.items():
    for kind, (keys, text) in texts.items():
        if opening and kind == "tabs":
            continue  # The first would leave the blank.
        with Window(message, snippets and f"{snippets}\n=== addr\n{address}") as window:
            seconds = window.press(opening + keys.replace("\n", "\r") + "\x13", "Saved.")
            print(f"{kind} in {place}: {seconds:.3f} s")
            assert window.file("m.txt") == expected(text)
            slow += [f"{kind} in {place}"] if seconds >= 10 else []

assert not slow, f"these took 10 s or more: {slow}"

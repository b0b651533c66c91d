#!/usr/bin/env python3
# Opens a snippet with 10,000 sections, half of them nested, and 1 MB of wording. It turns them all
# back and forth, moves them, and checks the file.
from window import Window

count = 5_000
terms = "A line of the terms, at some length, with an accent in café.\n" * 17_000
snippets = "=== big\n{how=post|fax}\n{#if how=post}\nStamps: {stamps}\n" + terms + "{#end}\n"
snippets += "{#if how=fax}\nyes\n{#else}\nno\n{#end}\n" * count
snippets += "{#if how}\nin\n" * count + "{#end}\n" * count + "Bye"

ending = "in\n" * count + "Bye"
with Window(snippets=snippets) as window:
    window.timed_press("big\t", "stamps…")
    window.timed_press("\x1b[B" * 21 + "\x13", "Saved.")
    assert window.file("m.txt") == "fax\n" + "yes\n" * count + ending

    window.timed_press("\x01\x18", "Copied.")
    window.timed_press("By \x16\x1b[1;5H\t\x1b[A\t" + "2" * 20 + "\x13", "Saved.")
    assert window.file("m.txt") == f"By post\nStamps: {'2' * 20}\n{terms}" + "no\n" * count + ending
    window.quit()

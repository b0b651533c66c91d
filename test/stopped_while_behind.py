#!/usr/bin/env python3
# Stops the program while keys are waiting, and while its output is paused, and checks unsaved.txt.
import itertools, re, time
from window import Window, long_thread

# A fast machine gets through 400 letters in time.
for stop, sent in itertools.product([Window.close, Window.terminate], [400, 4000]):
    with Window(long_thread) as window:
        window.press("Reply\r", "Reply")
        window.watch(0.5)
        window.press("a" * sent)
        window.watch(0.5)
        longest_row = max(map(len, re.findall("(?<=│ )a*".encode(), window.output)))
        stop(window)
        window.wait_for_end()
        entry = window.file("unsaved.txt")
        assert entry, f"nothing was kept after {stop.__name__}, with {sent} keys sent"
        count = len(re.match("=== m.txt\nReply\n(a*)", entry)[1])
        assert longest_row <= count <= sent
        assert entry == f"=== m.txt\nReply\n{'a' * count}{long_thread}\n"
        assert window.file("m.txt") == long_thread

for stop in [Window.terminate, Window.hang_up]:
    with Window() as window:
        window.press("hello", "hello")
        window.pause_output()
        stop(window)
        time.sleep(7)
        assert window.file("unsaved.txt") == "=== m.txt\nhello\n", "nothing was kept while paused"
        window.resume_output()
        window.wait_for_end()
        assert window.file("unsaved.txt") == "=== m.txt\nhello\n" and window.file("m.txt") is None

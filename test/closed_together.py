#!/usr/bin/env python3
# Closes several real terminals at once, each on a 1 MB message, and checks unsaved.txt.
import os, time
from window import Window, long_thread

names = [f"reply{number}.txt" for number in range(6)]
windows = []
for name in names:
    window = Window(
        long_thread, "=== hi\nDear {name},", name=name, folder=".", ignores_hangup=name == names[0]
    )
    window.timed_press("\r\x1b[Ahi\t", "name…")
    windows.append(window)

started = time.monotonic()
for window in windows:
    window.close()
for window in windows:
    window.wait_for_end()
print(f"{len(names)} windows closed: {time.monotonic() - started:.3f} s")

assert os.stat("unsaved.txt").st_mode & 0o777 == 0o600
entries = sorted(windows[0].file("unsaved.txt").split("=== "))
assert entries == [""] + [f"{name}\nDear ‹name…›,\n{long_thread}\n" for name in names]
for name, window in zip(names, windows):
    assert window.file(name) == long_thread

#!/usr/bin/env python3
# Fills in a snippet at the top of a 1 MB message, with 10,000 snippets and 100,000 notes loaded,
# moves all of the message, and checks the file.
import fcntl, os, pty, select, struct, termios, time

thread = "> An earlier message, quoted at some length, with an accent in café.\n" * 15_000
notes = "# Ask before changing {this, or its {#end}.\n" * 5
with open("reply.txt", "w", encoding="utf-8") as file:
    file.write(thread)
with open("mine.txt", "w") as file:
    for number in range(10_000):
        file.write(f"=== s{number} Number {number}\n{notes}")
        file.write(f"Dear {{name}}, re {{name:upper}} {number}.\n{notes}\n")

pid, terminal = pty.fork()
if pid == 0:
    fcntl.ioctl(0, termios.TIOCSWINSZ, struct.pack("HHHH", 24, 80, 0, 0))
    os.execv(os.environ["PROGRAM"], ["reply", "reply.txt", "--snippets", "mine.txt"])


def press(keys, expected):
    started, output = time.monotonic(), b""
    os.write(terminal, keys.encode())
    while expected.encode() not in output:
        assert select.select([terminal], [], [], 30)[0], f"it didn't show {expected}"
        output += os.read(terminal, 1 << 16)
    print(f"{len(keys)} keys, until {expected}: {time.monotonic() - started:.3f} s")


press("", "reply.txt")
press("\r\x1b[As9999\t", "name…")
press("\x01\x18", "Copied.")
press("\x16\x1b[1;5H\t", "Filling in name")
press("ann" + " lee" * 25 + "\t\x13", "Saved.")
os.write(terminal, b"\x11")
try:
    while os.read(terminal, 1 << 16):
        pass
except OSError:
    pass  # The terminal has closed.

assert os.waitpid(pid, 0)[1] == 0
name = "ann" + " lee" * 25
with open("reply.txt", encoding="utf-8") as file:
    assert file.read() == f"Dear {name}, re {name.upper()} 9999.\n{thread}"

#!/usr/bin/env python3
# Opens a snippet with 10,000 sections, half of them nested, and 1 MB of wording. It turns them all
# back and forth, moves them, and checks the file.
import fcntl, os, pty, select, struct, termios, time

count = 5_000
terms = "A line of the terms, at some length, with an accent in café.\n" * 17_000
with open("snippets.txt", "w", encoding="utf-8") as file:
    file.write("=== big\n{how=post|fax}\n{#if how=post}\nStamps: {stamps}\n" + terms + "{#end}\n")
    file.write("{#if how=fax}\nyes\n{#else}\nno\n{#end}\n" * count)
    file.write("{#if how}\nin\n" * count + "{#end}\n" * count + "Bye")

pid, terminal = pty.fork()
if pid == 0:
    fcntl.ioctl(0, termios.TIOCSWINSZ, struct.pack("HHHH", 24, 80, 0, 0))
    os.execv(os.environ["PROGRAM"], ["reply", "sections.txt"])


def press(keys, expected):
    started, output = time.monotonic(), b""
    os.write(terminal, keys.encode())
    while expected.encode() not in output:
        assert select.select([terminal], [], [], 30)[0], f"it didn't show {expected}"
        output += os.read(terminal, 1 << 16)
    print(f"{len(keys)} keys, until {expected}: {time.monotonic() - started:.3f} s")


def saved():
    with open("sections.txt", encoding="utf-8") as file:
        return file.read()


ending = "in\n" * count + "Bye"
press("", "sections.txt")
press("big\t", "stamps…")
press("\x1b[B" * 21 + "\x13", "Saved.")
assert saved() == "fax\n" + "yes\n" * count + ending

press("\x01\x18", "Copied.")
press("By \x16\x1b[1;5H\t\x1b[A\t" + "2" * 20 + "\x13", "Saved.")
assert saved() == f"By post\nStamps: {'2' * 20}\n{terms}" + "no\n" * count + ending

os.write(terminal, b"\x11")
try:
    while os.read(terminal, 1 << 16):
        pass
except OSError:
    pass  # The terminal has closed.

assert os.waitpid(pid, 0)[1] == 0

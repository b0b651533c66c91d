#!/usr/bin/env python3
# Closes several real terminals at once, each on a 1 MB message, and checks unsaved.txt.
import fcntl, os, pty, select, signal, struct, termios, time

thread = "> An earlier message, quoted at some length, with an accent in café.\n" * 15_000
with open("snippets.txt", "w") as file:
    file.write("=== hi\nDear {name},")


def wait_for(terminal, expected):
    output = b""
    while expected.encode() not in output:
        assert select.select([terminal], [], [], 30)[0], f"it didn't show {expected}"
        output += os.read(terminal, 1 << 16)


def open_window(name, ignores_hangup):
    with open(name, "w", encoding="utf-8") as file:
        file.write(thread)
    pid, terminal = pty.fork()
    if pid == 0:
        fcntl.ioctl(0, termios.TIOCSWINSZ, struct.pack("HHHH", 24, 80, 0, 0))
        if ignores_hangup:
            signal.signal(signal.SIGHUP, signal.SIG_IGN)
        os.execv(os.environ["PROGRAM"], ["reply", name])
    os.set_inheritable(terminal, False)
    wait_for(terminal, name)
    os.write(terminal, b"\r\x1b[Ahi\t")
    wait_for(terminal, "name…")
    return pid, terminal


names = [f"reply{number}.txt" for number in range(6)]
windows = [open_window(name, ignores_hangup=name == names[0]) for name in names]
started = time.monotonic()
for _, terminal in windows:
    os.close(terminal)
for pid, _ in windows:
    os.waitpid(pid, 0)
print(f"{len(names)} windows closed: {time.monotonic() - started:.3f} s")

assert os.stat("unsaved.txt").st_mode & 0o777 == 0o600
with open("unsaved.txt", encoding="utf-8") as file:
    entries = sorted(file.read().split("=== "))
assert entries == [""] + [f"{name}\nDear ‹name…›,\n{thread}\n" for name in names]
for name in names:
    with open(name, encoding="utf-8") as file:
        assert file.read() == thread

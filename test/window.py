# Runs the built program on a terminal of 80 by 24, in a folder of its own, for the scripts here.
import fcntl, os, pty, select, signal, struct, subprocess, tempfile, termios, time

long_line = "> An earlier message, quoted at some length, with an accent in café.\n"
samples = os.path.join(os.path.dirname(os.path.abspath(__file__)), "../examples/snippets.txt")


class Window:
    def __init__(self, message=None, snippets=None):
        self.folder = tempfile.mkdtemp(dir=".")
        for name, text in [("m.txt", message), ("snippets.txt", snippets)]:
            if text is not None:
                with open(f"{self.folder}/{name}", "w", encoding="utf-8") as file:
                    file.write(text)
        self.terminal, self.device = pty.openpty()
        fcntl.ioctl(self.device, termios.TIOCSWINSZ, struct.pack("HHHH", 24, 80, 0, 0))
        os.set_blocking(self.terminal, False)
        self.output = b""
        self.program = subprocess.Popen(
            [os.environ["PROGRAM"], "m.txt", "--snippets", "snippets.txt" if snippets else samples],
            cwd=self.folder,
            preexec_fn=lambda: os.login_tty(self.device),
        )
        self.press("", "m.txt")

    def __enter__(self):
        return self

    def __exit__(self, *_):
        self.program.kill()
        self.program.wait()

    # Sends the keys as fast as they're taken. Returns the seconds until `expected` is drawn.
    def press(self, keys, expected=""):
        started, unsent, seen = time.monotonic(), keys.encode(), len(self.output)
        while unsent or expected.encode() not in self.output[seen:]:
            assert time.monotonic() - started < 40, f"it didn't show {expected}"
            if select.select([self.terminal], [self.terminal] if unsent else [], [], 1)[1]:
                unsent = unsent[os.write(self.terminal, unsent) :]
            self.watch(0)
        return time.monotonic() - started

    def watch(self, seconds):
        time.sleep(seconds)
        while self.terminal is not None and select.select([self.terminal], [], [], 0)[0]:
            self.output += os.read(self.terminal, 1 << 16)

    def pause_output(self):
        termios.tcflow(self.device, termios.TCOOFF)

    def resume_output(self):
        termios.tcflow(self.device, termios.TCOON)

    def close(self):
        os.close(self.terminal)
        self.terminal = None

    def terminate(self):
        self.program.send_signal(signal.SIGTERM)

    def hang_up(self):
        self.program.send_signal(signal.SIGHUP)

    # Gives up if the program ends without one, or is stuck.
    def wait_for_entry(self, takes_output):
        started = time.monotonic()
        while not self.file("unsaved.txt") and self.program.poll() is None:
            if time.monotonic() - started > 20:
                return self.program.kill()
            self.watch(0.01) if takes_output else time.sleep(0.01)

    def wait_for_end(self):
        started = time.monotonic()
        while self.program.poll() is None:
            assert time.monotonic() - started < 40, "it didn't end"
            self.watch(0.01)

    def file(self, name):
        if not os.path.exists(f"{self.folder}/{name}"):
            return None
        with open(f"{self.folder}/{name}", encoding="utf-8", newline="") as file:
            return file.read()

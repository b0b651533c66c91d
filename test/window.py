# Runs the built program on a terminal of 80 by 24, by default in a folder of its own.
import fcntl, os, pty, select, signal, struct, subprocess, tempfile, termios, time

long_line = "> An earlier message, quoted at some length, with an accent in café.\n"
long_thread = long_line * 15_000  # This is about 1 MB.
samples = os.path.join(os.path.dirname(os.path.abspath(__file__)), "../examples/snippets.txt")


class Window:
    # `message` is what the message's file holds, if there is one. `snippets` goes in snippets.txt,
    # and without it the program is given the samples.
    def __init__(
        self, message=None, snippets=None, name="m.txt", folder=None, ignores_hangup=False
    ):
        self.folder = folder or tempfile.mkdtemp(dir=".")
        for file_name, text in [(name, message), ("snippets.txt", snippets)]:
            if text is not None:
                with open(f"{self.folder}/{file_name}", "w", encoding="utf-8") as file:
                    file.write(text)
        self.terminal, self.device = pty.openpty()
        fcntl.ioctl(self.device, termios.TIOCSWINSZ, struct.pack("HHHH", 24, 80, 0, 0))
        os.set_blocking(self.terminal, False)
        self.output = b""

        def prepare():
            os.login_tty(self.device)
            if ignores_hangup:
                signal.signal(signal.SIGHUP, signal.SIG_IGN)

        options = [] if snippets else ["--snippets", samples]
        self.program = subprocess.Popen(
            [os.environ["PROGRAM"], name, *options], cwd=self.folder, preexec_fn=prepare
        )
        assert self.press("", name) < 30, "it was slow to start"

    def __enter__(self):
        return self

    def __exit__(self, *_):
        self.program.kill()
        self.program.wait()

    # Sends the keys as fast as they're taken. Returns the seconds until `expected` is drawn.
    def press(self, keys, expected=""):
        started, unsent, seen = time.monotonic(), keys.encode(), len(self.output)
        while unsent or expected.encode() not in self.output[seen:]:
            assert time.monotonic() - started < 40, f"it didn't show {expected}"
            if select.select([self.terminal], [self.terminal] if unsent else [], [], 1)[1]:
                unsent = unsent[os.write(self.terminal, unsent) :]
            self.watch(0)
        return time.monotonic() - started

    def timed_press(self, keys, expected):
        seconds = self.press(keys, expected)
        print(f"{len(keys)} keys, until {expected}: {seconds:.3f} s")
        assert seconds < 30, f"it was slow to show {expected}"

    def quit(self):
        self.press("\x11")
        self.wait_for_end()
        assert self.program.returncode == 0

    def watch(self, seconds):
        time.sleep(seconds)
        while self.terminal is not None and select.select([self.terminal], [], [], 0)[0]:
            self.output += os.read(self.terminal, 1 << 16)

    def pause_output(self):
        termios.tcflow(self.device, termios.TCOOFF)

    def resume_output(self):
        termios.tcflow(self.device, termios.TCOON)

    def close(self):
        os.close(self.terminal)
        self.terminal = None

    def terminate(self):
        self.program.send_signal(signal.SIGTERM)

    def hang_up(self):
        self.program.send_signal(signal.SIGHUP)

    # Gives up if the program ends without one, or is stuck.
    def wait_for_entry(self, takes_output):
        started = time.monotonic()
        while not self.file("unsaved.txt") and self.program.poll() is None:
            if time.monotonic() - started > 20:
                return self.program.kill()
            self.watch(0.01) if takes_output else time.sleep(0.01)

    def wait_for_end(self):
        started = time.monotonic()
        while self.program.poll() is None:
            assert time.monotonic() - started < 40, "it didn't end"
            self.watch(0.01)

    def file(self, name):
        if not os.path.exists(f"{self.folder}/{name}"):
            return None
        with open(f"{self.folder}/{name}", encoding="utf-8", newline="") as file:
            return file.read()

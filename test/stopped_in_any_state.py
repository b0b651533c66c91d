#!/usr/bin/env python3
# Whatever the program is doing, whatever the terminal does, and however it's stopped, it adds one
# entry with every numbered word that the screen has shown, and ends.
import concurrent.futures, itertools, re, signal, time
from window import Window, long_line

thread = "".join(f"{number} {long_line}" for number in range(4_000))

# Each of these is sent at once. Most would keep the program busy for much longer than it's given.
work = {
    "nothing": "",
    "words": "".join(f"w{number}. " for number in range(1, 600)),
    "erasing": "xy\x7f\x7f" * 1000,
    "moving": "\x1b[6~\x1b[5~" * 500,
    "undoing": "x" + "\x1a\x19" * 2000,
    "a question": "\x11" + "\t" * 4000,
    "a search": "\x0f" + "x\x7f" * 2000,
    "half a paste": "\x1b[200~w1. ",
}


def keep_reading(window):
    window.watch(0.1)


def stop_reading(window):
    time.sleep(0.5)


def pause(window):
    window.watch(0.1)
    window.pause_output()


# This is what service managers send.
def terminate_and_continue(window):
    window.terminate()
    window.program.send_signal(signal.SIGCONT)


def user_signal(window):
    window.program.send_signal(signal.SIGUSR1)


stops = [Window.close, Window.terminate, terminate_and_continue, user_signal]


def loses_text(window):
    entry = window.file("unsaved.txt") or ""
    shown = re.findall(r"w\d+\. ", window.output.decode(errors="replace"))
    return not (
        entry.startswith("=== m.txt\nw0. ")
        and entry.count("===") == 1
        and entry.endswith(f"{thread}\n")
        and all(word in entry for word in set(shown))
        and window.file("m.txt") == thread
    )


def try_case(doing, terminal, stop):
    with Window(thread) as window:
        window.press("w0. ", "w0. ")
        window.press(work[doing])
        terminal(window)
        stop(window)

        # The text has to be kept before the terminal takes any more.
        window.wait_for_entry(takes_output=terminal is keep_reading)
        if window.terminal is not None:
            window.resume_output()
        window.wait_for_end()
        return [f"{doing}, {terminal.__name__}, {stop.__name__}"] if loses_text(window) else []


# One key takes over five seconds. Freezing the program makes that so on any machine.
def try_slow_key():
    with Window(thread) as window:
        window.press("w0. thx\tAnn\t\tw1. ", "w1. ")
        window.press(f"\x1b[200~{long_line * 8_000}\x1b[201~")
        window.watch(0.1)
        window.terminate()
        time.sleep(0.05)
        window.program.send_signal(signal.SIGSTOP)
        time.sleep(6)
        window.program.send_signal(signal.SIGCONT)
        window.wait_for_end()
        return ["a slow key"] if loses_text(window) else []


# It doesn't wait long for a terminal that never takes output again, even after Discard.
def try_dead_terminal(is_discarded):
    with Window() as window:
        window.press("hello", "hello")
        if is_discarded:
            window.press("\x11\t", "Discard")
        window.watch(1)
        window.pause_output()
        if is_discarded:
            window.press("\r")
            time.sleep(2)
        window.terminate()
        assert window.program.wait(20) == -signal.SIGTERM
        assert window.file("unsaved.txt") == (None if is_discarded else "=== m.txt\nhello\n")
        return []


# Nor does it wait long to print a message that's more than a frozen terminal has room for.
def try_frozen_terminal():
    with Window(thread) as window:
        window.press("w0. ", "w0. ")
        window.terminate()
        assert window.program.wait(20) == -signal.SIGTERM
        return ["a frozen terminal"] if loses_text(window) else []


cases = itertools.product(work, [keep_reading, stop_reading, pause], stops)
with concurrent.futures.ProcessPoolExecutor(8) as pool:
    runs = [pool.submit(try_slow_key), pool.submit(try_frozen_terminal)]
    runs += [pool.submit(try_dead_terminal, is_discarded) for is_discarded in [False, True]]
    runs += [pool.submit(try_case, *case) for case in cases]
    losses = [loss for run in runs for loss in run.result()]

assert not losses, f"text was lost in {len(losses)} cases: {losses}"

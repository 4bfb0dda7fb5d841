"""What the scripts share: starting the built program, $PROGRAM, on a terminal, and watching it."""
import fcntl
import os
import pty
import re
import signal
import struct
import termios
import time


def resize(terminal, columns):
    fcntl.ioctl(terminal, termios.TIOCSWINSZ, struct.pack("HHHH", 50, columns, 0, 0))


def start(script, *options, prepare=lambda: None):
    """Starts the program on a terminal of 200 by 50, with a shell script as its console."""
    pid, terminal = pty.fork()
    if pid == 0:
        resize(0, 200)
        signal.signal(signal.SIGXFSZ, signal.SIG_DFL)  # Python ignores it, and a shell doesn't.
        prepare()
        os.execv(os.environ["PROGRAM"], ["gauges", *options, "sh", "-c", script])
    return pid, terminal


def read_until(terminal, *patterns):
    output = b""
    while not all(re.search(pattern, output) for pattern in patterns):
        output += os.read(terminal, 65536)
    return output


def exit_code(pid):
    """It's the signal's number, negated, if one ended the program."""
    return os.waitstatus_to_exitcode(os.waitpid(pid, 0)[1])


def finish(pid, terminal):
    """Returns the exit code and the rest of the output."""
    parts = []
    try:
        while part := os.read(terminal, 65536):
            parts.append(part)
    except OSError:  # Linux reports the end of a terminal's output as an error.
        pass
    os.close(terminal)
    return exit_code(pid), b"".join(parts)


def try_cases(*cases):
    """Prints how long each takes. A script that hangs is ended after 50 seconds."""
    signal.alarm(50)
    for case in cases:
        began = time.monotonic()
        case()
        print(f"{case.__name__}: {time.monotonic() - began:.1f}s", flush=True)

#!/usr/bin/env python3
"""Presses a key at a real terminal, and counts the signals that the recorded job gets."""
import os
import pty
import signal
import sys
import time

KEYS = {signal.SIGINT: b"\x03", signal.SIGQUIT: b"\x1c"}
RECORD = '"$PROGRAM" record --data data --traces traces'

# Notes each request to stop, and who sent it, until SIGTERM comes. The recorder passes signals on
# in order, so none can come after that one.
JOB = """
import os, signal
stops = {signal.SIGINT, signal.SIGQUIT, signal.SIGTERM}
signal.pthread_sigmask(signal.SIG_BLOCK, stops)
with open("got", "w", buffering=1) as got:
    print(os.getppid(), file=open("recorder", "w"), flush=True)
    while (info := signal.sigtimedwait(stops, 20)) and info.si_signo != signal.SIGTERM:
        print(info.si_signo, file=got)
    print("end", file=got)
"""


def lines_of(name, until):
    deadline = time.monotonic() + 20
    while time.monotonic() < deadline:
        text = open(name).read() if os.path.exists(name) else ""
        if text.endswith("\n") and until in text:
            return text.split()
        time.sleep(0.005)
    sys.exit(f"{case}: gave up waiting for {until!r} in {name}")


def check(number, line):
    """Types this line at a shell, and presses the key for this signal."""
    global case
    case = f"{number.name} for {line}"
    for name in ["got", "recorder"]:
        if os.path.exists(name):
            os.remove(name)

    shell, terminal = pty.fork()
    if shell == 0:
        for each in KEYS:
            signal.signal(each, signal.SIG_DFL)
        os.execvp("sh", ["sh", "-i"])

    try:
        os.write(terminal, f"ulimit -c 0; {line}\n".encode())
        recorder = int(lines_of("recorder", "\n")[0])
        os.write(terminal, KEYS[number])
        lines_of("got", "\n")
        time.sleep(0.1)
        os.kill(recorder, signal.SIGTERM)
        got = lines_of("got", "end")[:-1]
        lines_of(f"traces/run-{next(run_numbers)}.jsonl", '{"end"')
    finally:
        os.close(terminal)
        os.waitpid(shell, 0)

    if got != [str(int(number))]:
        sys.exit(f"{case}: the job got {len(got)} signals")


os.mkdir("data")
with open("job.py", "w") as file:
    file.write(JOB)
run_numbers = iter(range(1, 1000))

check(signal.SIGINT, f"{RECORD} python3 job.py </dev/null 2>log")

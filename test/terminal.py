#!/usr/bin/env python3
"""Presses a key at a real terminal, and counts the signals that the recorded job gets."""
import itertools
import os
import pty
import signal
import sys
import time

KEYS = {signal.SIGINT: b"\x03", signal.SIGQUIT: b"\x1c"}
RECORD = '"$PROGRAM" record --data data --traces traces'

# Notes each request to stop, and who sent it, until SIGTERM comes. The recorder passes signals on
# in order, so none can come after that one.
JOB = """
import os, signal
stops = {signal.SIGINT, signal.SIGQUIT, signal.SIGTERM}
signal.pthread_sigmask(signal.SIG_BLOCK, stops)
with open("got", "w", buffering=1) as got:
    print(os.getppid(), file=open("recorder", "w"), flush=True)
    while (info := signal.sigtimedwait(stops, 20)) and info.si_signo != signal.SIGTERM:
        print(info.si_signo, file=got)
    print("end", file=got)
"""


# Dies at the key press, as a script may, so that the shell takes the terminal back.
WRAPPER = """
import signal, subprocess, sys
signal.signal(signal.SIGINT, signal.SIG_DFL)
subprocess.run(sys.argv[1:])
"""


def wait_for(what, has_happened):
    deadline = time.monotonic() + 20
    while not has_happened():
        if time.monotonic() > deadline:
            sys.exit(f"{case}: gave up waiting for {what}")
        time.sleep(0.005)


def lines_of(name, until):
    def text():
        return open(name).read() if os.path.exists(name) else ""

    wait_for(f"{until!r} in {name}", lambda: until in text() and text().endswith("\n"))
    return text().split()


def check(number, line, by_key=True):
    """Types this line at a shell, and then presses this signal's key, or sends it to the recorder."""
    global case
    case = f"{number.name} for {line}"
    for name in ["got", "recorder"]:
        if os.path.exists(name):
            os.remove(name)

    shell, terminal = pty.fork()
    if shell == 0:
        for each in KEYS:
            signal.signal(each, signal.SIG_DFL)
        os.execvp("sh", ["sh", "-i"])

    try:
        os.write(terminal, f"ulimit -c 0; {line}\n".encode())
        recorder = int(lines_of("recorder", "\n")[0])
        if by_key:
            wait_for("the foreground", lambda: os.tcgetpgrp(terminal) == os.getpgid(recorder))
            os.write(terminal, KEYS[number])
        else:
            os.kill(recorder, number)
        lines_of("got", "\n")
        time.sleep(0.1)
        os.kill(recorder, signal.SIGTERM)
        got = lines_of("got", "end")[:-1]
        lines_of(f"traces/run-{next(run_numbers)}.jsonl", '{"end"')
    finally:
        os.close(terminal)
        os.waitpid(shell, 0)

    if got != [str(int(number))]:
        sys.exit(f"{case}: the job got {len(got)} signals")


os.mkdir("data")
for name, text in [("job.py", JOB), ("wrapper.py", WRAPPER)]:
    with open(name, "w") as file:
        file.write(text)
run_numbers = itertools.count(1)

job = f"{RECORD} python3 job.py"
quiet = "</dev/null >out 2>log"
for number in KEYS:
    for streams in itertools.product(["", "</dev/null"], ["", ">out"], ["", "2>log"]):
        check(number, f"{job} {' '.join(streams)}")

    check(number, f"echo 1 | {job} 2>&1 | cat")
    check(number, f"{job} {quiet} & until test -s recorder; do sleep 0.01; done; fg")
    check(number, f"python3 wrapper.py {RECORD} --every 1h python3 job.py {quiet}")

    # The terminal doesn't reach a command that has left the recorder's process group.
    for streams in ["", quiet]:
        check(number, f"{RECORD} setsid python3 job.py {streams}")
        check(number, f"{RECORD} python3 -c 'import os; os.setpgid(0, 0); import job' {streams}")

    # Nor does it reach a recorder that has no terminal, or that has always been in the background.
    check(number, f"setsid -w {job} {quiet}", by_key=False)
    check(number, f"{job} {quiet} &", by_key=False)

"""A job whose family of processes is drawn from a seed.

`run SEED` is the job. Each member waits, starts its children, holds data/numbers open at an offset
of its own, and then may or may not wait for them. `check SEED` checks two runs of it.
"""
import ctypes
import json
import os
import random
import sys
import threading
import time


def draw(rng, members, depth=0):
    member = {
        "offset": len(members) + 1,
        "delay": rng.choice([0, 0, 0.1]),
        "leaves": rng.choice([None, "setsid", "setpgrp"]),
        "holds_file": rng.random() < 0.6,
        "ends_first_thread": rng.random() < 0.25,
        "waits": rng.random() < 0.25,
        "code": 0 if depth == 0 else rng.choice([0, 9]),
    }
    members.append(member)
    count = rng.randrange(depth == 0, 3) if depth < 3 else 0
    member["children"] = [draw(rng, members, depth + 1) for _ in range(count)]
    return member


def live(member, run):
    time.sleep(member["delay"])
    children = []
    for child in member["children"]:
        children.append(os.fork())
        if children[-1] == 0:
            if child["leaves"]:
                getattr(os, child["leaves"])()
            live(child, run)

    def work():
        if member["holds_file"]:
            os.lseek(os.open("data/numbers", os.O_RDONLY), member["offset"], os.SEEK_SET)
            time.sleep(0.5)
        for pid in children if member["waits"] else []:
            os.waitpid(pid, 0)
        os.write(1, b"%d\n" % run)
        os._exit(member["code"])

    if member["ends_first_thread"]:
        threading.Thread(target=work).start()
        ctypes.CDLL(None).pthread_exit(None)
    work()


def check(members, seed):
    # Each member's last act is to print its run's number.
    printed = open(f"printed-{seed}").read().split()
    assert printed == ["1"] * len(members) + ["2"] * len(members), (seed, printed)

    for run in (1, 2):
        lines = [json.loads(line) for line in open(f"family-{seed}/run-{run}.jsonl")]
        files = [line["cursor"]["file"] for line in lines if "cursor" in line]
        positions = [each for line in lines if "sample" in line for each in line["sample"]["positions"]]
        seen = {offset for index, offset, _ in positions if files[index] == "numbers"} - {0}
        assert seen == {member["offset"] for member in members if member["holds_file"]}, (seed, seen)
        assert lines[-1]["end"]["exit"] == {"exited": 0}, seed
        assert not lines[-1]["end"].get("left_running"), seed


action, seed = sys.argv[1:]
members = []
command = draw(random.Random(int(seed)), members)
if action == "run":
    live(command, 2 if os.path.exists(f"family-{seed}/run-1.jsonl") else 1)
else:
    check(members, seed)

"""Writes traces that are too large to record in a test. The arguments are KIND, FOLDER and a size."""
import json
import os
import random
import sys


def save(folder, run, lines, samples, data_files=(), final_sizes=()):
    """Writes a run's start, then these lines of cursors and samples, and then its end."""
    start = {"command": ["job"], "time": f"2027-01-0{run}T00:00:00Z", "data_files": data_files}
    end = {"exit": {"exited": 0}, "samples": samples, "final_sizes": final_sizes}
    os.makedirs(folder, exist_ok=True)
    with open(f"{folder}/run-{run}.jsonl", "w") as trace:
        for part in ([{"start": start}], lines, [{"end": end}]):
            trace.writelines(json.dumps(line) + "\n" for line in part)


def cursor(file, access):
    return {"cursor": {"file": file, "access": access}}


def sample(micros, positions):
    return {"sample": {"micros": micros, "positions": positions}}


def wide_merge(folder, samples):
    """Three runs that merge 20 inputs into one output."""
    inputs, size = 20, samples * 800

    def lines():
        yield from (cursor(f"part-{index}", "read") for index in range(inputs))
        yield cursor("out", "write")
        offsets = [0] * inputs
        for at in range(samples):
            offsets = [offset + 80 * random.getrandbits(3) for offset in offsets]
            positions = [[index, offset, size] for index, offset in enumerate(offsets)]
            yield sample(1000 * at, positions + [[inputs, sum(offsets), sum(offsets)]])

    for run in (1, 2, 3):
        save(folder, run, lines(), samples)


def work_files(folder, count):
    """Three runs that each write this many new files in turn."""
    def lines(names):
        for at, name in enumerate(names):
            yield cursor(name, "write")
            for step in range(1, 11):
                yield sample(10 * at + step, [[at, 70 * step, 70 * step]])

    for run in (1, 2, 3):
        names = [f"work.{run}.{at:06}" for at in range(count)]
        finals = [{"name": name, "size": 770} for name in names]
        save(folder, run, lines(names), 10 * count, final_sizes=finals)


def unmatched_files(folder, count):
    """Seven runs beside this many files of records, and two more, which alone have matching counts."""
    random.seed(1)
    for run in range(1, 8):
        counts = [random.randrange(1, 10**6) for _ in range(count)]
        if run == 2:
            counts = [records + 1 for records in before]
        before = counts
        files = [{"name": f"part-{at}", "size": 80 * records} for at, records in enumerate(counts)]
        files += [{"name": "y", "size": 30 * run}, {"name": "z", "size": 70 * (run + 2)}]
        save(folder, run, [], 1, data_files=files)


globals()[sys.argv[1]](sys.argv[2], int(sys.argv[3]))

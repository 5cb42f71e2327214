"""Small batch jobs whose shapes are known. `make` creates their files, in the folder data."""
import ctypes
import mmap
import os
import random
import sys
import threading
import time

ORDER, CUSTOMER, PRICE, LINE, HEADER = 80, 120, 36, 133, 50


def make():
    os.makedirs("data", exist_ok=True)
    keys = sorted(random.sample(range(10**6), 1200))
    in_north = [random.random() < 0.5 for _ in keys]
    files = {
        "north.dat": b"".join(b"%-80.7d" % k for k, is_north in zip(keys, in_north) if is_north),
        "south.dat": b"".join(b"%-80.7d" % k for k, is_north in zip(keys, in_north) if not is_north),
        "orders.dat": b"".join(b"%-80d" % random.randrange(5000) for _ in range(1000)),
        "customers.dat": b"H" * HEADER + b"c" * CUSTOMER * 5000,
        "prices.dat": b"p" * PRICE * 60,
        "spare.dat": b"s" * 100,
    }
    for name, contents in files.items():
        with open("data/" + name, "wb") as file:
            file.write(contents)


def raw(name, mode="rb"):
    return open("data/" + name, mode, buffering=0)


def records(file, size):
    while record := file.read(size):
        yield record
        time.sleep(0.001)


def merge():
    files = [raw("north.dat"), raw("south.dat")]
    out = raw("merged.out", "wb")
    heads = {file: file.read(ORDER) for file in files}
    while waiting := [file for file in files if heads[file]]:
        first = min(waiting, key=heads.get)
        out.write(heads[first])
        heads[first] = first.read(ORDER)
        time.sleep(0.001)


def lookup():
    customers, out = raw("customers.dat"), raw("invoices.out", "wb")
    for order in records(raw("orders.dat"), ORDER):
        customers.seek(HEADER + CUSTOMER * int(order))
        out.write(customers.read(CUSTOMER).ljust(LINE))


def nested():
    """Opens the inner file afresh for each pass, as COBOL would."""
    orders = raw("orders.dat")
    for _ in range(30):
        orders.read(ORDER)
        with raw("prices.dat") as prices:
            for _ in records(prices, PRICE):
                pass


def buffered():
    with open("data/customers.dat", "rb", buffering=4096) as customers:
        for _ in records(customers, CUSTOMER * 8):
            pass


def spool():
    """Writes 10,001 records of 70 bytes through a buffer of 300."""
    text = b"r" * 70 * 10001
    with raw("out.dat", "wb") as out:
        for at in range(0, len(text), 300):
            time.sleep(0.0002)
            out.write(text[at:at + 300])


def append():
    """Opens its report afresh for each line, on one descriptor, with the access in argument 2."""
    raw("report.out", "wb").close()
    for _ in range(200):
        report = os.open("data/report.out", getattr(os, sys.argv[2]) | os.O_APPEND)
        time.sleep(0.002)
        os.write(report, b"l" * LINE)
        time.sleep(0.002)
        os.close(report)


def scatter():
    """Seeks before each write, in a report that it opens afresh with the mode in argument 2."""
    with raw("report.out", "wb") as report:
        report.write(b"l" * LINE * 500)
    for _ in range(200):
        with raw("report.out", sys.argv[2]) as report:
            report.seek(LINE * random.randrange(500))
            time.sleep(0.002)
            report.write(b"l" * LINE)
            time.sleep(0.002)


def labels():
    """Writes a header, and a line for each customer, with a buffer on each side."""
    with open("data/customers.dat", "rb", buffering=4096) as customers:
        with open("data/labels.out", "wb", buffering=4096) as out:
            out.write(b"H" * HEADER)
            for _ in records(customers, CUSTOMER):
                out.write(b"l" * LINE)


def dated():
    """Writes a line for each 120-byte order, in files that have the date in argument 2."""
    with raw(f"orders.{sys.argv[2]}.dat") as orders, raw(f"report.{sys.argv[2]}.out", "wb") as report:
        while orders.read(120):
            report.write(b"x" * LINE)
            time.sleep(0.001)


def parts():
    """Reads part.100 to part.199 in turn."""
    for number in range(100, 200):
        with raw(f"part.{number}") as part:
            for _ in records(part, ORDER):
                pass
            time.sleep(0.003)


def still():
    """Uses two files heavily, and moves neither offset."""
    customers = raw("customers.dat")
    with raw("prices.dat") as file:
        prices = mmap.mmap(file.fileno(), 0, prot=mmap.PROT_READ)
    for index in range(500):
        os.pread(customers.fileno(), CUSTOMER, HEADER + CUSTOMER * index)
        prices[index]
        time.sleep(0.001)


def reopen():
    """Closes its descriptor in the middle of many samples. Only the first opening lasts a whole one."""
    with raw("numbers"):
        time.sleep(0.3)
    end = time.monotonic() + 1
    while time.monotonic() < end:
        os.close(os.open("data/numbers", os.O_RDONLY))


def reuse():
    """Keeps moving one descriptor between two files, whose offsets are 1,000 and 7."""
    numbers, many = raw("numbers"), raw("many")
    numbers.seek(1000)
    many.seek(7)
    end = time.monotonic() + 1
    while time.monotonic() < end:
        os.dup2(numbers.fileno(), 9)
        os.dup2(many.fileno(), 9)


def share():
    """Keeps going back to a header, through a descriptor that its parent has too."""
    file = os.open("data/many", os.O_RDONLY)
    if os.fork():
        os.wait()
        return
    end = time.monotonic() + 1
    while time.monotonic() < end:
        os.lseek(file, 0, os.SEEK_SET)
        os.lseek(file, ORDER * random.randrange(1, 1000), os.SEEK_SET)


def outlive():
    """Ends its first thread, as a main that calls pthread_exit does, and reads in another."""
    def work():
        time.sleep(0.2)
        numbers = raw("numbers")
        numbers.read(1000)
        time.sleep(0.5)
        os._exit(0)

    threading.Thread(target=work).start()
    ctypes.CDLL(None).pthread_exit(None)


globals()[sys.argv[1]]()

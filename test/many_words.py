#!/usr/bin/env python3
"""Indexes mail with millions of different words, in less than 1 GB of memory."""
import os
import random
import resource
import shutil
import subprocess

PROGRAM = os.environ["PROGRAM"]
SENT = "From: ann@ex.org\nDate: 3 Mar 2024 10:00 UT\n"
random.seed(1)


def write(number, text):
    os.makedirs("Mail/cur", exist_ok=True)
    with open(f"Mail/cur/{number}", "w", encoding="utf-8") as file:
        file.write(SENT + text)


def check_memory():
    """This is the highest peak of any run so far. STET_MEMORY wouldn't stop one that's too high."""
    peak = resource.getrusage(resource.RUSAGE_CHILDREN).ru_maxrss * 1024
    assert peak < 1_000_000_000, f"it took {peak // 1_000_000} MB"


def update():
    subprocess.run([PROGRAM, "update", "--index", "index", "Mail"], check=True)
    check_memory()


def found(query):
    result = subprocess.run([PROGRAM, "search", "--index", "index", query], capture_output=True)
    assert result.returncode == (0 if result.stdout else 1), result.stderr
    lines = result.stdout.decode().splitlines()
    return sorted(int(os.path.basename(line.split("\t")[0])) for line in lines)


def start_again():
    shutil.rmtree("Mail")
    shutil.rmtree("index")


def report(size):
    numbers = [str(number) for number in random.choices(range(100_000_000), k=size // 71 * 8)]
    return [",".join(numbers[at : at + 8]) for at in range(0, len(numbers), 8)]


for count, size in [(2000, 32 << 10), (64, 1 << 20)]:
    ends = []
    for number in range(count):
        rows = report(size)
        write(number, "\n" + "\n".join(rows))
        ends.append((rows[0], rows[-1]))
    update()
    for number in [*range(0, count, count // 32), count - 1]:
        assert found(ends[number][0]) == found(ends[number][1]) == [number]
    start_again()

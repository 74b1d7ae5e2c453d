#!/usr/bin/env python3
"""Indexes mail with millions of different words, in less than 1 GB of memory."""
import itertools
import os
import random
import resource
import string
import subprocess

from helpers import PROGRAM, found, start_again, update, write

SENT = "From: ann@ex.org\nDate: 3 Mar 2024 10:00 UT\n"
random.seed(1)


def deliver(number, text):
    write(f"cur/{number}", (SENT + text).encode())


def check_memory():
    """This is the highest peak of any run so far. STET_MEMORY wouldn't stop one that's too high."""
    peak = resource.getrusage(resource.RUSAGE_CHILDREN).ru_maxrss * 1024
    assert peak < 1_000_000_000, f"it took {peak // 1_000_000} MB"


def report(size):
    numbers = [str(number) for number in random.choices(range(100_000_000), k=size // 71 * 8)]
    return [",".join(numbers[at : at + 8]) for at in range(0, len(numbers), 8)]


for count, size in [(2000, 32 << 10), (64, 1 << 20)]:
    ends = []
    for number in range(count):
        rows = report(size)
        deliver(number, "\n" + "\n".join(rows))
        ends.append((rows[0], rows[-1]))
    update()
    check_memory()
    for number in [*range(0, count, count // 32), count - 1]:
        assert found(ends[number][0]) == found(ends[number][1]) == [f"cur/{number}"]
    start_again()


def watch(cores, total):
    command = [PROGRAM, "watch", "--index", "index", "Mail"]
    settings = {**os.environ, "STET_CORES": str(cores)}
    with subprocess.Popen(command, env=settings, stderr=subprocess.PIPE, text=True) as watcher:
        last = next(line for line in watcher.stderr if " waiting=0 " in line)
        watcher.terminate()
    assert f" total={total}" in last, last
    check_memory()


# No text has more different words for its size than one of the shortest, with none repeated. They're
# tried in the largest messages, in subjects and in small ones, on more cores than the machine has.
def dense(words, size):
    return " ".join("".join(word) for word in itertools.islice(words, size // 5))


for count, subject_size, body_size in [(6, 1_000_000, 4 << 20), (48, 500_000, 0), (600, 0, 40_000)]:
    words = itertools.chain.from_iterable(
        itertools.product(string.ascii_lowercase + string.digits, repeat=size) for size in [4, 5]
    )
    for number in range(count):
        subject, body = dense(words, subject_size), dense(words, body_size)[: 4 << 20]
        deliver(number, f"Subject: {subject[:1_000_000]}\n\n{body}")
    watch(cores=32, total=count)
    assert found("aaaa") == ["cur/0"]
    assert found((body or subject).split()[-2]) == [f"cur/{count - 1}"]
    start_again()

#!/usr/bin/env python3
"""Watches mail with as many different words as it can hold, in less than 1 GB of memory."""
import itertools
import os
import string
import subprocess

from helpers import PROGRAM, check_memory, deliver, found, start_again


def watch(cores, total):
    command = [PROGRAM, "watch", "--index", "index", "Mail"]
    settings = {**os.environ, "STET_CORES": str(cores)}
    with subprocess.Popen(command, env=settings, stderr=subprocess.PIPE, text=True) as watcher:
        last = next(line for line in watcher.stderr if " waiting=0 " in line)
        watcher.terminate()
    assert f" total={total}" in last, last
    check_memory()


# No text has more different words for its size than one of the shortest, with none repeated. They're
# tried in the largest messages, in subjects and in small ones, on more cores than the machine has.
def dense(words, size):
    return " ".join("".join(word) for word in itertools.islice(words, size // 5))


for count, subject_size, body_size in [(6, 1_000_000, 4 << 20), (48, 500_000, 0), (600, 0, 40_000)]:
    words = itertools.chain.from_iterable(
        itertools.product(string.ascii_lowercase + string.digits, repeat=size) for size in [4, 5]
    )
    for number in range(count):
        subject, body = dense(words, subject_size), dense(words, body_size)[: 4 << 20]
        deliver(number, f"Subject: {subject[:1_000_000]}\n\n{body}")
    watch(cores=32, total=count)
    assert found("aaaa") == ["cur/0"]
    assert found((body or subject).split()[-2]) == [f"cur/{count - 1}"]
    start_again()

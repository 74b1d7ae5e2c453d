#!/usr/bin/env python3
"""Indexes reports with millions of different numbers, in less than 1 GB of memory."""
import random

from helpers import check_memory, deliver, found, start_again, update

random.seed(1)


def report(size):
    numbers = [str(number) for number in random.choices(range(100_000_000), k=size // 71 * 8)]
    return [",".join(numbers[at : at + 8]) for at in range(0, len(numbers), 8)]


for count, size in [(2000, 32 << 10), (64, 1 << 20)]:
    ends = []
    for number in range(count):
        rows = report(size)
        deliver(number, "\n" + "\n".join(rows))
        ends.append((rows[0], rows[-1]))
    update()
    check_memory()
    for number in [*range(0, count, count // 32), count - 1]:
        assert found(ends[number][0]) == found(ends[number][1]) == [f"cur/{number}"]
    start_again()

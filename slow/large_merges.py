#!/usr/bin/env python3
"""Indexes gigabytes of mail whose segments are costly to merge, in less than 1 GB of memory.

Run it in an empty folder, with the built program's path in PROGRAM."""
import os
import resource
import shutil
import subprocess

PROGRAM = os.environ["PROGRAM"]
SENT = "From: ann@ex.org\nDate: 3 Mar 2024 10:00 UT\nSubject: Plans\n\n"


def check():
    subprocess.run([PROGRAM, "update", "--index", "index", "Mail"], check=True)
    peak = resource.getrusage(resource.RUSAGE_CHILDREN).ru_maxrss * 1024
    assert peak < 1_000_000_000, f"it took {peak // 1_000_000} MB"
    lines = subprocess.check_output([PROGRAM, "search", "--index", "index", "plans"]).splitlines()
    assert len(lines) == len(os.listdir("Mail/cur"))
    shutil.rmtree("Mail")
    shutil.rmtree("index")


# One word with billions of positions.
os.makedirs("Mail/cur")
with open("Mail/cur/0", "w") as file:
    file.write(SENT + "0,0,0,0,0,0,0,0\n" * (1 << 16))
for number in range(1, 4200):
    os.link("Mail/cur/0", f"Mail/cur/{number}")
check()

# Long words that only differ at their ends, which a segment's directory has to hold whole.
os.makedirs("Mail/cur")
for number in range(600):
    with open(f"Mail/cur/{number}", "w") as file:
        file.write(f"{SENT}{'a' * 1_000_000}{number:03}")
check()

#!/usr/bin/env python3
"""The quote rules look far below a line. Doing that afresh for each line would be far too slow."""
import os
import subprocess

PROGRAM = os.environ["PROGRAM"]
ROOM = (4 << 20) - 100  # Nearly all the text that's looked at.


def repeated(lines):
    return lines * (ROOM // len(lines))


bodies = {
    "fields": repeated("From: Ann\nDate: Monday\nTo: Bob\n"),
    "attributions": repeated("Hello\nOn Monday, Ann <ann@example.org> wrote:\n") + "> quoted\n",
    "headings": repeated("--- Original Message ---\nOn Monday, Ann wrote:\n> quoted\n"),
    "blanks": "--- Original Message ---\n" + repeated("\n") + "> quoted\n",
}

os.makedirs("mail/cur")
for name, body in bodies.items():
    with open(f"mail/cur/{name}", "w") as file:
        file.write(f"From: bob@example.org\nDate: 4 Jan 2027 10:00 UT\n\n{body}answer\n")
subprocess.run([PROGRAM, "update", "--index", "index", "mail"], check=True, timeout=120)


def found(query):
    result = subprocess.run([PROGRAM, "search", "--index", "index", query], capture_output=True)
    assert result.returncode == (0 if result.stdout else 1), result.stderr
    lines = result.stdout.decode().splitlines()
    return sorted(os.path.basename(line.split("\t")[0]) for line in lines)


assert found("answer") == sorted(bodies)
assert found("quoted") == found("wrote") == found("original") == []

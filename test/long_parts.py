#!/usr/bin/env python3
"""The quote rules look far below a line. Doing that afresh for each line would be far too slow."""
from helpers import deliver, found, update

ROOM = (4 << 20) - 100  # Nearly all the text that's looked at.


def repeated(lines):
    return lines * (ROOM // len(lines))


bodies = {
    "fields": repeated("From: Ann\nDate: Monday\nTo: Bob\n"),
    "attributions": repeated("Hello\nOn Monday, Ann <ann@example.org> wrote:\n") + "> quoted\n",
    "headings": repeated("--- Original Message ---\nOn Monday, Ann wrote:\n> quoted\n"),
    "blanks": "--- Original Message ---\n" + repeated("\n") + "> quoted\n",
}

for name, body in bodies.items():
    deliver(name, f"\n{body}answer\n")
update(timeout=120)

assert found("answer") == sorted(f"cur/{name}" for name in bodies)
assert found("quoted") == found("wrote") == found("original") == []

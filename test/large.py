#!/usr/bin/env python3
"""Indexes a large mailbox with the built program, and compares searches with reading every file."""
import base64
import os
import random
import subprocess
from email.message import EmailMessage

PROGRAM = os.environ["PROGRAM"]
random.seed(1)
vocabulary = [f"w{number}" for number in range(3000)]
weights = [1 / (rank + 1) for rank in range(len(vocabulary))]
pool = random.choices(vocabulary, weights, k=200_000)
counted = {}  # each file's counted words, by its path


def some_words(count):
    start = random.randrange(len(pool) - count)
    return pool[start : start + count]


def deliver(number, lines=8, attachment=b""):
    subject = some_words(3)
    own = [some_words(10) for _ in range(lines)]
    texts = [" ".join(line) for line in own]
    quote = " ".join(some_words(10))
    if number % 3 == 0:
        kind = "html"
        texts.insert(2, f"On Monday, Ann wrote:<blockquote>{quote}</blockquote>")
        body = "".join(f"<div>{text}</div>" for text in texts)
    else:
        kind = "plain"
        texts.insert(2, f"On Monday, Ann wrote:\n> {quote}")
        body = "\n".join(texts)

    head = f"From: ann@example.com\nDate: 4 Jan 2027 10:00 UT\nSubject: {' '.join(subject)}\n"
    if attachment or number % 50 == 0:
        message = EmailMessage()
        message.set_content(body, subtype=kind, cte="quoted-printable")
        message.add_attachment(attachment, maintype="application", subtype="pdf")
        rest = message.as_string()
    else:
        encoded = base64.encodebytes(body.encode("utf-16")).decode()
        rest = f"Content-Type: text/{kind}; charset=utf-16\n"
        rest += f"Content-Transfer-Encoding: base64\n\n{encoded}"

    path = os.path.realpath(f"mail/{number % 7}/cur/{number}")
    os.makedirs(os.path.dirname(path), exist_ok=True)
    with open(path, "w") as file:
        file.write(head + rest)
    counted[path] = subject + [word for line in own for word in line]


def update():
    subprocess.run([PROGRAM, "update", "--index", "index", "mail"], check=True)


def check(query, matches):
    result = subprocess.run([PROGRAM, "search", "--index", "index", query], capture_output=True)
    found = sorted(line.split("\t")[0] for line in result.stdout.decode().splitlines())
    expected = sorted(path for path, words in counted.items() if matches(words))
    assert found == expected, f"{query}: found {len(found)}, expected {len(expected)}"
    assert result.returncode == (0 if expected else 1), result.stderr


def check_links(query):
    command = [PROGRAM, "search", "--index", "index", "--links", "found", query]
    lines = subprocess.run(command, capture_output=True, check=True).stdout.decode().splitlines()
    paths = [line.split("\t")[0] for line in lines]
    assert set(paths) == {path for path, words in counted.items() if query in words}
    links = {name: os.readlink(f"found/cur/{name}") for name in os.listdir("found/cur")}
    assert links == {f"{at}.{os.path.basename(path)}": path for at, path in enumerate(paths, 1)}


def is_near(words, first, second, distance):
    return first in words and any(
        second in words[max(at - distance, 0) : at] + words[at + 1 : at + 1 + distance]
        for at, word in enumerate(words)
        if word == first
    )


def check_searches():
    check("wrote", lambda words: False)
    for size in [1, 2, 2, 3, 5]:
        phrase = " ".join(some_words(size))
        check(phrase, lambda words: f" {phrase} " in f" {' '.join(words)} ")
    for distance in [1, 2, 5, 30]:
        first, _, second = some_words(3)
        check(f"{first} NEAR/{distance} {second}", lambda w: is_near(w, first, second, distance))


# Enough rounds for segments to be merged, and then enough removals for them to be rewritten.
for first in range(0, 27_000, 3000):
    for number in range(first, first + 3000):
        deliver(number)
    update()
deliver(30_001, lines=100_000)
deliver(30_002, attachment=bytes(50 << 20))
update()
check_searches()
check_links("w0")  # Nearly every message has this word.
check_links("w2999")

for path in random.sample(sorted(counted), 16_000):
    os.remove(path)
    del counted[path]
update()
check_searches()

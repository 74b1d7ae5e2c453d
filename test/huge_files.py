#!/usr/bin/env python3
"""Runs the built program on files that are larger than its limits."""
import base64
import os
import random

from helpers import found, name_of, run, start_again, update, write

MIB = 1 << 20
SENT = b"From: ann@example.org\nDate: 4 Jan 2027 10:00 UT\nSubject: Plans\n"
HTML = SENT + b"Content-Type: text/html\n\n"
random.seed(1)

# A file that doesn't fit in the memory that a run is given is skipped, so the exit code is 1.
os.environ["STET_MEMORY"] = "1G"


def limited(log):
    warnings = [line for line in log if line.startswith("warn: ") and " limit=" in line]
    return sorted({name_of(line.split('"')[1]) for line in warnings})


def shown(query, memory=None):
    """Returns each match's excerpt, by its name."""
    result = run("search", "--show", query, memory=memory)
    assert result.returncode == 0, result.stderr
    lines = [line.split("\t") for line in result.stdout.splitlines()]
    assert all((path in result.stderr) == (excerpt == "-") for path, *_, excerpt in lines)
    return {name_of(path): excerpt for path, *_, excerpt in lines}


# Large files that aren't mail at all.
write("cur/1", SENT, b"\nfreight budget\n")
write("photos/new/video.mp4", *(random.randbytes(1_000_000) for _ in range(200)))
write("new/disk.img")
os.truncate("Mail/new/disk.img", 8_000_000_000)
assert limited(update()) == ["new/disk.img", "photos/new/video.mp4"]
assert found("freight budget") == ["cur/1"]
assert update() == []
start_again()

# Attachments and pictures use none of the limit on text.
write(
    "cur/pdf",
    SENT + b"Content-Type: multipart/mixed; boundary=edge\n\n--edge\n\nfreight budget\n--edge\n",
    b"Content-Type: application/pdf\nContent-Transfer-Encoding: base64\n\n",
    base64.encodebytes(bytes(150_000_000)),
    b"--edge--\n",
)
picture = b'<img src="data:image/png;base64,%s">' % base64.b64encode(random.randbytes(10_000_000))
write("cur/picture", HTML, picture, b"<p>invoice overdue</p>")
assert limited(update()) == ["cur/pdf"]
assert found("freight budget") == ["cur/pdf"] and found("invoice overdue") == ["cur/picture"]
assert shown("freight") == {"cur/pdf": "[freight] budget"}
assert shown("overdue") == {"cur/picture": "invoice [overdue]"}
assert shown("plans", memory="40M")["cur/pdf"] == "-"
start_again()

# A long text, with the cut at each place in a line.
names = [f"cur/{shift}" for shift in range(7)]
filler = b"filler\n" * (MIB // 7)
for shift, name in enumerate(names):
    write(name, SENT, b"\nalpha%s\n" % (b"." * shift), filler * 3, b"beta\n", filler * 2, b"gamma")
assert limited(update()) == names
assert found("alpha") == found("beta") == found("plans") == names
for word in ["gamma", "f", "fi", "fil", "fill", "fille"]:
    assert found(word) == [], word
start_again()


def repeated(piece):
    return piece * (65 * MIB // len(piece))


def numbered(pattern):
    """Fills a file with the pattern, which has a different number each time."""
    block = b"".join(pattern % (b"@%04x" % low) for low in range(1 << 16))
    return (block.replace(b"@", b"%02x" % high) for high in range(65 * MIB // len(block) + 1))


def check_beside_other_mail(pieces, **options):
    write("cur/1", SENT, b"\nfreight budget\n")
    write("cur/large", *pieces)
    log = update(**options)
    assert found("freight budget") == ["cur/1"]
    return log


def check_skipped(pieces, memory):
    log = check_beside_other_mail(pieces, exit_code=1, memory=memory)
    assert any(line.startswith("error: skipped") and "cur/large" in line for line in log), log
    start_again()


# Each stage of decoding makes something for every line, tag, word or character that it's given.
FLOWED = SENT + b"Content-Type: text/plain; format=flowed; delsp=yes\n\n"
WIDE = b"\x80" * 60 + b"\r\n"  # In Windows-1252, which takes three times the room in UTF-8.
for head, make in [
    (SENT + b"\n", lambda: [repeated(b"\n")]),
    (SENT + b"\n", lambda: [repeated(b"a\r")]),
    (SENT + b"\n", lambda: [repeated(b">\na\n")]),
    (SENT + b"\n", lambda: [repeated(WIDE)]),
    (SENT + b"\n", lambda: numbered(b"%s ")),
    (FLOWED, lambda: [repeated(b" \n")]),
    (FLOWED, lambda: [repeated(WIDE)]),
    (HTML, lambda: [repeated(WIDE)]),
    (HTML, lambda: [b"<blockquote><pre>", repeated(b"\n")]),
    (HTML, lambda: numbered(b"<a%s>")),
    (HTML, lambda: [b"<sup>" * 1_000_000, repeated(b"</a>")]),
]:
    assert limited(check_beside_other_mail([head, b"alpha\n", *make()])) == ["cur/large"]
    assert found("alpha") == ["cur/large"]
    assert shown("plans")["cur/large"].startswith("[Plans] … alpha")
    start_again()

# The libraries make a list of a tag's attributes, and of a part's uuencoded files. One that's made
# to be endless has to be given up, though the machine has room for it.
for head, piece in [(HTML + b"<a", b" a"), (SENT + b"\n", b"a\nbegin 644 a\n#86)C\n`\nend\n")]:
    check_skipped([head, repeated(piece)], memory="8G")

# So does one that has taken an indexed file's place, and kept its stamp.
head = HTML + b"<a"
write("cur/swapped", head, repeated(b"aa"))
update()
times = os.stat("Mail/cur/swapped")
write("cur/swapped", head, repeated(b" a"))
os.utime("Mail/cur/swapped", ns=(times.st_atime_ns, times.st_mtime_ns))
assert shown("plans", memory="8G") == {"cur/swapped": "-"}
start_again()

# There may be too little memory to decode a file, or even to read it.
numbers = b"".join(b"%x\n" % number for number in range(600_000))
for body in [numbers, repeated(b"\n")]:
    check_skipped([SENT, b"\n", body], memory="40M")

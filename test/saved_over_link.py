#!/usr/bin/env python3
"""Saves a message over one of many links, as an editor does, while a search is clearing them."""
import os
import shutil
import signal
import subprocess

PROGRAM = os.environ["PROGRAM"]
SAVED = "From: me@ex.org\n\nMy only copy.\n"

os.makedirs("Mail/cur")
with open("Mail/cur/1", "w") as file:
    file.write("From: ann@ex.org\nDate: 3 Mar 2024 10:00 UT\n\nzebra\n")
subprocess.run([PROGRAM, "update", "--index", "index", "Mail"], check=True)

for folder in ["found/cur", "found/new"]:
    os.makedirs(folder)
    links = [f"{folder}/{number:06}" for number in range(100_000)]
    for link in links:
        os.symlink(os.path.abspath("Mail/cur/1"), link)
    with open("draft", "w") as file:
        file.write(SAVED)

    os.utime(folder, (0, 0))
    command = [PROGRAM, "search", "--index", "index", "--links", "found", "zebra"]
    search = subprocess.Popen(command, stdout=subprocess.PIPE, stderr=subprocess.PIPE, text=True)
    while os.stat(folder).st_mtime == 0 and search.poll() is None:
        pass
    search.send_signal(signal.SIGSTOP)
    try:
        name = next(link for link in links if os.path.islink(link))
        os.rename("draft", name)
    finally:
        search.send_signal(signal.SIGCONT)

    out, err = search.communicate()
    assert (search.returncode, out) == (2, "") and name in err, (search.returncode, out, err)
    with open(name) as file:
        assert file.read() == SAVED
    shutil.rmtree("found")

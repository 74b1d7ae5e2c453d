"""Runs the built program on the folder Mail, for the scripts beside this file."""
import os
import resource
import shutil
import subprocess

PROGRAM = os.environ["PROGRAM"]
SENT = "From: ann@ex.org\nDate: 3 Mar 2024 10:00 UT\n"


def write(name, *pieces):
    os.makedirs(os.path.dirname(f"Mail/{name}"), exist_ok=True)
    with open(f"Mail/{name}", "wb") as file:
        file.writelines(pieces)


def deliver(name, text):
    """The text may begin with more of the header."""
    write(f"cur/{name}", (SENT + text).encode())


def start_again():
    shutil.rmtree("Mail")
    shutil.rmtree("index")


def run(*arguments, memory=None, timeout=None):
    """`memory` is the most that the program may take, such as "1G"."""
    return subprocess.run(
        [PROGRAM, "--index", "index", *arguments],
        env={**os.environ, "STET_MEMORY": memory} if memory else None,
        capture_output=True,
        text=True,
        timeout=timeout,
    )


def update(exit_code=0, **limits):
    """Returns the log's lines."""
    result = run("update", "Mail", **limits)
    assert result.returncode == exit_code, (result.returncode, result.stderr)
    return result.stderr.splitlines()


def check_memory():
    """This is the highest peak of any run so far. STET_MEMORY wouldn't stop one that's too high."""
    peak = resource.getrusage(resource.RUSAGE_CHILDREN).ru_maxrss * 1024
    assert peak < 1_000_000_000, f"it took {peak // 1_000_000} MB"


def name_of(path):
    return os.path.relpath(path, os.path.realpath("Mail"))


def found(query):
    """Returns the matches' names, sorted."""
    result = run("search", query)
    assert result.returncode == (0 if result.stdout else 1), result.stderr
    return sorted(name_of(line.split("\t")[0]) for line in result.stdout.splitlines())

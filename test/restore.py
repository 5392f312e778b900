#!/usr/bin/env python3
"""Restores a backup in several ways, while the built program is importing."""
import fcntl
import os
import pathlib
import signal
import subprocess
import sys

sys.dont_write_bytecode = True
import catalog
import program
from program import run


def shell(command):
    subprocess.run(command, shell=True, check=True)


def files_in(folder):
    return {path.name: path.read_bytes() for path in pathlib.Path(folder).glob("*")}


def is_locked(folder):
    handle = os.open(folder, os.O_RDONLY)
    try:
        fcntl.flock(handle, fcntl.LOCK_SH | fcntl.LOCK_NB)
        return False
    except BlockingIOError:
        return True
    finally:
        os.close(handle)


def import_during(command):
    """Runs a shell command during an import. Returns the import's exit code and output."""
    child = subprocess.Popen(
        [program.PATH, "s", "import", "big.tsv"], stdout=subprocess.PIPE, stderr=subprocess.STDOUT
    )
    while child.poll() is None and not is_locked("s"):
        pass
    child.send_signal(signal.SIGSTOP)
    try:
        shell(command)
    finally:
        child.send_signal(signal.SIGCONT)
    printed = child.communicate()[0].decode()
    return child.returncode, printed


pathlib.Path("big.tsv").write_bytes(catalog.as_lines(catalog.short_rows(60_000)))
REFUSED = (4, "rowdiff: s was removed, moved or replaced before the change was saved\n")
for restore in [
    "rm -r s; cp -r backup s",
    "mv s old; cp -r backup s",
    "rm s/*; cp backup/* s",
    "cp backup/* s",
    "cp -p backup/* s",
]:
    for later_rows in [[], [("Ruby", "bad")], [("Ruby", "bad")] + catalog.short_rows(1000)]:
        shell("rm -rf s old backup")
        run("s", "init")
        run("s", "put", "Ruby", "good")
        shell("cp -a s backup")
        run("s", "import", input=catalog.as_lines(later_rows))
        rows = run("s", "export")

        outcome = import_during(restore)
        assert run("s", "get", "Ruby") == b"good", restore
        assert files_in("s") == files_in("backup"), restore
        assert outcome == REFUSED, (restore, outcome)
        if os.path.exists("old"):
            assert run("old", "check") == b"ok\n" and run("old", "export") == rows

# Making a store private or copying it doesn't replace it.
for harmless in ["chmod 600 s/pages", "cp -a s copy", "cp -al s linked"]:
    assert import_during(harmless) == (0, "imported 60,000 rows\n"), harmless

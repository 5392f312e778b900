"""Runs and times the built program, for the scripts beside this file."""
import os
import resource
import subprocess

import catalog

PATH = os.environ["PROGRAM"]


def run(store, *arguments, input=b""):
    """Runs a command that has to succeed within a minute, and returns what it printed."""
    command = [PATH, store, *arguments]
    done = subprocess.run(command, input=input, stdout=subprocess.PIPE, check=True, timeout=60)
    return done.stdout


def start(store, *arguments):
    return subprocess.Popen([PATH, store, *arguments], stdout=subprocess.DEVNULL)


def seconds(store, *arguments, input=b"", with_system=False):
    """Runs a command, and returns its processor time. The system's share is left out by default."""

    def so_far():
        usage = resource.getrusage(resource.RUSAGE_CHILDREN)
        return usage.ru_utime + (usage.ru_stime if with_system else 0)

    before = so_far()
    run(store, *arguments, input=input)
    return so_far() - before


def report(store):
    """Returns the report's numbers, by their labels."""
    lines = run(store, "report").decode().splitlines()
    return {line[:16].strip(): int(line[16:30].replace(",", "")) for line in lines}


def new_store(store, *imports):
    """Makes a store, and imports each of these lists of keys and rows."""
    run(store, "init")
    for rows in imports:
        run(store, "import", input=catalog.as_lines(rows))

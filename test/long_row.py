#!/usr/bin/env python3
"""Times the built program on a catalog that has its own export as one more row."""
import os
import resource
import shutil
import subprocess
import sys

sys.dont_write_bytecode = True
import catalog


def run(store, *arguments, input=b""):
    command = [os.environ["PROGRAM"], store, *arguments]
    done = subprocess.run(command, input=input, stdout=subprocess.PIPE, check=True, timeout=60)
    return done.stdout


def seconds(store, *arguments, input=b""):
    before = resource.getrusage(resource.RUSAGE_CHILDREN).ru_utime
    run(store, *arguments, input=input)
    return resource.getrusage(resource.RUSAGE_CHILDREN).ru_utime - before


def measure(store):
    """Times importing a store's export into a new store, exporting both, and packing the first."""
    exported = run(store, "export")
    shutil.rmtree("new", ignore_errors=True)
    run("new", "init")
    times = {
        "import": seconds("new", "import", input=exported),
        "old export": seconds(store, "export"),
        "new export": seconds("new", "export"),
        "pack": seconds(store, "pack"),
    }
    assert run("new", "export") == exported == run(store, "export")
    return times


rows = catalog.lipsticks(160)
run("plain", "init")
run("plain", "import", input=catalog.as_lines(rows))
plain = measure("plain")
run("plain", "put", "backup", input=run("plain", "export"))
times = measure("plain")
for command in ["import", "pack"]:
    assert times[command] < 5 * plain[command], (times, plain)
assert times["new export"] < 2 * times["old export"] + 0.1, times

#!/usr/bin/env python3
"""Kills the built program in the middle of its commits, and runs many copies of it at once."""
import os
import random
import sys
import time

sys.dont_write_bytecode = True
import catalog
from program import run, start

# Each import edits every row, so every anchor goes away.
versions = [catalog.as_lines(catalog.rows(5, formula).items()) for formula in range(2)]
for number, version in enumerate(versions):
    with open(f"version{number}", "wb") as file:
        file.write(version)

run("store", "init")
run("store", "import", "version0")
current = 0
rng = random.Random(1)
for _ in range(12):
    child = start("store", "import", f"version{1 - current}")
    while child.poll() is None and not os.path.exists("store/journal"):
        pass
    time.sleep(rng.choice([0, 0.0002, 0.002]))
    child.kill()
    finished = child.wait() == 0
    was_cut_short = os.path.exists("store/journal")

    assert run("store", "check") == b"ok\n"
    seen = versions.index(run("store", "export"))
    assert seen != current or not finished
    assert seen == current or not was_cut_short
    current = seen

    # Even a change that changes nothing rolls the journal back.
    run("store", "import", f"version{current}")
    assert not os.path.exists("store/journal")
    assert run("store", "export") == versions[current]

# Twenty writers edit one family, its anchor included, and none of the edits is lost.
rows = catalog.rows(5, current)
edits = {key: rows[key] + "; recalled" for key in list(rows)[:20]}
writers = [start("store", "put", key, row) for key, row in edits.items()]
assert all(writer.wait() == 0 for writer in writers)
assert run("store", "export") == catalog.as_lines((rows | edits).items())
assert run("store", "check") == b"ok\n"

#!/usr/bin/env python3
"""Packs a large catalog with the built program: for bytes, time, kills and other writers."""
import os
import random
import shutil
import sys
import time

sys.dont_write_bytecode = True
import catalog
from program import new_store, report, run, seconds, start


def pages(store):
    with open(f"{store}/pages", "rb") as file:
        return file.read()


def by_shade(products, formula):
    """Returns small products a shade at a time, keyed from 0-P0000."""
    return sorted(catalog.small_products(products, formula, key="{shade}-P{product:04}"))


def pack(store):
    """Packs a store, checks what that always promises, and returns its report."""
    rows, before = run(store, "export"), report(store)
    printed = run(store, "pack").decode()
    after = report(store)
    assert printed == f"packed {after['rows']:,} rows\n" + "".join(
        f"{name}: {before[name]:,} before, {after[name]:,} after\n"
        for name in ["stored bytes", "file bytes"]
    )
    assert run(store, "export") == rows and run(store, "check") == b"ok\n"
    assert after["stored bytes"] <= before["stored bytes"]
    assert len(pages(store)) == after["file bytes"] <= before["file bytes"]
    assert after["free"] == 0 and os.listdir(store) == ["pages"]
    return after


# The catalog arrives or is edited in several orders, and packs to the same few bytes.
first, second = by_shade(2000, formula=0), by_shade(2000, formula=1)
run("imported", "init")
import_time = seconds("imported", "import", input=catalog.as_lines(second), with_system=True)
imported = report("imported")
histories = {
    "edited in key order": [first, second],
    "by product": [sorted(second, key=lambda pair: pair[0][2:])],
    "shuffled": [random.Random(1).sample(rows, len(rows)) for rows in [first, second]],
}
for history, imports in histories.items():
    new_store(history, *imports)
    numbers = pack(history)
    assert numbers["stored bytes"] <= min(imported["stored bytes"], 1_500_000), (history, numbers)
    assert numbers["file bytes"] <= 2_500_000, (history, numbers)

# Packing again changes nothing, and is as much work as the first time.
packed = pages("shuffled")
pack_time = seconds("shuffled", "pack", with_system=True)
assert pages("shuffled") == packed
assert pack_time < 2 * import_time, (pack_time, import_time)

# A kill during the commit leaves the store as it was or packed, and the next change tidies up.
new_store("loose", by_shade(200, formula=0), by_shade(200, formula=1))
rows = run("loose", "export")
shutil.copytree("loose", "tight")
outcomes = [(report("loose"), pages("loose")), (pack("tight"), pages("tight"))]
assert outcomes[0][0]["file bytes"] > outcomes[1][0]["file bytes"]
for delay in [0, 0.0005, 0.001, 0.002, 0.004, 0.008] * 2:
    shutil.copytree("loose", "killed")
    child = start("killed", "pack")
    while child.poll() is None and os.listdir("killed") == ["pages"]:
        pass
    time.sleep(delay)
    child.kill()
    finished = child.wait() == 0

    assert run("killed", "check") == b"ok\n" and run("killed", "export") == rows
    seen = report("killed")
    run("killed", "import")
    assert outcomes.index((seen, pages("killed"))) == 1 or not finished
    assert os.listdir("killed") == ["pages"]
    shutil.rmtree("killed")

# Writers come before, during and after two packs, and none of their edits is lost.
edits = {f"new {n}": f"row {n}" for n in range(20)}
children = []
for n, (key, row) in enumerate(edits.items()):
    if n in [3, 12]:
        children.append(start("loose", "pack"))
    children.append(start("loose", "put", key, row))
    time.sleep(0.01)
assert all(child.wait() == 0 for child in children)
assert run("loose", "export") == rows + catalog.as_lines(sorted(edits.items()))
assert run("loose", "check") == b"ok\n"

#!/usr/bin/env python3
"""Times the built program as it edits every row of a catalog, in the order of their keys."""
import shutil
import sys

sys.dont_write_bytecode = True
import catalog
from program import run, seconds


def seconds_to_import(store, rows):
    lines = catalog.as_lines(rows)
    taken = seconds(store, "import", input=lines)
    assert run(store, "export") == lines and run(store, "check") == b"ok\n"
    return taken


rows = catalog.formulas(100_000, period=40)
run("catalog", "init")
first = seconds_to_import("catalog", rows)
for name, edit in [("discontinued", lambda _: "Discontinued."), ("new", lambda row: f"New! {row}")]:
    shutil.copytree("catalog", name)
    taken = seconds_to_import(name, [(key, edit(row)) for key, row in rows])
    assert taken < 5 * first, (name, taken, first)

#!/usr/bin/env python3
"""Times the built program as it edits every row of a catalog, in the order of their keys."""
import os
import shutil
import subprocess
import sys

sys.dont_write_bytecode = True
import catalog


def run(store, *arguments, input=b""):
    command = [os.environ["PROGRAM"], store, *arguments]
    return subprocess.run(command, input=input, stdout=subprocess.PIPE, check=True).stdout


def seconds_to_import(store, rows):
    lines = catalog.as_lines(rows)
    start = os.times().children_user
    run(store, "import", input=lines)
    seconds = os.times().children_user - start
    assert run(store, "export") == lines and run(store, "check") == b"ok\n"
    return seconds


rows = catalog.formulas(100_000, period=40)
run("catalog", "init")
first = seconds_to_import("catalog", rows)
for name, edit in [("discontinued", lambda _: "Discontinued."), ("new", lambda row: f"New! {row}")]:
    shutil.copytree("catalog", name)
    seconds = seconds_to_import(name, [(key, edit(row)) for key, row in rows])
    assert seconds < 5 * first, (name, seconds, first)

#!/usr/bin/env python3
"""Times the built program on catalogs that have one long row, cut from their own export."""
import shutil
import sys

sys.dont_write_bytecode = True
import catalog
from program import new_store, run, seconds


def measure(store):
    """Times importing a store's export into a new store, exporting both, and packing the first."""
    exported = run(store, "export")
    shutil.rmtree("new", ignore_errors=True)
    run("new", "init")
    times = {
        "import": seconds("new", "import", input=exported),
        "old export": seconds(store, "export"),
        "new export": seconds("new", "export"),
        "pack": seconds(store, "pack"),
    }
    assert run("new", "export") == exported == run(store, "export")
    return times


# By its key, the long row can be the anchor of the others, or a dependent in a family that's often
# reviewed. A size of None is the whole export.
for name, rows, long_rows in [
    (
        "shades",
        catalog.same_wording(160),
        [("backup", None), ("lipstick-0-D", None), ("!", 200_000)],
    ),
    ("products", catalog.small_products(2000), [("!", 20_000), ("10-4!", 1_000_000), ("~", None)]),
]:
    new_store(name, rows)
    plain = measure(name)
    for key, size in long_rows:
        store = shutil.copytree(name, f"{name} with {key}")
        run(store, "put", key, input=run(name, "export")[:size])
        times = measure(store)
        for command in ["import", "pack"]:
            assert times[command] < 5 * plain[command], (store, times, plain)
        assert times["new export"] < 2 * times["old export"] + 0.1, (store, times)

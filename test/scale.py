#!/usr/bin/env python3
"""Runs the built program on far more rows than a real catalog has, and on very long ones."""
import os
import random
import sys

sys.dont_write_bytecode = True
import catalog
from program import report, run, seconds


def load(store, rows, changes):
    run(store, "import", input=catalog.as_lines(changes))
    rows.update(changes)
    assert run(store, "export") == catalog.as_lines(sorted(rows.items()))
    assert run(store, "check") == b"ok\n"
    numbers = report(store)
    assert numbers["rows"] == len(rows)
    assert numbers["row bytes"] == sum(len(row) for row in rows.values())
    assert numbers["file bytes"] == os.path.getsize(f"{store}/pages")
    return numbers


# A catalog arrives in no order, and then every product gets a new formula.
run("catalog", "init")
rows = {}
first = list(catalog.rows(200).items())
random.Random(1).shuffle(first)
for changes in [first, list(catalog.rows(200, formula=1).items())]:
    numbers = load("catalog", rows, changes)
    assert numbers["stored bytes"] < 0.10 * numbers["row bytes"], numbers
    assert numbers["file bytes"] < 0.33 * numbers["row bytes"], numbers

# Small products arrive one after another, a shade at a time, in no order, and in eight imports.
by_product = catalog.small_products(2000)
shades = [by_product[shade::8] for shade in range(8)]
orders = {
    "by product": [by_product],
    "by shade": [sum(shades, [])],
    "shuffled": [random.Random(3).sample(by_product, len(by_product))],
    "eight imports": shades,
}
for order, imports in orders.items():
    run(order, "init")
    rows = {}
    for changes in imports:
        numbers = load(order, rows, changes)
    assert numbers["stored bytes"] <= 0.20 * numbers["row bytes"], (order, numbers)


def seconds_to_import(products):
    changes = catalog.small_products(products)
    random.Random(4).shuffle(changes)
    run(f"{products} products", "init")
    return seconds(f"{products} products", "import", input=catalog.as_lines(changes))


# Eight times the rows take about 9 times as long. Comparing every pair would take 64 times.
few, many = seconds_to_import(500), seconds_to_import(4000)
assert many < 24 * few, (few, many)

# The README's catalog.
run("readme", "init")
numbers = load("readme", {}, list(catalog.rows(420).items()))
assert numbers["stored bytes"] <= 4_258_175, numbers

# The same catalog, as a spreadsheet saves it on Windows.
exported = run("readme", "export")
run("windows", "init")
run("windows", "import", input="\ufeff".encode() + exported.replace(b"\n", b"\r\n"))
assert run("windows", "export") == exported

# One anchor has every row, and they're then pulled away in order, its own first.
run("family", "init")
rows = {}
wording = catalog.words("family", 90)
numbers = load("family", rows, [(f"{n:05}", f"{wording} {n}") for n in range(30_000)])
assert numbers["whole"] == 1, numbers
numbers = load("family", rows, [(f"{n:05}", catalog.words(n, 40)) for n in range(30_000)])
assert numbers["hidden copies"] == 0 and numbers["saved bytes"] == 0, numbers

# Two rows of 30 MB, which differ by a few bytes in the middle.
run("long", "init")
text = random.Random(2).randbytes(30_000_000)
edited = text[:1_000_001] + b"new" + text[1_000_001:]
run("long", "put", "a", input=text)
run("long", "put", "b", input=edited)
assert report("long")["stored bytes"] < len(text) + 1000
assert run("long", "remove", "a").startswith(b"promoted b")
assert run("long", "get", "b") == edited

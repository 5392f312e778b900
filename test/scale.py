#!/usr/bin/env python3
"""Runs the built program on far more rows than a real catalog has, and on very long ones."""
import os
import random
import sys

sys.dont_write_bytecode = True
import catalog
from program import report, run, seconds


def load(store, *imports):
    """Makes a store, and checks it after each of these imports. Returns the report after each."""
    run(store, "init")
    rows, reports = {}, []
    for edits in imports:
        run(store, "import", input=catalog.as_lines(edits))
        rows.update(edits)
        assert run(store, "export") == catalog.as_lines(sorted(rows.items()))
        assert run(store, "check") == b"ok\n"
        numbers = report(store)
        assert numbers["rows"] == len(rows)
        assert numbers["row bytes"] == sum(len(row) for row in rows.values())
        assert numbers["file bytes"] == os.path.getsize(f"{store}/pages")
        reports.append(numbers)
    return reports


def check_new_formulas():
    """A catalog arrives in no order, and then every product gets a new formula."""
    first = list(catalog.rows(200).items())
    random.Random(1).shuffle(first)
    for numbers in load("catalog", first, list(catalog.rows(200, formula=1).items())):
        assert numbers["stored bytes"] < 0.10 * numbers["row bytes"], numbers
        assert numbers["file bytes"] < 0.33 * numbers["row bytes"], numbers


def check_small_products():
    """They arrive one after another, a shade at a time, in no order, and in eight imports."""
    by_product = catalog.small_products(2000)
    shades = [by_product[shade::8] for shade in range(8)]
    orders = {
        "by product": [by_product],
        "by shade": [sum(shades, [])],
        "shuffled": [random.Random(3).sample(by_product, len(by_product))],
        "eight imports": shades,
    }
    for order, imports in orders.items():
        numbers = load(order, *imports)[-1]
        assert numbers["stored bytes"] <= 0.20 * numbers["row bytes"], (order, numbers)


def check_growth_of_time():
    """Eight times the rows take about 9 times as long. Comparing every pair would take 64 times."""

    def seconds_to_import(products):
        rows = catalog.small_products(products)
        random.Random(4).shuffle(rows)
        run(f"{products} products", "init")
        return seconds(f"{products} products", "import", input=catalog.as_lines(rows))

    few, many = seconds_to_import(500), seconds_to_import(4000)
    assert many < 24 * few, (few, many)


def check_large_catalog():
    """The README's catalog is as small as it says, and has the same rows if saved on Windows."""
    [numbers] = load("readme", list(catalog.rows(420).items()))
    assert numbers["stored bytes"] <= 4_258_175, numbers

    exported = run("readme", "export")
    run("windows", "init")
    run("windows", "import", input="\ufeff".encode() + exported.replace(b"\n", b"\r\n"))
    assert run("windows", "export") == exported


def check_one_family():
    """One anchor has every row, and they're then pulled away in order, its own first."""
    wording = catalog.words("family", 90)
    together, apart = load(
        "family",
        [(f"{n:05}", f"{wording} {n}") for n in range(30_000)],
        [(f"{n:05}", catalog.words(n, 40)) for n in range(30_000)],
    )
    assert together["whole"] == 1, together
    assert apart["hidden copies"] == 0 and apart["saved bytes"] == 0, apart


def check_long_rows():
    """Two rows of 30 MB differ by a few bytes in the middle."""
    run("long", "init")
    text = random.Random(2).randbytes(30_000_000)
    edited = text[:1_000_001] + b"new" + text[1_000_001:]
    run("long", "put", "a", input=text)
    run("long", "put", "b", input=edited)
    assert report("long")["stored bytes"] < len(text) + 1000
    assert run("long", "remove", "a").startswith(b"promoted b")
    assert run("long", "get", "b") == edited


check_new_formulas()
check_small_products()
check_growth_of_time()
check_large_catalog()
check_one_family()
check_long_rows()

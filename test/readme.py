#!/usr/bin/env python3
"""Runs the README's example, which has to print what's shown, and then its backup and restore."""
import os
import pathlib
import re
import subprocess
import sys

sys.dont_write_bytecode = True
import program


def shell(commands):
    environment = os.environ | {"PATH": f"{os.getcwd()}:{os.environ['PATH']}"}
    return subprocess.check_output(["sh", "-ec", commands], env=environment, text=True)


readme = (pathlib.Path(__file__).resolve().parent.parent / "README.md").read_text()
example, printed, backup = re.findall(r"^```\w+\n(.*?)^```", readme, re.M | re.S)
os.symlink(program.PATH, "rowdiff")
assert shell(example) == printed

rows = program.run("products", "export")
assert shell(backup) == "ok\n" and program.run("products", "export") == rows

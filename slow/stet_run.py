#!/usr/bin/env python3
"""Starts the service as README.md says, which makes a slower build, and edits suppliers' lists.

Run it from the project's top, with PORT set to a free port.
"""
import os
import sys
import tempfile

sys.path.insert(0, "test")
import largest
import slow_lists
from harness import run


def every_change_alone():
    slow_lists.every_change(callers=1)


def ordinary_customers():
    """Their supplier still gets its warnings."""
    largest.many_customers(30_000)


with tempfile.TemporaryDirectory() as data:
    os.environ["DATA"] = data  # So with-database gives it an empty database of its own.
    run(slow_lists.CASES + [every_change_alone, ordinary_customers], ["kit/bin/with-database", "stet", "run"])

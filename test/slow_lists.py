#!/usr/bin/env python3
"""Edits a supplier whose customer's lists are built to be slow. slow/stet_run.py runs this under `stet run`."""
import random

from harness import delete, expect, load, record, run, verdict


def expect_saved(method, path, body=None):
    """These edits harm nobody, so each warning is empty unless it's null."""
    reply = expect(200, method, path, body)
    assert reply.get("pushed_over") in (None, []) and reply["broken"] in (None, []), reply


def unsorted_customer():
    """Unsorted blocks of both families take several times as long to try as sorted ones."""
    random.seed(1)
    r = random.randrange
    for i in range(7):
        terms = [random.choice([f"ip4:{r(1,99)}.{r(99)}.{r(99)}.{r(99)}", f"ip6:{r(1,65536):x}::1"]) for _ in range(3500)]
        load(f"n{i}.example", terms)
    expect_saved("PUT", "/hosts/sup.example", {"addresses": ["192.0.2.50"]})
    load("sup.example", ["ip4:192.0.2.1", "a", "-all"])
    load("old.example", ["-all"])
    ending = ["include:sup.example", "ip4:0.0.0.0/0", "ip6:::/0", "include:old.example"]
    load("cust.example", [f"include:n{i}.example" for i in range(7)] + ending)
    assert delete("old.example") in (None, [])

    expect_saved("PUT", "/domains/sup.example", record(["ip4:192.0.2.2", "a", "-all"]))
    expect_saved("PUT", "/hosts/sup.example", {"addresses": ["192.0.2.51"]})
    assert verdict("sup.example", "192.0.2.2") == "pass" and verdict("sup.example", "192.0.2.51") == "pass"


CASES = [unsorted_customer]

if __name__ == "__main__":
    run(CASES)

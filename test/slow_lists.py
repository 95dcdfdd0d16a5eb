#!/usr/bin/env python3
"""Edits a supplier whose customer's lists are built to be slow. slow/stet_run.py runs this under `stet run`."""
import functools
import random
from concurrent.futures import ThreadPoolExecutor

from harness import delete, expect, ip4_terms, load, load_host, record, run, verdict


def expect_harmless(reply):
    """Each warning is empty unless it's null."""
    assert reply["pushed_over"] in (None, []) and reply["broken"] in (None, []), reply


def unsorted_customer():
    """Unsorted blocks of both families take several times as long to try as sorted ones."""
    random.seed(1)
    r = random.randrange
    for i in range(7):
        terms = [random.choice([f"ip4:{r(1,99)}.{r(99)}.{r(99)}.{r(99)}", f"ip6:{r(1,65536):x}::1"]) for _ in range(3500)]
        load(f"n{i}.example", terms)
    expect_harmless(load_host("sup.example", ["192.0.2.50"]))
    load("sup.example", ["ip4:192.0.2.1", "a", "-all"])
    load("old.example", ["-all"])
    ending = ["include:sup.example", "ip4:0.0.0.0/0", "ip6:::/0", "include:old.example"]
    load("cust.example", [f"include:n{i}.example" for i in range(7)] + ending)
    assert delete("old.example") in (None, [])

    expect_harmless(load("sup.example", ["ip4:192.0.2.2", "a", "-all"]))
    expect_harmless(load_host("sup.example", ["192.0.2.51"]))
    assert verdict("sup.example", "192.0.2.2") == "pass" and verdict("sup.example", "192.0.2.51") == "pass"


def long_name(label):
    return f"{label}.{'.'.join(['x' * 60] * 3)}.test"


def drawn_blocks(draw, count):
    return [
        draw.choice(["", "-", "~"]) + draw.choice([f"ip4:9.{draw.randrange(99)}.{draw.randrange(99)}.1", f"ip6:{draw.randrange(1, 4096):x}::1"])
        for _ in range(count)
    ]


@functools.cache
def slow_shapes():
    """Terms that take long to follow, each for another reason."""
    draw = random.Random(2)
    for i in range(8):
        load(f"mixed{i}.test", drawn_blocks(draw, 3500))
        load(f"sorted{i}.test", ip4_terms(10 + i, 3500))
    mail_hosts = [long_name(f"m{i}") for i in range(10)]
    for name in mail_hosts:
        load_host(name, [f"2001:{draw.randrange(65536):x}::1" for _ in range(500)])
    load_host(long_name("mx"), mx=mail_hosts)
    return {
        "mixed": [f"include:mixed{i}.test" for i in range(8)],
        "sorted": [f"include:sorted{i}.test" for i in range(8)],
        "named": ["include:mixed0.test"] + [f"mx:{long_name('mx')}"] * 7,
    }


def every_change(callers=18):
    """However their customers are slow, and however many changes wait their turn, each is saved."""
    shapes, changes = slow_shapes(), []
    for shape, terms in shapes.items():
        kept, gone = f"kept.{shape}{callers}.test", f"gone.{shape}{callers}.test"
        for name in [kept, gone]:
            load_host(name)
            load(name, ["-all"])
        suppliers = [f"{kind}:{name}" for name in [gone, kept] for kind in ["include", "a"]]
        load(f"customer.{shape}{callers}.test", terms + ["ip4:0.0.0.0/0", "ip6:::/0"] + suppliers)
        for kind, body in [("domains", record(["a", "include:typo.test"])), ("hosts", {"addresses": ["192.0.2.1"]})]:
            changes += [("DELETE", f"/{kind}/{gone}"), ("POST", f"/{kind}/{kept}/preview", body), ("PUT", f"/{kind}/{kept}", body)]

    with ThreadPoolExecutor(callers) as pool:
        list(pool.map(lambda change: expect(200, *change), changes))
    for shape in shapes:
        assert verdict(f"kept.{shape}{callers}.test", "192.0.2.1") == "pass"
        for kind in ["domains", "hosts"]:
            expect(404, "GET", f"/{kind}/gone.{shape}{callers}.test")


CASES = [unsorted_customer, every_change]

if __name__ == "__main__":
    run(CASES)

#!/usr/bin/env python3
"""Runs the built server on full hosts, and on as many a, mx and redirect terms as fit."""
import os
from concurrent.futures import ThreadPoolExecutor

from harness import expect, load, load_host, record, run, shorten, spaced_addresses, usage, verdict

CUSTOMERS = int(os.environ.get("CUSTOMERS", 1000))


def longest_addresses(group):
    return [f"2001:{0x1000 + group:x}:{0x1000 + i:x}:1111:1111:1111:1111:1111" for i in range(500)]


def fullest_mx():
    names = [f"m{i}.{'.'.join(['x' * 60] * 4)}.test" for i in range(10)]
    for i, name in enumerate(names):
        load_host(name, longest_addresses(i))
    load_host("full.test", longest_addresses(10), names)
    load("full.test", ["mx"] * 10 + ["-all"])
    assert usage("full.test")["lookups"] == 10
    assert verdict("full.test", longest_addresses(9)[-1]) == "pass" and verdict("full.test", "::1") == "fail"
    assert shorten("full.test")["written_out"] == []
    assert shorten("full.test", 422, max_lookups=0)["code"] == "too_long"

    load("full.test", ["mx//32", "-all"])
    assert shorten("full.test", max_lookups=0)["copied_hosts"] == ["full.test"] + names

    # Too much work is refused in good time, and the list can still be checked and counted.
    load("heavy.test", ["mx:full.test"] * 4000)
    assert shorten("heavy.test", 422)["code"] == "too_large"
    assert usage("heavy.test")["lookups"] is None and verdict("heavy.test", "::1") == "permerror"


def most_terms():
    load_host("many.test", ["192.0.2.1"])
    assert len(load("many.test", ["a"] * 29_997)["record"]) == 60_000
    assert len(shorten("many.test")["written_out"]) == 29_987
    assert shorten("many.test", max_lookups=0)["record"] == "v=spf1 ip4:192.0.2.1"


def most_names():
    """Each name is a row, and the database checks those against the record."""
    for ending in ["a", "b"]:
        assert len(load("hub.test", [f"a:{i:x}.{ending}" for i in range(7100)])["missing_hosts"]) == 7100
    assert expect(200, "DELETE", "/domains/hub.test")["broken"] == []


def longest_redirect():
    """The addresses between the senders are left to the target's `all`."""
    terms = [f"ip6:2001:{i + 1:x}::1" for i in range(3500)] + ["~all"]
    load("target.test", terms)
    load("brand.test", ["redirect=target.test"])
    assert shorten("brand.test", max_lookups=0)["record"].split()[1:] == terms


def most_entries():
    """One request reads at most 16 MiB of lists, and `a` makes the most entries of that."""
    load_host("n0.wide.test", ["192.0.2.1"])
    with ThreadPoolExecutor(2) as pool:
        list(pool.map(lambda i: load(f"n{i}.wide.test", ["a"] * 29_997), range(275)))
    wide = [f"include:n{i}.wide.test" for i in range(275)]
    assert len(load("wide.test", wide)["missing_hosts"]) == 274
    assert usage("wide.test")["is_over_limit"] and verdict("wide.test", "192.0.2.1") == "pass"
    assert expect(200, "POST", "/hosts/n0.wide.test/preview", {})["pushed_over"] == []
    assert load_host("n0.wide.test")["broken"] == []
    assert expect(200, "DELETE", "/hosts/n0.wide.test")["broken"] == ["n0.wide.test", "wide.test"]


def bulky_customers():
    """Each customer's hosts fit in a request, but not both. The shared host still changes."""
    names = [f"n{i}.bulky.test" for i in range(900)]
    for name in names:
        load_host(name, longest_addresses(0))
    assert expect(422, "PUT", "/domains/bulky.test", record(f"a:{name}" for name in names))["code"] == "too_large"
    for customer, part in [("a", names[:450]), ("b", names[450:])]:
        load(f"{customer}.bulky.test", ["a:shared.test"] + [f"a:{name}" for name in part])
    reply = load_host("shared.test", ["192.0.2.1"])
    assert reply["pushed_over"] is None and reply["broken"] is None
    assert verdict("a.bulky.test", "192.0.2.1") == "pass"
    assert expect(200, "DELETE", "/hosts/shared.test")["broken"] is None


def many_customers():
    """Each has a host of its own, and they share ten full mail hosts. Every other one is over the limit."""
    names = [f"m{i}.mailer.test" for i in range(10)]
    for i, name in enumerate(names):
        load_host(name, spaced_addresses(i + 1, 500))

    def load_customer(i):
        load_host(f"c{i}.test", ["192.0.2.1"], names)
        load(f"c{i}.test", ["mx"] + ["a"] * (10 - i % 2) + ["-all"])

    with ThreadPoolExecutor(4) as pool:
        list(pool.map(load_customer, range(CUSTOMERS)))

    assert expect(200, "DELETE", f"/hosts/{names[9]}")["broken"] == sorted(f"c{i}.test" for i in range(CUSTOMERS))
    warned = load_host(names[9])["pushed_over"]
    assert {each["domain"] for each in warned} == {f"c{i}.test" for i in range(0, CUSTOMERS, 2)}


run([fullest_mx, most_terms, most_names, longest_redirect, most_entries, bulky_customers, many_customers])

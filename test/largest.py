#!/usr/bin/env python3
"""Runs the built server on long, deep and widely shared lists."""
import os
import time
from concurrent.futures import ThreadPoolExecutor, wait

from harness import delete, expect, ip4_terms, load, record, run, shorten, usage, verdict

CUSTOMERS = int(os.environ.get("CUSTOMERS", 2000))


def longest_record():
    terms = ip4_terms(1, 4190)
    assert 59_000 < len(load("long.test", terms)["record"]) <= 60_000
    load("ten.test", ["include:long.test"] * 10 + ["-all"])
    assert len(expect(200, "GET", "/domains/ten.test/check?ip=9.9.9.9")["steps"]) == 41_911
    made = shorten("ten.test", max_lookups=0)
    assert made["record"].split()[1:] == terms + ["-all"]
    assert expect(200, "GET", f"/shortenings/{made['id']}")["usage"]["lookups"] == 0
    assert expect(201, "POST", f"/shortenings/{made['id']}/refresh")["record"] == made["record"]

    # Too much work is refused in good time, and the list can still be checked and counted.
    load("heavy.test", ["include:ten.test"] * 90)
    assert shorten("heavy.test", 422)["code"] == "too_large"
    assert usage("heavy.test")["lookups"] == 990 and verdict("heavy.test", "1.0.0.2") == "pass"


def most_blocks():
    load("holes.test", [f"-ip6:{i + 1:x}::1" for i in range(4000)] + ["all"])
    load("sieve.test", ["include:holes.test"] * 3000)
    assert shorten("sieve.test", 422)["code"] == "too_large"


def most_includes():
    """Each include is a row, and the database checks those against the record."""
    for ending in ["a", "b"]:
        assert len(load("hub.test", [f"include:{i:x}.{ending}" for i in range(4250)])["missing"]) == 4250
    assert delete("hub.test") == []


def deepest_chain():
    # Each load counts the whole chain that it's part of, so this joins short chains into longer ones.
    load("n1000.chain.test", ["ip4:192.0.2.1"])
    for depth in sorted(range(1000), key=lambda depth: depth & -depth):
        load(f"n{depth}.chain.test", [f"include:n{depth + 1}.chain.test"])
    assert usage("n0.chain.test")["lookups"] == 1000
    assert shorten("n0.chain.test")["record"] == "v=spf1 ip4:192.0.2.1"


def greedy_customer():
    """Each of their searches tests a million copied lists for changes. This uses deepest_chain's."""
    account = expect(201, "POST", "/accounts", {"name": "greedy", "role": "customer"})["id"]
    token = expect(201, "POST", f"/accounts/{account}/token")["token"]
    load("index.test", ["ip4:0.0.0.0/0", "ip6:::/0"] + [f"include:n{i}.chain.test" for i in range(1000)])
    load("greedy.test", ["include:index.test"])
    path, body = "/domains/greedy.test/shortenings", {"max_lookups": 0}
    with ThreadPoolExecutor(4) as pool:
        list(pool.map(lambda _: expect(201, "POST", path, body, token), range(1000)))

    # There are more searches than database connections.
    with ThreadPoolExecutor(20) as pool:
        began, longest_wait = time.monotonic(), 0
        searches = [pool.submit(expect, 200, "GET", "/shortenings?is_stale=true", None, token) for _ in range(20)]
        while wait(searches, timeout=0.02).not_done:
            asked = time.monotonic()
            assert verdict("n999.chain.test", "192.0.2.1") == "pass"
            longest_wait = max(longest_wait, time.monotonic() - asked)
    assert longest_wait < (time.monotonic() - began) / 3, f"another caller waited {longest_wait:.1f} s"
    assert all(search.result()["items"] == [] for search in searches)


def doubling():
    load("n70.twice.test", ["-all"])
    for depth in reversed(range(70)):
        load(f"n{depth}.twice.test", [f"include:n{depth + 1}.twice.test"] * 2)
    assert usage("n62.twice.test")["lookups"] == 510 and usage("n0.twice.test")["lookups"] is None
    assert shorten("n0.twice.test", 409)["code"] == "endless_include"


def most_text():
    """One request reads at most 16 MiB of lists, and `all` makes the most entries of that."""
    for i in range(285):
        load(f"n{i}.wide.test", ["-all"] + ["all"] * 14_990)
    wide = [f"include:n{i}.wide.test" for i in range(285)]
    assert expect(422, "PUT", "/domains/wide.test", record(wide))["code"] == "too_large"
    assert len(expect(200, "POST", "/domains/wide.test/preview", record(wide[:275]))["pushed_over"]) == 1
    assert len(load("wide.test", wide[:275])["pushed_over"]) == 1
    assert usage("wide.test")["lookups"] == 275 and verdict("wide.test", "9.9.9.9") == "permerror"
    assert len(shorten("wide.test")["written_out"]) == 265


def expect_edit_takes_effect(supplier):
    """The lists around it are too large to count. So the edit can't say whom it pushes over, and
    mustn't say nobody, but it's saved like any other."""
    made = shorten(supplier)
    edit = record(["~ip4:192.0.2.1"])
    assert expect(200, "POST", f"/domains/{supplier}/preview", edit)["pushed_over"] is None
    assert expect(200, "PUT", f"/domains/{supplier}", edit)["pushed_over"] is None
    assert verdict(supplier, "192.0.2.1") == "softfail"
    assert expect(200, "GET", f"/shortenings/{made['id']}")["is_stale"]


def bulky_customers():
    """Each customer's lists fit in a request, but not both. This uses the lists of most_text."""
    load("shared.test", ["-all"])
    load("reseller.test", ["include:shared.test"])
    for name, part in [("a", range(143)), ("b", range(143, 285))]:
        load(f"{name}.bulky.test", ["include:reseller.test"] + [f"include:n{i}.wide.test" for i in part])
    expect_edit_takes_effect("shared.test")
    expect_edit_takes_effect("reseller.test")
    assert load("reseller.test", ["include:typo.test"])["broken"] is None
    assert delete("reseller.test") is None


def costly_customers():
    """No first probe settles their counts, so each takes most of a request's effort."""
    for i in range(4):
        load(f"n{i}.costly.test", ip4_terms(10 + i, 3500))
    load("burdened.test", ["ip4:192.0.2.1"])
    for name in ["a", "b"]:
        terms = [f"include:n{i}.costly.test" for i in range(4)] + ["ip4:0.0.0.0/0", "ip6:::/0"]
        load(f"{name}.costly.test", terms + ["include:burdened.test"])
    expect_edit_takes_effect("burdened.test")
    assert load("burdened.test", ["-all"])["broken"] == []


def costly_to_break():
    """No sender reaches their last include, and finding that out takes all of an allowance. So
    does counting them. This uses the lists of costly_customers."""
    load("doomed.test", ["-all"])
    for name in ["a", "b", "c"]:
        terms = [f"include:n{i}.costly.test" for i in range(4)] + ["ip4:0.0.0.0/0", "ip6:::/0"]
        load(f"{name}.doomed.test", terms + ["include:doomed.test"])
    typo = record(["ip4:192.0.2.1", "include:typo.test"])
    for method, path in [("POST", "/domains/doomed.test/preview"), ("PUT", "/domains/doomed.test")]:
        reply = expect(200, method, path, typo)
        assert reply["broken"] is None and reply["pushed_over"] is None
    assert verdict("doomed.test", "192.0.2.1") == "pass"
    assert delete("doomed.test") is None


def many_customers(count=CUSTOMERS):
    load("leaf.test", ip4_terms(2, 20))
    load("supplier.test", ip4_terms(3, 200))

    # Every other customer is at the limit.
    def load_customer(i):
        load(f"c{i}.test", ["include:supplier.test"] + ["include:leaf.test"] * (9 - i % 2) + ["-all"])

    with ThreadPoolExecutor(4) as pool:
        list(pool.map(load_customer, range(count)))

    looped = record(ip4_terms(3, 200) + ["include:supplier.test"])
    assert len(expect(200, "POST", "/domains/supplier.test/preview", looped)["pushed_over"]) == count + 1
    warned = load("supplier.test", ip4_terms(3, 200) + ["include:leaf.test"])["pushed_over"]
    assert {each["domain"] for each in warned} == {f"c{i}.test" for i in range(0, count, 2)}

    customers = sorted(f"c{i}.test" for i in range(count))
    typo = record(ip4_terms(3, 200) + ["include:typo.test"])
    assert expect(200, "POST", "/domains/supplier.test/preview", typo)["broken"] == customers + ["supplier.test"]
    assert delete("supplier.test") == customers


if __name__ == "__main__":
    run([
        longest_record, most_blocks, most_includes, deepest_chain, greedy_customer, doubling,
        most_text, bulky_customers, costly_customers, costly_to_break, many_customers,
    ])

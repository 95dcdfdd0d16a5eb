#!/usr/bin/env python3
"""Runs the built server on the most blocks that one shortening can write out and merge."""
import ipaddress

from harness import expect, load, run, shorten

HOLES = [f"ip6:{i + 1:x}::1" for i in range(3700)]


def shortened(domain):
    made = shorten(domain, max_lookups=0)
    assert expect(201, "POST", f"/shortenings/{made['id']}/refresh")["record"] == made["record"]
    return made["record"].split()[1:]


def most_halves():
    """Each hole takes over a hundred blocks to go around, and another list fills them all."""
    load("holes.test", [f"-{hole}" for hole in HOLES] + ["ip6:::/0"])
    load("plugs.test", HOLES)
    load("whole.test", ["include:holes.test", "include:plugs.test", "-all"])
    assert shortened("whole.test") == ["ip6:::/0", "-all"]


def most_refused_merges():
    """Every block tries to merge into the last one, and only the last hole is in the way."""
    load("stuck.test", ["include:holes.test", f"-{HOLES[-1]}", "ip6:::/0"])
    assert shorten("stuck.test", 422, max_lookups=0)["code"] == "too_large"


def deepest_nesting():
    """Every block that's written out lies inside 81 of the domain's own."""
    for part in range(4):
        holes = [f"-ip6:{ipaddress.IPv6Address(part << 44 | i << 32)}" for i in range(3000)]
        load(f"n{part}.deep.test", holes + [f"ip6:::{part}000:0:0/84"])
    includes = [f"include:n{part}.deep.test" for part in range(4)]
    load("deep.test", includes + [f"ip6:::/{bits}" for bits in range(81)])
    assert shortened("deep.test") == ["ip6:::/0"]

    load("deep.test", includes + ["-ip6:::3000:0:0/84"] + [f"ip6:::/{bits}" for bits in range(81)])
    assert shorten("deep.test", 422, max_lookups=0)["code"] == "too_large"


run([most_halves, most_refused_merges, deepest_nesting])

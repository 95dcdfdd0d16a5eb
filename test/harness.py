"""Starts the built server for a script, and calls it."""
import http.client
import ipaddress
import json
import os
import subprocess
import time

TOKEN = "the admin's token for this script"


def call(method, path, body=None, token=TOKEN):
    connection = http.client.HTTPConnection("127.0.0.1", int(os.environ["PORT"]), timeout=60)
    headers = {"authorization": f"Bearer {token}", "content-type": "application/json"}
    started = time.monotonic()
    connection.request(method, path, body is not None and json.dumps(body) or None, headers)
    reply = connection.getresponse()
    text = reply.read()
    connection.close()
    if (seconds := time.monotonic() - started) > 0.2:
        print(f"{seconds:.1f} s: {method} {path} {reply.status}", flush=True)
    return reply.status, json.loads(text) if text.startswith(b"{") else text


def expect(status, method, path, body=None, token=TOKEN):
    got, reply = call(method, path, body, token)
    assert got == status, (method, path, got, str(reply)[:300])
    return reply


def record(terms):
    return {"record": " ".join(["v=spf1", *terms])}


def load(domain, terms):
    return expect(200, "PUT", f"/domains/{domain}", record(terms))


def load_host(name, addresses=(), mx=()):
    return expect(200, "PUT", f"/hosts/{name}", {"addresses": list(addresses), "mx": list(mx)})


def delete(domain):
    """Returns the domains that it broke."""
    reply = expect(200, "DELETE", f"/domains/{domain}")
    expect(404, "GET", f"/domains/{domain}")
    return reply["broken"]


def verdict(domain, ip):
    return expect(200, "GET", f"/domains/{domain}/check?ip={ip}")["verdict"]


def usage(domain):
    return expect(200, "GET", f"/domains/{domain}")["usage"]


def shorten(domain, status=201, max_lookups=10):
    return expect(status, "POST", f"/domains/{domain}/shortenings", {"max_lookups": max_lookups})


def spaced_addresses(group, count):
    """They have gaps between them, so that no two can be joined."""
    return [str(ipaddress.ip_address((group << 24) + 2 * i)) for i in range(count)]


def ip4_terms(group, count):
    return [f"ip4:{address}" for address in spaced_addresses(group, count)]


def wait_until_ready():
    for _ in range(1200):
        try:
            if call("GET", "/healthz")[0] == 200:
                return
        except OSError:
            pass
        time.sleep(0.1)
    raise SystemExit("the server didn't start")


def run(cases, command=None):
    with open("server.log", "w") as log:
        server = subprocess.Popen(command or [os.environ["PROGRAM"]], env={**os.environ, "ADMIN_TOKEN": TOKEN}, stderr=log)
        try:
            wait_until_ready()
            for case in cases:
                began = time.monotonic()
                case()
                print(f"{case.__name__}: {time.monotonic() - began:.1f} s", flush=True)
        finally:
            server.terminate()
            server.wait()

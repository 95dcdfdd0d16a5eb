# Mail Sender Policy Tracer

An HTTP service that follows domains' nested lists of permitted mail senders. Staff load copies of the
lists, as SPF records with `ip4`, `ip6`, `include` and `all`. The service explains the verdict for any
address, warns which domains an edit pushes over the limit of ten lookups, and shortens lists that
need too many. It keeps its data in Postgres, and makes no DNS queries.

## Running it
Postgres 14 or later has to be installed.

    export ADMIN_TOKEN=$(openssl rand -hex 16)
    stet run    # serves http://127.0.0.1:8080, on a development database

A built program takes its database from `DATABASE_URL`, and its address from `HOST` and `PORT`. In
another shell, with the same `ADMIN_TOKEN`:

    api() { path=$1; shift; curl -s "127.0.0.1:8080$path" -H "Authorization: Bearer $ADMIN_TOKEN" "$@"; echo; }
    api /domains/mailer.example -X PUT --json '{"record": "v=spf1 -ip4:192.0.2.0/25 ip4:192.0.2.0/24 -all"}'
    api /domains/shop.example -X PUT --json '{"record": "v=spf1 include:mailer.example -all"}'

    # Why does this address pass?
    api '/domains/shop.example/check?ip=192.0.2.200'

    # Who would this edit break?
    api /domains/mailer.example/preview --json '{"record": "v=spf1 include:shop.example"}'

    # This proposes "v=spf1 ip4:192.0.2.128/25 -all", which goes stale when the mailer's list changes.
    api /domains/shop.example/shortenings --json '{"max_lookups": 0}'
    api /domains/mailer.example -X PUT --json '{"record": "v=spf1 ip4:198.51.100.0/24 -all"}'
    api '/shortenings?is_stale=true'
    api /shortenings/1/refresh -X POST

    # Add a customer, and get their token.
    api /accounts --json '{"name": "ann", "role": "customer"}'
    api /accounts/2/token -X POST

## Routes
| Route | Who | What it does |
|-|-|-|
| `POST /accounts` | Staff | Adds an account with a `name`, and a `role` of `customer` or `staff` |
| `POST /accounts/:id/token` | Staff | Issues its token, and ends the last one |
| `PUT /domains/:domain` | Staff | Loads a `record`. Replies with the domains it `pushed_over`, and includes that are `missing` |
| `POST /domains/:domain/preview` | Staff | Gives the same reply, and saves nothing |
| `DELETE /domains/:domain` | Staff | Deletes the list |
| `GET /domains` | Signed in | Pages through the lists |
| `GET /domains/:domain` | Signed in | Shows one, with its `usage`: the most lookups that any address needs, and such an address |
| `GET /domains/:domain/check?ip=` | Signed in | Gives the `verdict`, its `reason`, the `lookups` and the `steps` that were tried |
| `POST /domains/:domain/shortenings` | Signed in | Proposes and saves a shortened `record`, with the includes that were `written_out`. Send `{}`, or `max_lookups` from 0 to 10 |
| `GET /shortenings` | Owner or staff | Pages through them, each with `is_stale` and the lists that `changed`. Takes `?is_stale=` |
| `GET /shortenings/:id` | Owner or staff | Shows one, with its `usage` as of now |
| `POST /shortenings/:id/refresh` | Owner or staff | Shortens the original again, as a new one that belongs to the caller |
| `DELETE /shortenings/:id` | Owner | Deletes it |

A verdict is `pass`, `fail`, `softfail`, `neutral` or `permerror`. A page takes `limit`, and `after`
from the last page's `next`. A write that's sent again with the same `idempotency-key` header gets
its first reply. NOTES.md has the finer rules and the size limits.

## What's proved
These hold for every IPv4 and IPv6 address and any set of lists, once they've been read into memory.
They're measured against the short definition of a receiver in src/receiver.stet.

- A check ends as a receiver's would, after the same number of lookups: entries are tried in order,
  repeats count, and the eleventh lookup is an error.
- A list's count is exactly the most that any address needs, and it's called over the limit just when
  a receiver would give up on some address.
- Of the lists that were fetched for an edit, the warning names just those that it pushes over.
- A shortened list, read with the limit, gives every address the verdict that the original gives with
  no limit. No address gets an error from it, or needs more than `max_lookups`. That's for the lists
  as they stood when it was made.

## What's only tested
- Reading and writing records, the addresses that a prefix stands for, and the names of verdicts.
  These are also run against a separate plain receiver, on generated lists.
- The steps and the wording of an explanation.
- That a list is only refused shortening for a good reason, and which includes are written out.
- Fetching the right lists from the database, including all those that an edit affects.
- Staleness, including which lists count as copied and an edit that races with a shortening. The
  database also refuses any update that changes a list and keeps its revision.
- That two edits at once still warn, and who may use each route.
- Long, deep and widely shared lists on the built server, in test/largest.py.

# Reviews

## 2027-01-09, of e381c5d
One bug was found.

### What was tried
All of it went through the built server, on Postgres.
- About 760 drawn sets of lists and hosts, with 30,000 edits, deletions, publications and shortenings,
  against a receiver written for this review. Verdicts, counts, warnings, originals, what's copied and
  staleness all agreed, and no blocks were left that could be merged.
- Some 90 odd records, addresses, hosts and queries, including quoted pieces and modifiers.
- A stranger, another customer, repeated writes, two edits at once, 1,030 shortenings racing for an
  account's 1,000 places, and a kill and restart while busy. No acknowledged write was lost.
- A supplier with 30,000 customers, whose edits took under a second each, and lists built to be slow.

### Bugs
**1. Separate TXT records, one to a line, are joined into one, and can silently lose a term.** A DNS tool
prints each of a domain's TXT records on a line of its own, and a domain often has several. As staff:

    PUT /hosts/office.example       {"addresses": ["192.0.2.10"], "mx": ["mail.office.example"]}
    PUT /hosts/mail.office.example  {"addresses": ["192.0.2.25"]}
    PUT /domains/office.example     {"record": "\"v=spf1 a mx\"\n\"google-site-verification=abc\"\n"}
    GET /domains/office.example/check?ip=192.0.2.25

- **The right answer:** the load gets 400 and saves nothing. NOTES.md says that a record in quoted pieces
  "gets 400 if it has anything but spaces around them", and these have a line break between them. A
  receiver reads only the first line, and gives 192.0.2.25 `pass`.
- **What it did:** the load got 200 with no warning, and saved `v=spf1 a`, without the `mx`. The check
  gave `neutral`.

These also got 200, where `\n` is a line break:

| Sent | Saved |
|-|-|
| `"v=spf1 a mx"\n"v=spf1 include:b.example -all"` | `v=spf1 a include:b.example -all` |
| `"v=spf1 redirect=_spf.example.com"\n"8f3kq2"` | `v=spf1 redirect=_spf.example.com8f3kq2` |

The first is a domain with two SPF records, for which a receiver gives every sender `permerror`. Here
b.example's sender got `pass`, and the domain's own mail host got `fail`.

### For the owner to decide
These follow README.md or NOTES.md, or fall in a gap that they name, but could hurt a user. Each was seen.

1. **A supplier that staff remove can come back.** news.example is `v=spf1 ip4:192.0.2.64/26 -all`, and
   shop.example is `v=spf1 ip4:192.0.2.0/24 include:news.example -all`. Any customer shortens it with
   `max_lookups` 0, which merges to `v=spf1 ip4:192.0.2.0/24 -all`. Later the shop drops the supplier, and
   staff load its list without the include. That's the same text, so it counts as publishing, and the
   reply doesn't say so. Shortening with `{}` then proposes `include:news.example` again. Once news.example
   moves to 203.0.113.0/24, shortening with `max_lookups` 0 passes that range. Deleting and reloading the
   domain brings the original back, and staff can't delete the customer's shortened list. Should staff be
   able to say that a load isn't a publication?
2. **A publication that goes wrong gets the same reply as one that goes right.** Should the reply say
   whether the load published, and whether what it published was stale?
   - If the supplier moves from 192.0.2.1 to 192.0.2.2 before staff load the shortened record, the load
     has no warning, and 192.0.2.2 gets `fail`. Only the shortened list itself shows that it's stale.
   - If the customer deletes their shortened list before staff load its record, the domain gets no
     original. After the supplier moves, a new shortening has the old address, and is called fresh.
3. **The limit on empty DNS answers isn't modelled.** With three hosts that have no addresses,
   `v=spf1 a:e0.example a:e1.example a:e2.example ip4:192.0.2.1 -all` gives 192.0.2.1 `pass`, and is
   shortened to itself. A real receiver may give `permerror`. Should a check warn of that?
4. **Some records that RFC 7208 makes a `permerror` for everyone are accepted.** Each of these gives
   192.0.2.1 `pass`. Should they get 400?
   - `v=spf1 ip4:192.0.2.1 a:192.0.2.2 -all`, with an address where a name belongs.
   - `v=spf1 ip4:192.0.2.1 exp=a.example exp=b.example -all`, with two `exp`.

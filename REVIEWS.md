# Reviews

## 2027-01-09, of e381c5d
One bug was found.

### What was tried
All of it went through the built server, on Postgres.
- About 760 drawn sets of lists and hosts, with 30,000 edits, deletions, publications and shortenings,
  against a receiver written for this review. Verdicts, counts, warnings, originals, what's copied and
  staleness all agreed, and no blocks were left that could be merged.
- Some 90 odd records, addresses, hosts and queries, including quoted pieces and modifiers.
- A stranger, another customer, repeated writes, two edits at once, 1,030 shortenings racing for an
  account's 1,000 places, and a kill and restart while busy. No acknowledged write was lost.
- A supplier with 30,000 customers, whose edits took under a second each, and lists built to be slow.

### Bugs
**1. Separate TXT records, one to a line, are joined into one, and can silently lose a term.** A DNS tool
prints each of a domain's TXT records on a line of its own, and a domain often has several. As staff:

    PUT /hosts/office.example       {"addresses": ["192.0.2.10"], "mx": ["mail.office.example"]}
    PUT /hosts/mail.office.example  {"addresses": ["192.0.2.25"]}
    PUT /domains/office.example     {"record": "\"v=spf1 a mx\"\n\"google-site-verification=abc\"\n"}
    GET /domains/office.example/check?ip=192.0.2.25

- **The right answer:** the load gets 400 and saves nothing. NOTES.md says that a record in quoted pieces
  "gets 400 if it has anything but spaces around them", and these have a line break between them. A
  receiver reads only the first line, and gives 192.0.2.25 `pass`.
- **What it did:** the load got 200 with no warning, and saved `v=spf1 a`, without the `mx`. The check
  gave `neutral`.

These also got 200, where `\n` is a line break:

| Sent | Saved |
|-|-|
| `"v=spf1 a mx"\n"v=spf1 include:b.example -all"` | `v=spf1 a include:b.example -all` |
| `"v=spf1 redirect=_spf.example.com"\n"8f3kq2"` | `v=spf1 redirect=_spf.example.com8f3kq2` |

The first is a domain with two SPF records, for which a receiver gives every sender `permerror`. Here
b.example's sender got `pass`, and the domain's own mail host got `fail`.

### For the owner to decide
These follow README.md or NOTES.md, or fall in a gap that they name, but could hurt a user. Each was seen.

1. **A supplier that staff remove can come back.** news.example is `v=spf1 ip4:192.0.2.64/26 -all`, and
   shop.example is `v=spf1 ip4:192.0.2.0/24 include:news.example -all`. Any customer shortens it with
   `max_lookups` 0, which merges to `v=spf1 ip4:192.0.2.0/24 -all`. Later the shop drops the supplier, and
   staff load its list without the include. That's the same text, so it counts as publishing, and the
   reply doesn't say so. Shortening with `{}` then proposes `include:news.example` again. Once news.example
   moves to 203.0.113.0/24, shortening with `max_lookups` 0 passes that range. Deleting and reloading the
   domain brings the original back, and staff can't delete the customer's shortened list. Should staff be
   able to say that a load isn't a publication?
2. **A publication that goes wrong gets the same reply as one that goes right.** Should the reply say
   whether the load published, and whether what it published was stale?
   - If the supplier moves from 192.0.2.1 to 192.0.2.2 before staff load the shortened record, the load
     has no warning, and 192.0.2.2 gets `fail`. Only the shortened list itself shows that it's stale.
   - If the customer deletes their shortened list before staff load its record, the domain gets no
     original. After the supplier moves, a new shortening has the old address, and is called fresh.
3. **The limit on empty DNS answers isn't modelled.** With three hosts that have no addresses,
   `v=spf1 a:e0.example a:e1.example a:e2.example ip4:192.0.2.1 -all` gives 192.0.2.1 `pass`, and is
   shortened to itself. A real receiver may give `permerror`. Should a check warn of that?
4. **Some records that RFC 7208 makes a `permerror` for everyone are accepted.** Each of these gives
   192.0.2.1 `pass`. Should they get 400?
   - `v=spf1 ip4:192.0.2.1 a:192.0.2.2 -all`, with an address where a name belongs.
   - `v=spf1 ip4:192.0.2.1 exp=a.example exp=b.example -all`, with two `exp`.

## 2027-01-09, of 5ecc58a
A second review of the same code, which looked where the first didn't. It found two bugs: one that was
only seen under `stet run`, and one that's harmless. The first review's bug is still open.

### What was tried
All of it went through the server, on Postgres, under `stet run` or as built by `stet build`.
- Upgrading one database through three earlier builds to this one, with drawn edits, shortenings and
  publications on each. Records, verdicts, staleness and tokens were kept, and every old shortened list
  could be refreshed.
- Two servers on one database, with 300 pairs of racing edits. Then 3,200 writes with keys, retried
  while the database's connections were being cut. None was lost or done twice, and each kept its warning.
- Paging through 30,000 lists, 30,000 hosts and 60,000 shortened lists. A supplier with a million
  customers, put in by SQL, whose edit was saved in 6 s.
- Many edits queued at once, and lists that are slow for their size: unsorted ones, and long names.
- Misspelled and repeated JSON fields, odd cursors and ids, keys reused after deletions, and README.md's
  example.

### Bugs
**1. Under `stet run`, one customer's lists can keep a supplier's edits from ever being saved.** The lists
are built to be slow, but are within every limit. As staff, load n0.example to n6.example, each with
`v=spf1` and a fresh draw of these terms, in Python after `random.seed(1); r = random.randrange`:

    [random.choice([f"ip4:{r(1,99)}.{r(99)}.{r(99)}.{r(99)}", f"ip6:{r(1,65536):x}::1"]) for _ in range(3500)]

Then, where `…` stands for the includes of n1 to n5:

    PUT /hosts/sup.example       {"addresses": ["192.0.2.50"]}
    PUT /domains/sup.example     {"record": "v=spf1 ip4:192.0.2.1 a -all"}
    PUT /domains/old.example     {"record": "v=spf1 -all"}
    PUT /domains/cust.example    {"record": "v=spf1 include:n0.example … include:n6.example include:sup.example ip4:0.0.0.0/0 ip6:::/0 include:old.example"}
    DELETE /domains/old.example
    PUT /domains/sup.example     {"record": "v=spf1 ip4:192.0.2.2 a -all"}
    PUT /hosts/sup.example       {"addresses": ["192.0.2.51"]}

- **The right answer:** the last two get 200 and are saved, with `pushed_over` and `broken` null. NOTES.md's
  rule 3 says "Other domains' lists that lead to mine never keep my edit from being saved".
- **What it did:** each got 500 after 10 s, "this needs more CPU time than a request's limit of 10000 ms",
  and saved nothing. Retrying the list's edit got the same, and 192.0.2.2 still got `fail`.
- **It depends on speed.** README.md says to start the service with `stet run`, which makes a slower
  build. The program from `stet build` gave the right answer in under 2 s, and no lists that were tried
  made it fail. The slowest of this kind took it 3.4 s, so a machine three times slower could.

**2. A repeated shortening doesn't get its first reply once that list is deleted.** The first review saw
this too, but it wasn't written here. No data is harmed.

    POST /domains/shop.example/shortenings  {"max_lookups": 0}, with idempotency-key: k1
    DELETE /shortenings/ID                  with the id from that reply
    POST /domains/shop.example/shortenings  {"max_lookups": 0}, with idempotency-key: k1

- **The right answer:** README.md promises the first reply for a day, and `already_done` only if that was
  over 1 MiB. The owner may prefer what it does, and then README.md should say so.
- **What it did:** 409 `already_done`, though the first reply was under 1 KB.

### For the owner to decide
These follow README.md or NOTES.md, or fall in a gap that they name, but could hurt a user. Each was seen.

1. **A published list can go out of date with nothing marked stale.** news.example is
   `v=spf1 ip4:192.0.2.1 -all`, and shop.example is `v=spf1 include:news.example -all`. A customer shortens
   it with `max_lookups` 0, staff publish that, and the customer then deletes their shortened list. When
   news.example moves to 192.0.2.2, shop.example gives the new address `fail` and the old one `pass`. The
   edit's reply, `GET /domains/shop.example` and staff's `GET /shortenings?is_stale=true` show nothing
   wrong. Should a published domain show that it's stale?
2. **Edits that are waiting their turn hold up customers' checks.** Five mail hosts are shared by 30,000
   customers, so each edit to one takes about 0.75 s. On the built program, with 20 such edits sent at
   once, a check of an unrelated domain took 3.5 s instead of 6 ms. With 60, it took 28 s, and 16 of the
   edits got 503. Should checks go ahead of waiting edits, as they do of slow searches?
3. **The largest warnings are the ones that a retry loses.** An edit with an `idempotency-key` pushed 14,911
   domains over the limit, so its reply was over 1 MiB, and repeating it got 409 `already_done`. Sending it
   without the key then gave `pushed_over` []. If the first reply is lost, staff have to fetch each domain
   to learn who's over. Should a warning be kept, or `GET /domains` list those that are over the limit?
4. **A dropped modifier can hide damage to a record.** Each of these got 200 from a preview, where a
   receiver would give `permerror`. Should they get 400? The first is the earlier review's bug without
   its quotes.
   - `v=spf1 a mx`, a line break and `v=spf1 include:z.example -all` become one record, since the second
     `v=spf1` counts as a modifier.
   - `v=spf1 ip4:192.0.2.1 exp=x.example -all`, with a no-break space before `-all` as when it's pasted
     from a web page, becomes `v=spf1 ip4:192.0.2.1`. It has lost its `-all`.

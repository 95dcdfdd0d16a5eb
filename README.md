# Mail Sender Policy Tracer

A domain publishes a list of the addresses that may send its mail, as an SPF record. That list can include
other domains' lists, such as those of the suppliers that send mail for it. Each include costs the mail's
receiver a lookup, and a receiver gives up when it needs more than ten. So one supplier's edit can break
many of its customers' mail.

This HTTP service helps with that. Staff load copies of the lists into it. It explains the verdict for any
sending address, warns which domains an edit would harm, and shortens lists that need too many lookups. It
keeps its data in Postgres, and makes no DNS queries, so it knows only what staff have loaded.

## Words that it uses
- A **list** is a domain's SPF record. Each part of it, such as `include:news.example`, is a **term** or
  an **entry**. A **block** is a range of addresses, such as `192.0.2.0/24`.
- A **verdict** is what a receiver makes of a sending address. The first term that matches gives it, by its
  **qualifier**: none for `pass`, `-` for `fail`, `~` for `softfail` and `?` for `neutral`.
- A **host** is a name's addresses and the names of its mail hosts, which `a` and `mx` terms need.
- Staff **load** a list or a host by sending it to the service, which saves it.
- A term is **written out** when it's replaced by the blocks that it matches, which cost no lookups.
- A **shortened list** is a proposed record in which enough terms are written out to fit the limit.
- A shortened list has **copied** its domain's own list, and each list and host that its written-out
  terms lead to. It's **stale** once any of those has changed.
- Staff **publish** a shortened list by loading its record as the domain's list. The list that it was
  shortened from is its **original**, which the domain then keeps. Publishing doesn't make it stale.
- To **refresh** a shortened list is to shorten its domain's list again, with the suppliers as they are now.

## Running it
You need Postgres 14 or later installed, and curl 7.82 or later for the example. These commands start the
service at http://127.0.0.1:8080, on a development database.

    export ADMIN_TOKEN=$(openssl rand -hex 16)
    echo $ADMIN_TOKEN
    stet run

A built program takes its database from `DATABASE_URL`, and its address from `HOST` and `PORT`. To check
the program, run `stet prove --thorough` and then `stet test --thorough --scripts`.

## Shortening a list that's over the limit
This example starts from an empty database. Run it in another shell, with `ADMIN_TOKEN` set to the same
value. The replies are shown as comments, with `...` in place of the fields that matter less.

    api() { route=$1; shift; curl -s "127.0.0.1:8080$route" -H "Authorization: Bearer $ADMIN_TOKEN" "$@"; echo; }
    load() { api "/domains/$1" -X PUT --json "{\"record\": \"v=spf1 $2\"}"; }

A shop has two suppliers. One of them, the mailer, includes nine lists of its own.

    pools=
    for n in 1 2 3 4 5 6 7 8 9; do
      load pool$n.example "ip4:192.0.2.$n -all" > /dev/null
      pools="$pools include:pool$n.example"
    done
    load mailer.example "$pools -all" > /dev/null
    load news.example 'ip4:198.51.100.0/24 -all' > /dev/null

So the shop's list needs eleven lookups. Loading it warns of that, and the second supplier's mail gets an
error.

    load shop.example 'include:mailer.example include:news.example -all'
    # {..., "pushed_over":[{"domain":"shop.example","before":null,"after":{"lookups":11, ...}}], "broken":[]}

    api '/domains/shop.example/check?ip=198.51.100.7'
    # {"verdict":"permerror", "lookups":11, ...}

Ask for a shortened list. Writing out one term is enough to make it fit.

    api /domains/shop.example/shortenings --json '{}'
    # {"id":1, ..., "record":"v=spf1 include:mailer.example ip4:198.51.100.0/24 -all", ...,
    #  "written_out":["include:news.example"], "copied":["news.example","shop.example"], ..., "is_stale":false, ...}

That's only a proposal, so publish it. The same address now passes.

    load shop.example 'include:mailer.example ip4:198.51.100.0/24 -all'
    # {..., "original":"v=spf1 include:mailer.example include:news.example -all", ...}

    api '/domains/shop.example/check?ip=198.51.100.7'
    # {"verdict":"pass", "lookups":10, "reason":"The address matches ip4:198.51.100.0/24 in shop.example.", ...}

When that supplier moves to other addresses, the shortened list goes stale. A refresh proposes a new one
from the original, which you can publish in the same way.

    load news.example 'ip4:203.0.113.0/24 -all' > /dev/null
    api /shortenings/1
    # {"id":1, ..., "is_stale":true, "changed":["news.example"], ...}

    api /shortenings/1/refresh -X POST
    # {"id":2, ..., "record":"v=spf1 include:mailer.example ip4:203.0.113.0/24 -all", ...}

A preview shows whom an edit would harm, and saves nothing. This one has a mistyped include.

    api /domains/mailer.example/preview --json '{"record": "v=spf1 include:pool0.example -all"}'
    # {..., "missing":["pool0.example"], ..., "broken":["mailer.example","shop.example"]}

An `a` or an `mx` term needs a copy of its host.

    api /hosts/office.example -X PUT --json '{"addresses": ["192.0.2.10"]}' > /dev/null
    load office.example 'a -all' > /dev/null
    api '/domains/office.example/check?ip=192.0.2.10'
    # {"verdict":"pass", "lookups":1, ...}

A customer can check addresses and shorten lists, with a token of their own.

    api /accounts --json '{"name": "ann", "role": "customer"}'
    # {"id":2}

    api /accounts/2/token -X POST
    # {"token":"..."}

## Routes
| Route | Who | What it does |
|-|-|-|
| `POST /accounts` | Staff | Adds an account with a `name`, and a `role` of `customer` or `staff` |
| `POST /accounts/:id/token` | Staff | Issues its token, and ends the last one. The admin's account, 1, gets 409, since only `ADMIN_TOKEN` signs in as it |
| `PUT /domains/:domain` | Staff | Loads a `record`, and takes `publish`. Replies with the `original` that the domain then has, the domains it `pushed_over`, those it has `broken`, the lists that are `missing` and the `missing_hosts` |
| `POST /domains/:domain/preview` | Staff | Gives the same reply, and saves nothing |
| `DELETE /domains/:domain` | Staff | Deletes the list, and replies with the domains it has `broken` |
| `GET /domains` | Signed in | Pages through the lists |
| `GET /domains/:domain` | Signed in | Shows one, with its `usage`: the most lookups that any address needs, and such an address. Its `original` is null unless it's a published list |
| `GET /domains/:domain/check?ip=` | Signed in | Gives the `verdict`, its `reason`, the `lookups` and the `steps` that were tried |
| `PUT /hosts/:name` | Staff | Loads a host's `addresses` (up to 500) and the names of its mail hosts, `mx` (up to 10). Replies with both as they're saved, and the domains it `pushed_over` and has `broken` |
| `POST /hosts/:name/preview` | Staff | Gives the same reply, and saves nothing |
| `DELETE /hosts/:name` | Staff | Deletes the host, and replies with the domains it has `broken` |
| `GET /hosts` | Signed in | Pages through the hosts |
| `GET /hosts/:name` | Signed in | Shows one |
| `POST /domains/:domain/shortenings` | Signed in | Proposes and saves a shortened `record`, with the terms that were `written_out`, the lists that it `copied` and its `copied_hosts`. Send `{}`, or `max_lookups` from 0 to 10 |
| `GET /shortenings` | Owner or staff | Pages through them, each with `is_stale`, the lists that `changed` and the `changed_hosts`. Takes `?is_stale=` |
| `GET /shortenings/:id` | Owner or staff | Shows one, with its `usage` as of now |
| `POST /shortenings/:id/refresh` | Owner or staff | Shortens the domain's list again, as a new one that belongs to the caller |
| `DELETE /shortenings/:id` | Owner | Deletes it |

A change has two warnings. `pushed_over` has the domains that it newly takes over the limit of ten lookups.
`broken` has those whose senders it newly sends to a list or a host that isn't loaded. The change is saved
whatever they say, since the service holds copies of what domains have already published.

A verdict is `pass`, `fail`, `softfail`, `neutral` or `permerror`. A page takes `limit`, and `after`
from the last page's `next`. A write that's sent again with the same `idempotency-key` header gets
its first reply for a day. It gets 409 `already_done` instead if that was over 1 MiB, or if it made a
shortened list that has since been deleted. Issuing a token ignores the header. NOTES.md has the finer
rules.

## Limits
- **A record can have 60,000 bytes** as it's saved, and a longer one gets 422 `too_long`.
- **An account can keep 1,000 shortened lists.**
- **A count of lookups is null if it's over 1,000,** as it is on a loop. In a warning, it's null over 30.
- **A request can read 16 MiB of lists, and as much of hosts,** and can do as much work as trying 500
  million entries. Past that it gets 422 `too_large`, and saves nothing. An edit only gets that if its own
  record leads to over 16 MiB, and a deletion or a change to a host never does.
- **A warning is null if it's too large or too slow to work out,** and the change is saved all the same.
  Each of the two has those limits to itself, so one can be null without the other. Each also stops after
  2 s, plus 1 s for every 5,000 lists that it reads, or once its request is 20 s old. So a slower or busier
  server gives null sooner, and a preview and its load can differ in that. A null doesn't say whose lists
  were at fault. A supplier with 30,000 ordinary customers gets its warnings, and 16 MiB holds 30,000 to
  55,000 of them.
- **Fetching lists has no time limit.** Changes are made one at a time, so a long queue of large edits can
  hold up checks, or run out of time. A request has 30 s in all.
- **A server works on four pages of shortened lists at once,** and two for one account. Others wait, and
  get 429 `busy` after 20 s.

## Records
A record can have `ip4`, `ip6`, `a`, `mx`, `include`, `redirect` and `all` terms, as in RFC 7208.
`a:name` matches a host's addresses, and `mx:name` those of its mail hosts. Without a name, each means the
domain whose list it's in. Either can end in `/24`, `//64` or `/24//64`, with any lengths, to widen each
IPv4 or IPv6 address to its block. `redirect=domain` is tried last, unless the list has `all`, and gives
that domain's verdict. A record may be sent as DNS tools print it, in double-quoted pieces.

- **Send one record, on one line.** Apart from tabs and line breaks at its ends, anything but printable
  ASCII and plain spaces gets 400, as a no-break space does.
- **`exp=` and other modifiers are accepted and dropped,** so they aren't in a saved or shortened record.
- **A second `exp`, or a name that receivers reject, gets 400,** as in `a:192.0.2.2`. A name's last label
  has to be letters, digits and hyphens, not all digits, with no hyphen at either end. So does a mail
  host's. Lists and hosts that are already saved with other names keep their answers.
- **`ptr`, `exists` and macros get 400,** unless the macro is in a modifier that's dropped.
- **Receivers' separate limit on empty DNS answers isn't modelled.** A real receiver may give `permerror`
  after more than two, where this service goes on past each host that has no addresses.

## Merged blocks
Shortening and refreshing merge a record's `ip4` and `ip6` blocks, whether they're the domain's own or
were written out, and even if no term is. Two blocks with the same qualifier are merged if they're the
halves of a larger block, or if one lies inside the other, until nothing more can be. The merged block
stands where the first of its parts stood, and other entries keep their order. So
`ip4:192.0.2.1 ip6:2001:db8::1 ip4:192.0.2.0 -all` becomes `ip4:192.0.2.0/31 ip6:2001:db8::1 -all`.

IPv4 and IPv6 never merge with each other, and nothing merges into `all`. The limit of 60,000 bytes
applies to the merged record. Loaded lists are saved as they're written.

**Not every choice of terms is tried.** If the terms that shortening would keep make the record too long,
it gives the record for `max_lookups` 0, and keeps the `max_lookups` that you asked for. If that's too long
as well, you get 422 `too_long`. Nothing else is tried, so some other choice might have fit.

**A merge that could change a verdict isn't made.** Merging moves the later block's addresses up the
record, so two blocks stay apart if any of those addresses would skip:
- A block that gives it another verdict, as in `ip4:192.0.2.0/25 -ip4:192.0.2.200 ip4:192.0.2.128/25`.
- An `include`, `a` or `mx` that was kept, whatever its qualifier. Its list or host can change or break
  without making the shortened list stale. Blocks that stand on the same side of it can still merge.

## Publishing a shortened list
Staff publish one by loading its `record` as the domain's list. The domain then keeps the `original`
that it was shortened from, and everyone who's signed in can see that. Every shortening and refresh
starts from it, and so follows the suppliers' current lists, until the domain's list next changes.

A list can also equal a shortened record by chance, as when you remove a supplier whose addresses it had
anyway. **To say that a load isn't a publication, send `"publish": false`.** It's true if it's left out,
and null gets 400. With false, the domain is left with no original, even if the record is the one that's
already loaded. Dropping an original counts as a change, and a change with false makes every shortened
list that copied the list stale, even one with that very record. The `original` in a load's or a preview's
reply is the one that the domain has after the load, or null.

A shortened record that's altered by hand isn't recognized, and nor is one whose shortened list was
deleted before the load. The domain then has no original, and shortening it no longer follows the
suppliers that were written out. So to make a change, load an edited original and shorten that.

- **A stale shortened list can be published without a warning,** so look at its `is_stale` first.
- **Once a published shortened list is deleted, nothing shows that the domain is out of date.** Only a
  shortened list is ever marked stale, so keep the one that you published.

## What's proved
These hold for every IPv4 and IPv6 address and any set of lists and hosts, once they've been read into
memory. "A receiver" is the short definition in src/receiver.stet, which has no limit on empty DNS
answers. The proofs start from a record as it's saved, so that it means the same as the text that was sent
is only tested. No proof sees what a SQL statement does or how a handler builds its reply, and none covers
a request that panics or is refused for its size.

- **Verdicts.** A check ends as a receiver's would, after the same number of lookups: entries are tried
  in order, repeats count, and the eleventh lookup is an error. Its steps are just the entries that a
  receiver tries, each with the right list, depth, lookup number and outcome.
- **Hosts.** Sorting a host and dropping its repeats loses no address or mail host, and adds none. With no
  prefix length, a host matches just its own addresses.
- **Counts.** A list's count is exactly the most lookups that any address needs, and is null only if one
  needs over 1,000, or 30 in a warning. It's called over the limit just when a receiver would give up on
  some address. Here and in warnings, an IPv4-mapped address counts as its IPv4 one.
- **Warnings.** Unless it's null, `pushed_over` names just the domains that a change pushes over the
  limit. Unless it's null, `broken` names just those where some sender's check now ends at a list or a
  host that isn't loaded, and none did before. A deletion pushes nobody over. A load or a deletion asks
  for the lock on changes before it fetches the lists that it affects. That it fetches all of those, and
  that the lock keeps other changes out, is only tested.
- **Shortening.** A receiver gives every address the same verdict from the shortened record as it would
  from the original with no limit. No address gets an error from it, or needs more than `max_lookups`.
  That's for the lists and hosts as they stood when it was made.
- **Merging.** Merging changes no address's verdict or lookups, whatever lists and hosts are loaded. A
  merged block has just the addresses of its parts, and their qualifier.
- **Refusals.** Shortening always ends. It only blames a missing list or host, or an endless include or
  redirect, if some address gets that error from one of the list's terms, taken by itself.
- **What's copied.** A shortened list records the revisions of its domain's list, and of every list and
  host that its written-out entries depend on. While those stay the same, it needs no more lookups than
  the original, and with no limit the two give the same verdicts. A term that it kept can still grow,
  and push it over the limit. Noticing that a revision has changed is only tested, and so is that it
  records no others.
- **Publishing.** Putting a shortened list that isn't stale in place of its original adds no lookups for
  any domain, and only changes a verdict where a receiver used to give up. That doesn't cover a stale
  one, or one that replaces an earlier published list, as a refresh does. Those can add lookups and
  change verdicts.
- **Text.** A saved or shortened record reads back as the same entries, with at most one redirect, which
  is last. An `ip4` or `ip6` entry matches just the addresses that share its printed prefix.

## What's checked at run time
The database refuses a commit, from any route or program, that would:
- Leave a list's saved links to other lists or to hosts different from its record. Lists are fetched by
  those links.
- Change a list, its original or a host, and keep its revision.
- Add a shortened list to an account that has 1,000.
- Save a token for the admin's account.

## What's only tested
Some tests use inputs that are drawn at random. Those that go through the routes are in src/scenes.

- Tests check staleness, which original a domain has, that shortenings start from it, `missing` and
  `missing_hosts`, and that the right lists and hosts are fetched. Drawn runs of edits, deletions and
  reloads of both, of loads with `publish` false, and of shortenings, publications and refreshes by three
  accounts, go through the routes. They're compared with a model that holds every list and host, in
  src/runs.tests. They also check that `copied` and `copied_hosts` have only the domain and what its
  written-out terms lead to.
- The wording of a reason, the path and the host that it names, and the names of verdicts are
  compared with a separate plain receiver on drawn lists and hosts, in src/model.tests.
- src/sent.tests reads records that are spelled in some other way than the service's own, as with quotes,
  modifiers or an early redirect, and checks that bad ones are refused. Stray characters are tried at
  every place in drawn records, and short names against RFC 7208's grammar, in src/wire.tests and
  src/hosts.tests.
- Tests check which terms are written out, and that a list of ordinary size isn't refused as too large or
  too long, or given a null `pushed_over` or `broken`. They also check that one which fits with no lookups
  isn't too long with more, and that names in replies are sorted.
- Tests check that merging never makes a record longer, leaves nothing that could be merged, and puts each
  block where its first part stood. Drawn lists are compared with a model that merges two blocks at a
  time, in src/merge.tests.
- Tests check that two changes at once still warn, and that an edit which races with a shortening is never
  missed.
- Tests check who may use each route, and that no reply to a customer depends on another's shortened
  lists. The exceptions are that a new id shows how many have been made, and that a published list's
  original is public.
- test/largest.py tries long, deep and widely shared lists on the built server. It also checks that
  customers' large lists don't stop a supplier's edit or deletion, and that slow searches don't hold up
  a check.
- test/slow_lists.py checks that slow lists don't stop any kind of change, even when many wait their turn.
  slow/stet_run.py tries that under `stet run`, and checks that 30,000 ordinary customers get their
  warnings. It takes some minutes, so `stet test` doesn't run it.
- test/largest_hosts.py tries full hosts, a mail host that many customers share, and the most `a` terms
  that fit.
- test/largest_merges.py merges some 400,000 blocks, and deeply nested ones.
